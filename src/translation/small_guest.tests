// A drawn guest with a few pages in each space, and a slow model of a lookup in it. The model tries
// every page and every region, and calls none of the code that it checks.
import snapshot/permissions { Permissions }
import ./lookup { Space }

pub const pages = 8

// Regions begin and end at these bytes of a page, and lookups ask for them.
pub const offsets = [0, 0x7ff, 0x800, 0xfff]

// With so few frames, many pages share one.
type Frame = Int where 0 <= it <= 5
type Length = Int where 1 <= it <= 3
type Spot = Int where 0 <= it < 4 * pages

data Piece { follows_gap: Bool, length: Length, frame: Frame, permissions: Permissions }
data Extent { one_end: Spot, other_end: Spot }

// In the order of `Space`, `is_at_top` says whether a space's pages are its last or its first.
pub data SmallGuest {
  guest: [Piece; 5],
  host: [Piece; 5],
  extents: [Extent?; 6],
  is_at_top: [Bool; 3],
}

pub data ModelRegion { name: Text, first: u64, last: u64 }
pub data ModelTarget { address: u64, letters: Text }

pub data ModelHit {
  region: ModelRegion?,
  virtual: u64?,
  physical: u64?,
  guest: ModelTarget?,
  host: ModelTarget?,
}

data Mapping { first: u64, last: u64, target: ModelTarget }

pub fn SmallGuest.address(self, space: Space, page: Int, offset: Int) -> u64 {
  base = if @is_at_top[Int(space)] { (1 << 52) - pages } else { 0 }
  u64(base + page) * 4096 + u64(offset)
}

fn SmallGuest.mappings(self, pieces: [Piece], from: Space, to: Space) -> List<Mapping> {
  var mappings = List<Mapping>(), page = 0
  for piece in pieces {
    first = page + Int(piece.follows_gap)
    page = first + piece.length
    if page > pages { break }
    mappings.push(Mapping {
      first: @address(from, first, 0),
      last: @address(from, page - 1, 0xfff),
      target: ModelTarget {
        address: @address(to, piece.frame, 0),
        letters: piece.permissions.letters(),
      },
    })
  }

  mappings
}

fn SmallGuest.stages(self) -> (List<Mapping>, List<Mapping>) {
  (
    @mappings(@guest, :guest_virtual, :guest_physical),
    @mappings(@host, :guest_physical, :host_physical),
  )
}

// In the order of the file.
fn SmallGuest.regions(self) -> List<ModelRegion> {
  var regions = List<ModelRegion>()
  for at, drawn in @extents {
    extent = drawn else continue
    ends = [extent.one_end, extent.other_end]
      .map(spot => @address(:guest_virtual, spot / 4, offsets[spot % 4]))
      .sorted()
    regions.push(ModelRegion { name: "region{at}", first: ends[0], last: ends[1] })
  }

  regions
}

pub fn SmallGuest.records(self) -> Text {
  var lines = @regions()
    .map(region => "region 0x{region.first.hex(1)} {region.last - region.first + 1} {region.name}")
  (guest, host) = @stages()
  for (stage, mappings) in [("guest", guest), ("host", host)] {
    for mapping in mappings {
      addresses = "0x{mapping.first.hex(1)} 0x{mapping.target.address.hex(1)}"
      lines.push("{stage} {addresses} {mapping.last - mapping.first + 1} {mapping.target.letters}")
    }
  }

  lines.join("\n")
}

fn walk(mappings: [Mapping], address: u64?) -> ModelTarget? {
  byte = try address
  mapping = try mappings.first_where(mapping => mapping.first <= byte <= mapping.last)
  ModelTarget { ..mapping.target, address: mapping.target.address + (byte - mapping.first) }
}

// Lists the routes of every byte at this offset, and keeps those that pass the address.
pub fn SmallGuest.hits(self, space: Space, page: Int, offset: Int) -> List<ModelHit> {
  (guest_stage, host_stage) = @stages()
  regions = @regions().sorted_by(region => (region.last - region.first, region.first))
  var hits = List<ModelHit>()
  for other in 0..pages {
    virtual = @address(:guest_virtual, other, offset)
    guest = walk(guest_stage, virtual)
    physical = guest?.address
    hit = ModelHit { region: none, virtual, physical, guest, host: walk(host_stage, physical) }
    holders = regions.filter(region => region.first <= virtual <= region.last)
    if holders.is_empty() { hits.push(hit) }
    for region in holders { hits.push(ModelHit { ..hit, region }) }
  }

  for other in 0..pages {
    physical = @address(:guest_physical, other, offset)
    if hits.any(hit => hit.physical == physical) { continue }
    host = walk(host_stage, physical)
    hits.push(ModelHit { region: none, virtual: none, physical, guest: none, host })
  }

  hits.filter(
    hit => @address(space, page, offset) == match space {
      :guest_virtual => hit.virtual
      :guest_physical => hit.physical
      :host_physical => hit.host?.address
    }
  )
}
