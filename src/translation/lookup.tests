import snapshot/samples { snapshot_of }
import ./route { Target }
import ./small_guest { ModelHit, ModelRegion, ModelTarget, SmallGuest, offsets, pages }

fn modeled_target(target: Target?) -> ModelTarget? {
  target.map(known => ModelTarget { address: known.address, letters: known.permissions.letters() })
}

fn modeled(hit: Hit, parsed: Snapshot) -> ModelHit {
  var found = ModelHit { region: none, virtual: none, physical: none, guest: none, host: none }
  if hit is :in_region(_, index) {
    region = parsed.regions[index]
    found.region = ModelRegion { name: region.name, first: region.first, last: region.last }
  }

  match hit.route(parsed) {
    :mapped(virtual, guest, host) => ModelHit {
      ..found,
      virtual,
      physical: guest.address,
      guest: modeled_target(guest),
      host: modeled_target(host),
    }
    :not_mapped(virtual) => ModelHit { ..found, virtual }
    :physical_only(physical, host) => ModelHit { ..found, physical, host: modeled_target(host) }
  }
}

test "every lookup agrees with trying each page and each region" (small: SmallGuest) {
  parsed = snapshot_of(small.records())
  for space in Space.all {
    for page in 0..pages {
      for offset in offsets {
        hits = hits_at(parsed, space, small.address(space, page, offset))
        expect hits.map(hit => modeled(hit, parsed)) == small.hits(space, page, offset)
      }
    }
  }
}

test "the smaller region comes first, and equal sizes keep the order of the list" {
  parsed = snapshot_of("""
    region 0x10 32 later
    region 0x0 16777216T everything
    region 0x8 32 twin
    region 0x8 32 second twin
    region 0x18 1 byte
    region 0x19 1 beside
    """)
  names = hits_at(parsed, :guest_virtual, 0x18).map(hit => modeled(hit, parsed).region?.name)
  expect names == ["byte", "twin", "second twin", "later", "everything"]
}

test "one entry can hold several aliases of a host page, and map the whole address space" {
  parsed = snapshot_of("""
    guest 0x0 0x0 16777216T rwx
    host 0xfffffffffffff000 0x7000 4K r--
    host 0x0 0x0 1T r--
    """)
  expect hits_at(parsed, :host_physical, 0x7fff)
    == [:no_region(0x7fff), :no_region(u64.max_value())]
}

// Any step that went by two of these counts multiplied would run out of time.
test "a page that's mapped many times at both stages, among many regions, is looked up quickly" {
  count = 100_000
  var records = ""
  for at in 0..count {
    records.add("region 0x{at.hex(1)}000 4K page\nregion 0x{at.hex(1)}200 1 beside\n")
    records.add("guest 0x{at.hex(1)}000 0x0 4K rw-\nhost 0x{at.hex(1)}000 0x7000 4K r--\n")
  }

  hits = hits_at(snapshot_of(records), :host_physical, 0x7123)
  expect hits[..count] == List.filled_by(count, at => Hit.in_region(u64(at * 4096 + 0x123), 2 * at))
  expect hits[count..] == List.filled_by(count - 1, at => Hit.no_virtual(u64(at * 4096 + 0x1123)))
}
