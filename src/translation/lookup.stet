// Finds the routes through an address in any of the three spaces, and the regions that hold them.
// It keeps no index, so that loading pays nothing for it.
pub module

import snapshot { Snapshot }
import snapshot/page_table { PageTable, page_of }
import snapshot/region { Region }
import ./hit_rules { is_route_of }
import ./route { Route, same_byte_in, target_of }

pub type Space = guest_virtual | guest_physical | host_physical

// There can be millions, so a hit has only the address at which its route begins.
pub type Hit =
  | in_region(virtual: u64, region_index: Size)
  | no_region(virtual: u64)
  | no_virtual(physical: u64)

pub fn Hit.route(self, snapshot: Snapshot) -> Route {
  claim is_route_of(result, snapshot, self)

  match self {
    :in_region(virtual, _) | :no_region(virtual) => route.from_virtual(snapshot, virtual)
    :no_virtual(physical) => route.from_physical(snapshot, physical)
  }
}

// Hits are in order of guest-virtual address, with the smaller region first. Those with no such
// address come last, in order of guest-physical address.
pub fn hits_at(snapshot: Snapshot, space: Space, address: u64) -> List<Hit> {
  match space {
    :guest_virtual => virtual_hits(snapshot.regions, [address])
    :guest_physical => physical_hits(snapshot, [address])
    :host_physical => physical_hits(snapshot, sources_of(snapshot.host, [address]))
  }
}

// The addresses ascend.
fn physical_hits(snapshot: Snapshot, physicals: [u64]) -> List<Hit> {
  virtuals = sources_of(snapshot.guest, physicals)
  reached = Set.of(virtuals.filter_map(virtual => target_of(snapshot.guest, virtual)?.address))
  var hits = virtual_hits(snapshot.regions, virtuals)
  for physical in physicals {
    if not reached.has(physical) { hits.push(:no_virtual(physical)) }
  }

  hits
}

// Returns every address that the table maps to one of the targets. Both lists ascend.
fn sources_of(table: PageTable, targets: [u64]) -> List<u64> {
  var sources = List<u64>()
  for entry in table.entries {
    end_frame = entry.frame + (entry.end - entry.first)
    start = targets.partition_point(target => page_of(target) < entry.frame)
    for target in targets[start..] {
      if page_of(target) >= end_frame { break }
      sources.push(same_byte_in(entry.first + (page_of(target) - entry.frame), target))
    }
  }

  sources
}

// The addresses ascend, as the regions do, so each region joins `holders` once and leaves once. For
// as long as it stays, it gives a hit at each address.
fn virtual_hits(regions: [Region], virtuals: [u64]) -> List<Hit> {
  var hits = List<Hit>(), holders = List<Size>(), next = 0
  for virtual in virtuals {
    while next < regions.size and regions[next].first <= virtual {
      holders.push(next)
      next += 1
    }

    holders.retain(index => virtual <= regions[index].last)
    holders.sort_by(index => (regions[index].last - regions[index].first, index))
    if holders.is_empty() { hits.push(:no_region(virtual)) }
    for index in holders { hits.push(:in_region(virtual, index)) }
  }

  hits
}
