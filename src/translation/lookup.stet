// Finds the routes through an address in any of the three spaces, and the regions that hold them.
// It keeps no index, so that loading pays nothing for it.
pub module

import snapshot { Snapshot }
import snapshot/format { are_by_address }
import snapshot/page_table { Entry, PageTable, page_of }
import snapshot/region { Region }
import snapshot/table_rules { covers, entry_for }
import ./hit_rules { are_in_order, byte_for, is_hit, is_placed, is_route_of }
import ./route { Route, same_byte_in, target_of }
import ./sweep { Sweep }

pub type Space = guest_virtual | guest_physical | host_physical

// There can be millions, so a hit has only the address at which its route begins.
pub type Hit =
  | in_region(virtual: u64, region_index: Size)
  | no_region(virtual: u64)
  | no_virtual(physical: u64)

pub fn Hit.route(self, snapshot: Snapshot) -> Route {
  claim is_route_of(result, snapshot, self)

  match self {
    :in_region(virtual, _) | :no_region(virtual) => route.from_virtual(snapshot, virtual)
    :no_virtual(physical) => route.from_physical(snapshot, physical)
  }
}

// Hits are in order of guest-virtual address, with the smaller region first. Those with no such
// address come last, in order of guest-physical address.
pub fn hits_at(snapshot: Snapshot, space: Space, address: u64) -> List<Hit> {
  // Every hit is listed, once, and no other is. The parser is proved to put the regions in order.
  claim if are_by_address(snapshot.regions) {
    every hit: Hit { result.has(hit) == is_hit(hit, snapshot, space, address) }
  }

  claim if are_by_address(snapshot.regions) { result.all_distinct(hit => hit) }
  claim if are_by_address(snapshot.regions) { are_in_order(result, snapshot.regions) }

  match space {
    :guest_virtual => virtual_hits(snapshot.regions, [address])
    :guest_physical => physical_hits(snapshot, [address])
    :host_physical => physical_hits(snapshot, sources_of(snapshot.host, [address]))
  }
}

fn physical_hits(snapshot: Snapshot, physicals: [u64]) -> List<Hit> {
  proved require ascend(physicals)
  claim if are_by_address(snapshot.regions) {
    every hit: Hit {
      result.has(hit) == match hit {
        :in_region(virtual, _) | :no_region(virtual) =>
          leads_to(snapshot.guest, virtual, physicals) and is_placed(hit, snapshot.regions)
        :no_virtual(physical) => physicals.has(physical)
          and every virtual: u64 { byte_for(snapshot.guest, virtual) != physical }
      }
    }
  }

  claim if are_by_address(snapshot.regions) { are_in_order(result, snapshot.regions) }

  virtuals = sources_of(snapshot.guest, physicals)
  reached = Set.of(virtuals.filter_map(virtual => target_of(snapshot.guest, virtual)?.address))
  var hits = virtual_hits(snapshot.regions, virtuals)
  for physical in physicals {
    if not reached.has(physical) { hits.push(:no_virtual(physical)) }
  }

  hits
}

// Returns every address that the table maps to one of the targets.
fn sources_of(table: PageTable, targets: [u64]) -> List<u64> {
  proved require ascend(targets)
  claim ascend(result)
  claim every source: u64 { result.has(source) == leads_to(table, source, targets) }

  var sources = List<u64>()
  for at, entry in table.entries {
    invariant ascend(sources)
    invariant every source: u64 {
      sources.has(source)
        == (leads_to(table, source, targets)
          and at > 0
          and source / 4096 < table.entries[at - 1].end)
    }

    prove every page in entry.first..entry.end { entry_for(table, page) == entry }
    sources.append(sources_in(entry, targets))
  }

  sources
}

fn sources_in(entry: Entry, targets: [u64]) -> List<u64> {
  proved require ascend(targets)
  claim ascend(result)
  claim every source: u64 {
    result.has(source)
      == (covers(entry, source / 4096)
        and any target in targets { target == source + (entry.frame - entry.first) * 4096 })
  }

  end_frame = entry.frame + (entry.end - entry.first)
  start = targets.partition_point(target => page_of(target) < entry.frame)
  end = targets.partition_point(target => page_of(target) < end_frame)
  targets[start..end].map(
    target => same_byte_in(entry.first + (page_of(target) - entry.frame), target)
  )
}

fn virtual_hits(regions: [Region], virtuals: [u64]) -> List<Hit> {
  proved require ascend(virtuals)
  claim if are_by_address(regions) {
    every hit: Hit {
      result.has(hit) == (is_placed(hit, regions) and virtuals.has(start_of(hit)))
    }
  }

  claim if are_by_address(regions) { are_in_order(result, regions) }

  var hits = List<Hit>(), sweep = Sweep.new()
  for at, virtual in virtuals {
    invariant if at < virtuals.size { sweep.can_reach(regions, virtuals[at]) }
    invariant if are_by_address(regions) {
      every hit: Hit {
        hits.has(hit) == (is_placed(hit, regions) and virtuals[..at].has(start_of(hit)))
      }
    }

    invariant if are_by_address(regions) { are_in_order(hits, regions) }

    sweep.move_to(regions, virtual)
    hits.append(hits_in(sweep.holders, virtual))
  }

  hits
}

fn hits_in(holders: [Size], virtual: u64) -> List<Hit> {
  if holders.is_empty() { return [:no_region(virtual)] }
  holders.map(index => Hit.in_region(virtual, index))
}

spec fn ascend(addresses: [u64]) -> Bool {
  every later in 0..addresses.size {
    every earlier in 0..later { addresses[earlier] < addresses[later] }
  }
}

spec fn leads_to(table: PageTable, source: Int, targets: [u64]) -> Bool {
  any target in targets { byte_for(table, source) == target }
}

spec fn start_of(hit: Hit) -> u64 {
  match hit {
    :in_region(address, _) | :no_region(address) | :no_virtual(address) => address
  }
}
