// What a lookup has to list, a byte at a time. Only claims use this, and it calls none of the code
// that it judges.
pub module

import snapshot { Snapshot }
import snapshot/page_table { PageTable }
import snapshot/permissions { Access }
import snapshot/region { Region }
import snapshot/table_rules { entry_for }
import ./effective { Effective }
import ./lookup { Hit, Space }
import ./route { Route, Target }
import ./rules { frame_for, includes }
import ./span { Span }

// Where a table takes a byte.
pub spec fn byte_for(table: PageTable, address: Int) -> Int? {
  (try frame_for(table, address / 4096)) * 4096 + address % 4096
}

// The target has that byte and its entry's permissions, or is none if there's no such entry.
pub spec fn is_target(target: Target?, table: PageTable, address: Int) -> Bool {
  entry = entry_for(table, address / 4096) else return target is none
  target is some(found)
    and byte_for(table, address) == found.address
    and found.permissions == entry.permissions
}

// The route begins at the hit's address, and goes as far as the tables do.
pub spec fn is_route_of(route: Route, snapshot: Snapshot, hit: Hit) -> Bool {
  match (hit, route) {
    (:in_region(start, _) | :no_region(start), :mapped(virtual, guest, host)) => virtual == start
      and is_target(guest, snapshot.guest, virtual)
      and is_target(host, snapshot.host, guest.address)
    (:in_region(start, _) | :no_region(start), :not_mapped(virtual)) =>
      virtual == start and byte_for(snapshot.guest, virtual) is none
    (:no_virtual(start), :physical_only(physical, host)) =>
      physical == start and is_target(host, snapshot.host, physical)
    else => false
  }
}

// The row holds the route's byte, and a reader who counted into it would find the same addresses
// and effective permissions. The row has every mark that the byte has.
pub spec fn agrees(row: Span, route: Route, effective: Effective?) -> Bool {
  (:mapped(virtual, _, _) | :not_mapped(virtual)) = route else return false
  offset = virtual - row.first * 4096
  includes(row, virtual / 4096) and match (row.backing, route) {
    (:run(guest_frame, host_frame, of_row), :mapped(_, guest, some(host))) => guest.address
        == guest_frame * 4096 + offset
      and host.address == host_frame * 4096 + offset
      and effective is some(own)
      and own.allowed == of_row.allowed
      and every access: Access {
        if own.marked.allows(access) { of_row.marked.allows(access) }
      }
    (:host_hole(guest_frame), :mapped(_, guest, none)) =>
      guest.address == guest_frame * 4096 + offset and effective is none
    (:guest_hole, :not_mapped(_)) => effective is none
    else => false
  }
}

pub spec fn holds(region: Region, address: Int) -> Bool { region.first <= address <= region.last }

spec fn reaches(snapshot: Snapshot, physical: Int, space: Space, address: Int) -> Bool {
  match space {
    :guest_virtual => false
    :guest_physical => physical == address
    :host_physical => byte_for(snapshot.host, physical) == address
  }
}

// The route from this guest-virtual address goes through the address that was asked for.
spec fn passes(snapshot: Snapshot, virtual: Int, space: Space, address: Int) -> Bool {
  space is :guest_virtual and virtual == address
    or byte_for(snapshot.guest, virtual) is some(physical)
      and reaches(snapshot, physical, space, address)
}

// The hit names a region that holds its byte, or rightly says that none does.
pub spec fn is_placed(hit: Hit, regions: [Region]) -> Bool {
  match hit {
    :in_region(virtual, index) => index < regions.size and holds(regions[index], virtual)
    :no_region(virtual) => every region in regions { not holds(region, virtual) }
    :no_virtual(_) => false
  }
}

pub spec fn is_hit(hit: Hit, snapshot: Snapshot, space: Space, address: Int) -> Bool {
  match hit {
    :in_region(virtual, _) | :no_region(virtual) =>
      passes(snapshot, virtual, space, address) and is_placed(hit, snapshot.regions)
    :no_virtual(physical) => reaches(snapshot, physical, space, address)
      and every virtual: u64 { byte_for(snapshot.guest, virtual) != physical }
  }
}

// Of two regions with the same size, the one that's earlier in the list counts as the smaller.
pub spec fn is_smaller(regions: [Region], index: Int, other_index: Int) -> Bool {
  (some(one), some(other)) = (regions.get(index), regions.get(other_index)) else return false
  difference = (one.last - one.first) - (other.last - other.first)
  difference < 0 or difference == 0 and index < other_index
}

spec fn is_before(earlier: Hit, later: Hit, regions: [Region]) -> Bool {
  match (earlier, later) {
    (:no_virtual(one), :no_virtual(other)) => one < other
    (:no_virtual(_), _) => false
    (_, :no_virtual(_)) => true
    (:in_region(one, index), :in_region(other, other_index)) if one == other =>
      is_smaller(regions, index, other_index)
    (:in_region(one, _) | :no_region(one), :in_region(other, _) | :no_region(other)) => one < other
  }
}

pub spec fn are_in_order(hits: [Hit], regions: [Region]) -> Bool {
  every later in 0..hits.size {
    every earlier in 0..later { is_before(hits[earlier], hits[later], regions) }
  }
}
