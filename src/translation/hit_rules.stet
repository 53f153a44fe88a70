// What a lookup has to list, a byte at a time. Only claims use this, and it calls none of the code
// that it judges.
pub module

import snapshot { Snapshot }
import snapshot/page_table { PageTable, entry_for }
import snapshot/permissions { Permissions }
import snapshot/region { Region }
import ./lookup { Hit }
import ./route { Route, Target }
import ./rules { frame_for, includes }
import ./span { Span }

// Where a table takes a byte.
pub spec fn byte_for(table: PageTable, address: Int) -> Int? {
  (try frame_for(table, address / 4096)) * 4096 + address % 4096
}

// The target has that byte and its entry's permissions, or is none if there's no such entry.
pub spec fn is_target(target: Target?, table: PageTable, address: Int) -> Bool {
  entry = entry_for(table, address / 4096) else return target is none
  target is some(found)
    and byte_for(table, address) == found.address
    and found.permissions == entry.permissions
}

// The route begins at the hit's address, and goes as far as the tables do.
pub spec fn is_route_of(route: Route, snapshot: Snapshot, hit: Hit) -> Bool {
  match (hit, route) {
    (:in_region(start, _) | :no_region(start), :mapped(virtual, guest, host)) => virtual == start
      and is_target(guest, snapshot.guest, virtual)
      and is_target(host, snapshot.host, guest.address)
    (:in_region(start, _) | :no_region(start), :not_mapped(virtual)) =>
      virtual == start and byte_for(snapshot.guest, virtual) is none
    (:no_virtual(start), :physical_only(physical, host)) =>
      physical == start and is_target(host, snapshot.host, physical)
    else => false
  }
}

// The row holds the route's byte, and a reader who counted into it would find the same addresses
// and effective permissions.
pub spec fn agrees(row: Span, route: Route, effective: Permissions?) -> Bool {
  (:mapped(virtual, _, _) | :not_mapped(virtual)) = route else return false
  offset = virtual - row.first * 4096
  includes(row, virtual / 4096) and match (row.backing, route) {
    (:run(guest_frame, host_frame, allowed), :mapped(_, guest, some(host))) => guest.address
        == guest_frame * 4096 + offset
      and host.address == host_frame * 4096 + offset
      and effective == allowed
    (:host_hole(guest_frame), :mapped(_, guest, none)) =>
      guest.address == guest_frame * 4096 + offset and effective is none
    (:guest_hole, :not_mapped(_)) => effective is none
    else => false
  }
}

pub spec fn holds(region: Region, address: Int) -> Bool { region.first <= address <= region.last }
