// Follows one byte from guest-virtual to guest-physical to host-physical, as far as the tables go.
pub module

import snapshot { Snapshot }
import snapshot/page_table { Page, PageTable, first_address, page_bytes, page_of }
import snapshot/permissions { Permissions }
import ./effective { Effective }
import ./hit_rules { is_target }

// Where one stage takes a byte, and what that stage allows.
pub data Target { address: u64, permissions: Permissions }

// `host` is none if the host doesn't back the byte.
pub type Route =
  | mapped(virtual: u64, guest: Target, host: Target?)
  | not_mapped(virtual: u64)
  | physical_only(physical: u64, host: Target?)

pub fn from_virtual(snapshot: Snapshot, virtual: u64) -> Route {
  guest = target_of(snapshot.guest, virtual) else return :not_mapped(virtual)
  :mapped(virtual, guest, target_of(snapshot.host, guest.address))
}

pub fn from_physical(snapshot: Snapshot, physical: u64) -> Route {
  :physical_only(physical, target_of(snapshot.host, physical))
}

// What both stages allow and what only the host refuses, if both map the byte.
pub fn Route.effective(self) -> Effective? {
  :mapped(_, guest, some(host)) = self else return none
  Effective(guest.permissions, host.permissions)
}

internal fn target_of(table: PageTable, address: u64) -> Target? {
  claim is_target(result, table, address)

  page = page_of(address)
  :mapped(entry) = table.look_up(page) else return none
  Target {
    address: same_byte_in(entry.frame + (page - entry.first), address),
    permissions: entry.permissions,
  }
}

// The byte that's as far into `page` as `address` is into its own.
internal fn same_byte_in(page: Page, address: u64) -> u64 {
  first_address(page) + address % page_bytes
}
