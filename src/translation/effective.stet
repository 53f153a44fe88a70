// What may be done with some pages through both stages, and what only the host stops. A value of
// this type is named `effective`, since `permissions` means one stage's own.
pub module

import snapshot/permissions { Permissions }

// `allowed` is what both stages allow. `marked` is what the guest allows and the host refuses, on
// at least one of the pages.
pub data Effective { allowed: Permissions, marked: Permissions }

pub fn Effective.new(guest: Permissions, host: Permissions) -> Effective {
  Effective { allowed: guest.intersection(host), marked: guest.difference(host) }
}
