// Writes what the screen says of a hit.
import snapshot { Snapshot }
import translation/lookup { Hit }
import translation/route { Route, Target }
import ./notation { address_text, hole, lacking, not_backed, not_mapped }
import ./reading

internal const detail_lines = 5

internal fn virtual(route: Route) -> Text {
  match route {
    :mapped(address, _, _) | :not_mapped(address) => address_text(address)
    :physical_only(_, _) => lacking
  }
}

internal fn effective_permissions(route: Route) -> Text {
  claim reading.are_permissions_of_hit(result, route)

  if route is :physical_only(_, _) { return lacking }
  effective = route.effective() else return hole
  notation.permissions_text(effective)
}

// Each line has a label and a value, and no value is wider than 19 columns.
internal fn details(snapshot: Snapshot, hit: Hit) -> [(Str, Text); detail_lines] {
  route = hit.route(snapshot)
  (guest_physical, host_physical, guest, host): (Text, Text, Target?, Target?) = match route {
    :mapped(_, guest, host) => (address_text(guest.address), backing(host), guest, host)
    :not_mapped(_) => (not_mapped, lacking, none, none)
    :physical_only(address, host) => (address_text(address), backing(host), none, host)
  }

  [
    ("Offset", offset(snapshot, hit)),
    ("Guest virtual", virtual(route)),
    ("Guest physical", guest_physical),
    ("Host physical", host_physical),
    ("Permissions", "guest {own_permissions(guest)}  host {own_permissions(host)}"),
  ]
}

fn offset(snapshot: Snapshot, hit: Hit) -> Text {
  :in_region(address, index) = hit else return lacking
  "0x{(address - snapshot.regions[index].first).hex(1)}"
}

fn backing(host: Target?) -> Text {
  target = host else return not_backed
  address_text(target.address)
}

fn own_permissions(stage: Target?) -> Text { stage?.permissions.letters() else lacking }
