// Writes what the screen says of a hit.
import translation/route { Route }

// Stands for what a hit lacks, which mustn't look like a number or like `---`.
const lacking = "-"

const digits = 16

internal fn virtual(route: Route) -> Text {
  match route {
    :mapped(address, _, _) | :not_mapped(address) => address.hex(digits)
    :physical_only(_, _) => lacking
  }
}

internal fn effective_permissions(route: Route) -> Text {
  if route is :physical_only(_, _) { return lacking }
  allowed = route.permissions() else return "hole"
  allowed.letters()
}
