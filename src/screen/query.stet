// Says whether a search is by name or by address.
import translation/lookup { Space }

internal type Query = name | address(Space, u64) | bad_address

table space_of(prefix: Str) -> Space? {
  "gva" => :guest_virtual
  "gpa" => :guest_physical
  "hpa" => :host_physical
  else  => none
}

internal fn parse(typed: Str) -> Query {
  lowered = typed.lower_ascii()
  (prefix, some(rest)) = lowered.cut(':') else return :name
  space = space_of(prefix) else return :name
  address = rest.trim().trim_prefix("0x").bytes.parse_digits_u64(16) else return :bad_address
  :address(space, address)
}

test "capitals, 0x, leading zeros and spaces around an address make no difference" {
  (prefix, space) = each(
    ("gva:", Space.guest_virtual),
    ("GPA:", Space.guest_physical),
    ("hPa:", Space.host_physical),
  )
  digits = each("a1f", "0xa1f", "0XA1F", "  a1F ", " 0x000000000000000000a1f")
  expect parse("{prefix}{digits}") == :address(space, 0xa1f)
}

test "any address can be asked for" (address: u64) {
  expect parse("gva:{address.hex(1)}") == :address(:guest_virtual, address)
}

test "a missing, malformed or oversized address is bad" {
  digits = each("", " ", "0x", "12g4", "1 2", "0x 1", "0x0x1", "+1", "-1", "1_0", "1:2", "é")
  expect parse("gpa:{digits}") is :bad_address
  expect parse("hpa:10000000000000000") is :bad_address
}

expect parse(each("", "gva", "gva 10", "gva :10", " gva:10", "hva:10", "heap: pool")) is :name
