import snapshot/permissions
import snapshot/samples { snapshot_of }

fn sample() -> Snapshot {
  snapshot_of("""
    guest 0x1000 0x5000 12K rw-
    guest 0xfffffffffffff000 0x0 4K -w-
    host 0x4000 0x9000 12K r-x
    host 0x0 0xfffffffffffff000 4K r--
    """)
}

fn parsed(letters: Str) -> Permissions { permissions.parse(letters) else panic("they're valid") }

fn target(address: u64, letters: Str) -> Target { Target { address, permissions: parsed(letters) } }

test "a route has the exact byte, and each stage's own permissions" {
  route = from_virtual(sample(), 0x2abc)
  expect route == :mapped(0x2abc, target(0x6abc, "rw-"), target(0xbabc, "r-x"))
  expect route.effective() == Effective { allowed: parsed("r--"), marked: parsed("-w-") }
}

test "a route ends at the stage that doesn't map its byte" {
  (unmapped, unbacked) = (from_virtual(sample(), 0xfff), from_virtual(sample(), 0x3000))
  expect unmapped == :not_mapped(0xfff) and unmapped.effective() is none
  expect unbacked == :mapped(0x3000, target(0x7000, "rw-"), none) and unbacked.effective() is none
}

test "a route without a virtual address has only the host's permissions" {
  route = from_physical(sample(), 0x4001)
  expect route == :physical_only(0x4001, target(0x9001, "r-x")) and route.effective() is none
  expect from_physical(sample(), 0x7000) == :physical_only(0x7000, none)
}

test "a route can begin and end at the top of memory, and allow nothing" {
  top = u64.max_value()
  route = from_virtual(sample(), top)
  expect route == :mapped(top, target(0xfff, "-w-"), target(top, "r--"))
  expect route.effective() == Effective { allowed: parsed("---"), marked: parsed("-w-") }
}
