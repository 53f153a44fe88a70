// These tests read long names wherever the screen shows them.
import ./driving { Driver, lines }

const module_path =
  "/lib/modules/6.8.0-45-generic/kernel/drivers/net/ethernet/intel/e1000e/e1000e.ko"

const sections = """
  region 0xffffffffc0100000 8K {module_path} .text
  region 0xffffffffc0102000 8K {module_path} .data
  """

fn is_cut(text: Str, start: Str, end: Str) -> Bool {
  text.starts_with(start) and text.count("…") == 1 and text.ends_with(end)
}

test "two sections of one module can be told apart, in the list and when open" {
  var driver = Driver(sections, 80, 24)
  listed = lines(driver.press(""))
  expect is_cut(listed[4], "/lib/modules/", "e1000e.ko .text ffffffffc0100000 8K")
  expect is_cut(listed[5], "/lib/modules/", "e1000e.ko .data ffffffffc0102000 8K")

  first = lines(driver.press("\r"))
  expect is_cut(first[0], "╭ /lib/modules/", ".text ╮") and is_cut(first[21], "/lib/", ".data →")
  second = lines(driver.press("n"))
  expect is_cut(second[0], "╭ /lib/modules/", ".data ╮") and is_cut(second[21], "← /lib/", ".text")
}
