// Writes what the line under a region's rows says of the `!` mark.
import snapshot/page_table { page_bytes }
import translation/marks { MarkedPages }

const explanation = "! guest allows, host refuses (1+ pages)"

// The words give way before the count or the address does. All of it fits in the `room` that a
// terminal of 44 columns leaves.
internal fn words(partly_marked: MarkedPages?, room: Int) -> Text {
  marked = partly_marked else return explanation
  address = (u64(marked.first) * page_bytes).hex(16)
  full = "! on {marked.count.with_noun("page")}, first at {address}"
  if full.size <= room { return full }
  short = "! on {marked.count.with_commas()}, first {address}"
  if short.size <= room { short } else { "! x{marked.count} at {address}" }
}
