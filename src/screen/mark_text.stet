// Writes what the line under a region's rows says of the `!` mark.
import snapshot/page_table { first_address }
import translation/marks { MarkedPages }
import ./notation

const explanation = "! guest allows, host refuses (1+ pages)"

// The words give way before the count or the address does. All of it fits in the `room` that a
// terminal of 44 columns leaves.
internal fn words(partly_marked: MarkedPages?, room: Int) -> Text {
  marked = partly_marked else return explanation
  address = notation.address_text(first_address(marked.first))
  full = "! on {marked.count.with_noun("page")}, first at {address}"
  if full.size <= room { return full }
  short = "! on {marked.count.with_commas()}, first {address}"
  if short.size <= room { short } else { "! x{marked.count} at {address}" }
}
