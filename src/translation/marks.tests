import translation
import snapshot/samples { snapshot_of }

fn marked_in(range: Str, entries: [Str]) -> List<MarkedPages?> {
  parsed = snapshot_of("region {range} a\n{entries.join("\n")}")
  translation.spans_of(parsed, parsed.regions[0]).map(span => partly_marked(parsed, span))
}

const host = "host 0x0 0x900000 1M r--"

test "only the marked pages in the region count, and each counts once" {
  entries = [
    host,
    "guest 0x0 0x0 12K rwx",
    "guest 0x3000 0x3000 4K r--",
    "guest 0x4000 0x4000 12K r-x",
  ]
  (range, expected): (Str, MarkedPages?) = each(
    ("0x0 28K", some(MarkedPages { count: 6, first: 0 })),
    ("0x2000 12K", some(MarkedPages { count: 2, first: 2 })),
    ("0x3000 12K", some(MarkedPages { count: 2, first: 4 })),
    ("0x0 12K", none),
    ("0x3000 4K", none),
  )
  expect marked_in(range, entries) == [expected]
}

test "a run whose pages all have marks isn't partly marked, even if their marks differ" {
  expect marked_in("0x0 8K", [host, "guest 0x0 0x0 4K rw-", "guest 0x1000 0x1000 4K r-x"]) == [none]
}

test "a hole has no marked pages" {
  expect marked_in("0x0 12K", ["guest 0x0 0x0 4K rw-", "guest 0x1000 0x1000 4K r--"])
    == [none, none]
}
