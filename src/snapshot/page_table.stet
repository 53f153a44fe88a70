// One stage of address translation. The guest's table and the host's have the same shape.
pub module

import ./permissions { Permissions }

pub const page_bytes = 4096

// How many pages a 64-bit address space has.
pub const page_count = 1 << 52

// A page's number, which is its address divided by `page_bytes`, or the end of a range of pages.
pub type Page = Int where 0 <= it <= page_count

pub fn page_of(address: u64) -> Page { Int(address / page_bytes) }

// Maps the pages `first..end` to consecutive frames, starting at `frame`.
pub data Entry { first: Page, end: Page, frame: Page, permissions: Permissions }
  where first < end and frame + (end - first) <= page_count

const block_entries = 64

// `block_ends` is small enough to stay in the cache, where a search of millions of entries would
// miss it at nearly every step.
pub type PageTable { pub readonly entries: List<Entry>, block_ends: List<Page> }
  // The entries are in order, and no page is mapped twice.
  claim every later in 0..@entries.size {
    every earlier in 0..later { @entries[earlier].end <= @entries[later].first }
  }
  // Each whole block of entries has the end of its last one.
  claim @block_ends.size == @entries.size / block_entries
  claim every block in 0..@block_ends.size {
    @block_ends[block] == @entries[(block + 1) * block_entries - 1].end
  }

pub data Overlap { page: Page }

// What a table says about a page, and how far the same answer goes.
pub type Lookup = mapped(Entry) | unmapped_until(Page)

pub spec fn covers(entry: Entry, page: Int) -> Bool { entry.first <= page < entry.end }

// This is what a table means. `look_up` is proved against it.
pub spec fn entry_for(table: PageTable, page: Int) -> Entry? {
  table.entries.first_where(entry => covers(entry, page))
}

pub spec fn times_mapped(entries: [Entry], page: Int) -> Int {
  entries.count(entry => covers(entry, page))
}

pub spec fn maps_a_page_twice(entries: [Entry]) -> Bool {
  any page: Page { times_mapped(entries, page) > 1 }
}

pub fn PageTable.new(take entries: List<Entry>) -> PageTable fails Overlap {
  claim if succeeds { is_permutation(result.entries, old entries) }
  claim fails == maps_a_page_twice(old entries)
  claim if fails overlap { times_mapped(old entries, overlap.page) > 1 }

  entries.sort_by_int(entry => entry.first)
  for at in 1..entries.size {
    if entries[at].first < entries[at - 1].end {
      prove times_mapped(old entries, entries[at].first) > 1
      fail Overlap { page: entries[at].first }
    }
  }

  prove every page: Page { times_mapped(old entries, page) <= 1 } by {
    ordered_entries_map_once(entries, page)
  }

  block_ends = List.filled_by(
    entries.size / block_entries,
    block => entries[(block + 1) * block_entries - 1].end,
  )
  PageTable { entries, block_ends }
}

pub fn PageTable.look_up(self, page: Page) -> Lookup {
  require page < page_count
  claim match result {
    :mapped(entry) => covers(entry, page)
      and every other in page..entry.end { entry_for(self, other) == entry }
    :unmapped_until(end) => page < end
      and every other in page..end { entry_for(self, other) is none }
  }

  start = @block_ends.partition_point(end => end <= page) * block_entries
  at = start + @entries[start..].first_items(block_entries).count(entry => entry.end <= page)
  entry = @entries.get(at) else return :unmapped_until(page_count)
  if entry.first <= page { :mapped(entry) } else { :unmapped_until(entry.first) }
}

proof fn ordered_entries_map_once(entries: [Entry], page: Int) {
  require every later in 0..entries.size {
    every earlier in 0..later { entries[earlier].end <= entries[later].first }
  }

  claim times_mapped(entries, page) <= 1
}

internal proof fn finds_what_it_was_given(
  table: PageTable,
  given: [Entry],
  page: Page,
  entry: Entry,
) {
  require is_permutation(table.entries, given)
  claim (entry_for(table, page) == entry) == (covers(entry, page) and given.has(entry))

  prove table.entries.has(entry) == given.has(entry)
}
