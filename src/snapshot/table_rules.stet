// What a page table means, a page at a time. Only claims use this, and it calls none of the code
// that it judges.
pub module

import ./page_table { Entry, Page, PageTable, page_count }
import ./permissions { Permissions }

pub spec fn covers(entry: Entry, page: Int) -> Bool { entry.first <= page < entry.end }

// Every claim about a frame, a permission or a hole rests on this.
pub spec fn entry_for(table: PageTable, page: Int) -> Entry? {
  table.entries.first_where(entry => covers(entry, page))
}

pub spec fn times_mapped(entries: [Entry], page: Int) -> Int {
  entries.count(entry => covers(entry, page))
}

pub spec fn maps_a_page_twice(entries: [Entry]) -> Bool {
  any page: Page { times_mapped(entries, page) > 1 }
}

// The table maps none of the pages `first..end`, and the gap goes no further.
pub spec fn is_gap(table: PageTable, first: Int, end: Int) -> Bool {
  first < end
    and (every page in first..end { entry_for(table, page) is none })
    and (end == page_count or entry_for(table, end) is not none)
}

// The page's frame is in line with the stretch's, and it allows the same of what's wanted.
pub spec fn goes_with(table: PageTable, page: Int, stretch: Entry, wanted: Permissions) -> Bool {
  entry_for(table, page) is some(entry)
    and entry.frame - entry.first == stretch.frame - stretch.first
    and entry.permissions.intersection(wanted) == stretch.permissions.intersection(wanted)
}
