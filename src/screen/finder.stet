// The search for a region, by name or by address. This knows nothing about drawing or keys.
import snapshot { Snapshot }
import unicode
import extra/fuzzy
import snapshot/region { Region }
import translation/lookup { Hit }
import ./query

internal type Found =
  | matches(List<Size>)  // indexes of regions, with the best first
  | hits(List<Hit>)
  | bad_address

// A region to open, and the guest-virtual address to open it at.
internal data Choice { region_index: Size, address: u64 }

internal type Finder {
  pub readonly query: Text,
  pub readonly found: Found,
  pub selected: Size,  // an index of the matches or hits
  names: List<Text>,
}

internal fn Finder.new(regions: [Region]) -> Finder {
  names = regions.map(region => region.name)
  Finder { query: "", found: :matches(ranked(names, "")), selected: 0, names }
}

// A new query selects its best match or its first hit.
internal fn Finder.search(edit self, snapshot: Snapshot, typed: Str) {
  if typed == @query { return }
  @query = typed
  @found = match query.parse(typed) {
    :name => :matches(ranked(@names, typed))
    :address(space, address) => :hits(lookup.hits_at(snapshot, space, address))
    :bad_address => :bad_address
  }

  @selected = 0
}

// Returns none if nothing is listed, or if the selected hit has no region.
internal fn Finder.choice(self, regions: [Region]) -> Choice? {
  match @found {
    :matches(matches) => {
      region_index = try matches.get(@selected)
      Choice { region_index, address: regions[region_index].first }
    }
    :hits(hits) => {
      :in_region(address, region_index) = try hits.get(@selected) else return none
      Choice { region_index, address }
    }
    :bad_address => none
  }
}

// Fragments match in any order and either case, so a whole name may score no better than another.
// The sort is stable, which leaves the best scores first in each group.
fn ranked(names: [Text], typed: Str) -> List<Size> {
  whole_name = typed.trim_chars(" ")
  var matches = fuzzy.query(typed).best_match_indexes(names, names.size)
  matches.sort_by_int(index => Int(likeness(names[index], whole_name)))
  matches
}

// In the order that they're listed.
type Likeness = equal | other_capitals | different

fn likeness(name: Str, typed: Str) -> Likeness {
  if name == typed { return :equal }
  if unicode.equals_no_case(name, typed) { :other_capitals } else { :different }
}
