// The search for a region, by name or by address. This knows nothing about drawing or keys.
import snapshot { Snapshot }
import extra/fuzzy
import snapshot/region { Region }
import translation/lookup { Hit }
import ./query

internal type Found =
  | matches(List<Size>)  // indexes of regions, with the best first
  | hits(List<Hit>)
  | bad_address

internal type Finder {
  pub readonly query: Text,
  pub readonly found: Found,
  pub selected: Size,  // an index of the matches or hits
  names: List<Text>,
}

internal fn Finder.new(regions: [Region]) -> Finder {
  names = regions.map(region => region.name)
  Finder { query: "", found: :matches(ranked(names, "")), selected: 0, names }
}

// A new query selects its best match or its first hit.
internal fn Finder.search(edit self, snapshot: Snapshot, typed: Str) {
  if typed == @query { return }
  @query = typed
  @found = match query.parse(typed) {
    :name => :matches(ranked(@names, typed))
    :address(space, address) => :hits(lookup.hits_at(snapshot, space, address))
    :bad_address => :bad_address
  }

  @selected = 0
}

// Returns the index of the selected region, or none if nothing matches.
internal fn Finder.choice(self) -> Size? {
  :matches(matches) = @found else return none
  matches.get(@selected)
}

fn ranked(names: [Text], typed: Str) -> List<Size> {
  fuzzy.query(typed).best_match_indexes(names, names.size)
}
