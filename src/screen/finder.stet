// The search for a region by name. This knows nothing about drawing or keys.
import extra/fuzzy
import snapshot/region { Region }

internal type Finder {
  pub readonly query: Text,
  pub readonly matches: List<Size>,  // indexes of regions, with the best first
  pub selected: Size,                // an index of `matches`
  names: List<Text>,
}

internal fn Finder.new(regions: [Region]) -> Finder {
  names = regions.map(region => region.name)
  Finder { query: "", matches: ranked(names, ""), selected: 0, names }
}

// A new query selects its best match.
internal fn Finder.search(edit self, query: Str) {
  if query == @query { return }
  @query = query
  @matches = ranked(@names, query)
  @selected = 0
}

// Returns the index of the selected region, or none if nothing matches.
internal fn Finder.choice(self) -> Size? { @matches.get(@selected) }

fn ranked(names: [Text], query: Str) -> List<Size> {
  fuzzy.query(query).best_match_indexes(names, names.size)
}
