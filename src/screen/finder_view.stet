// The first screen: a query, and the regions or hits that it finds.
import snapshot { Snapshot }
import extra/fuzzy
import extra/term_ui as ui
import extra/tui { Style, StyledRange }
import snapshot/region { Region }
import ./finder { Choice, Finder }
import ./hint
import ./hit_view
import ./key_help
import ./name_text
import ./notation
import ./room
import ./typing_ahead

const address_hint = "or gva:, gpa: or hpa: and an address"
const matched_style = Style { color: :yellow, bold: true }

const columns = [
  ui.TableColumn { title: "Region" },
  ui.TableColumn { title: "Guest virtual", width: :fixed(notation.address_digits) },
  ui.TableColumn { title: "Size", width: :fit, align: :right },
]

// Returns what the user opens, at Enter.
internal fn show(snapshot: Snapshot, edit finder: Finder) -> Choice? {
  var is_entered = false
  ui.panel("Find a region", height: :fill, () => {
    is_entered = query_line(snapshot, edit finder)
    if needs_hint(finder) { hint.show(address_hint) } else { ui.separator() }
    ui.with_size((_, lines) => match finder.found {
      :matches(matches) =>
        match_list(snapshot.regions, matches, finder.query, edit finder.selected, lines)
      :hits(hits) => hit_view.show(snapshot, hits, edit finder.selected, lines)
      :bad_address => room.say("Expected a 64-bit hexadecimal address.", lines)
    })
  })

  if ui.is_pressed(:escape) {
    if finder.query.is_empty() { ui.quit() } else { finder.search(snapshot, "") }
  }

  key_help.show([
    ("↑↓", "select"),
    ("enter", "open"),
    ("esc", if finder.query.is_empty() { "quit" } else { "clear" }),
  ])
  if is_entered { finder.choice(snapshot.regions) } else { none }
}

// Returns true at Enter.
fn query_line(snapshot: Snapshot, edit finder: Finder) -> Bool {
  var is_entered = false
  ui.row(gap: 1, () => {
    ui.label(">", style: ui.theme().focus)
    var query = copy finder.query
    is_entered = ui.text_input("query", edit query, placeholder: "part of a name")
    finder.search(snapshot, query)
    count = match finder.found {
      :matches(matches) => "{matches.size}/{snapshot.regions.size}"
      :hits(hits) => hits.size.with_noun("hit")
      :bad_address => "0 hits"
    }

    ui.label(count, style: ui.theme().muted)
  })

  typing_ahead.is_early_enter() or is_entered
}

fn needs_hint(finder: Finder) -> Bool {
  finder.query.is_empty() or finder.found is :matches(matches) and matches.is_empty()
}

fn match_list(regions: [Region], matches: [Size], typed: Str, edit selected: Size, lines: Size) {
  if regions.is_empty() { return room.say("This snapshot has no regions.", lines) }
  if matches.is_empty() { return room.say("No region's name matches.", lines) }

  // The table needs a line for its heading too.
  if lines < 2 { return room.say_too_short(lines) }

  query = fuzzy.query(typed)
  selected = ui.table_list(
    "matches",
    columns,
    matches.size,
    selected,
    takes_focus: false,
    (row, column) => {
      region = regions[matches[row]]
      match column {
        0 => ui.with_size(height: :fixed(1), (width, _) => {
          ui.styled_text(highlighted(region.name, query, width), wraps: false)
        })
        1 => ui.label(notation.address_text(region.first))
        else => ui.label(notation.region_size(region), align: :right)
      }
    },
  )
}

fn highlighted(name: Str, query: fuzzy.Query, width: Size) -> List<tui.Run> {
  ranges = query.match_offsets(name)
    .map(at => StyledRange { start: at, end: at + 1, style: matched_style })
  if name_text.fits(name, width) { return tui.styled_runs(name, ranges) }
  (start, end) = name_text.ends(name, width)
  tui.styled_runs(start, ranges)
    + [tui.Run { text: name_text.ellipsis }]
    + tui.styled_runs(end, ranges, offset: name.size - end.size)
}

test "the letters that matched stand out" {
  runs = highlighted("café heap", fuzzy.query("fe he"), 9)
  expect runs.filter(run => run.style == matched_style).map(run => run.text) == ["fé", "he"]
}

test "the matched letters that remain of a cut name stand out" {
  runs = highlighted("café of the driver .text", fuzzy.query("fe dr xt"), 11)
  expect runs.map(run => run.text).join("") == "café ….text"
  expect runs.filter(run => run.style == matched_style).map(run => run.text) == ["fé", "xt"]
}
