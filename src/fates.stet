// Where the records of each `new` can end up, and the words that explain it.
import scan
import ./calls { Extent }
import ./syntax { Program }

// The position of a `new` in the source.
pub type Site = Size

pub type Route =
  | passed(function: Text)
  | returned(function: Text)
  | global(Text)
  | field(Text)                            // of a record that has been built
  | unnestable(field: Text, record: Text)  // any record's field, if what it's given isn't small

pub data Escape {
  route: Route,
  at: Size,
  inside: Text? = none,  // the type of the record that escapes, if this one only goes along with it
}

pub data Fate { is_dissolved: Bool = false, escapes: Set<Escape> = Set() }

// A `new` that's left out can never run.
pub type Fates = Map<Site, Fate>

// Adds one function's fates. A `new` in a small function may have been inlined in others too.
pub fn add_all(edit fates: Fates, found: Fates) {
  for site, fate in found {
    edit known = fates.get_or_insert(site, Fate {})
    if fate.is_dissolved { known.is_dissolved = true }
    known.escapes.add_all(fate.escapes)
  }
}

// Returns lines that say what becomes of each `new` in the program that was read from `source`.
// `extents` says why each call wasn't seen through, and is empty if none was to be.
pub fn explain(
  source: Str,
  program: Program,
  fates: Fates,
  extents: Map<Text, Extent>,
) -> List<Text> {
  var sites = List<(Site, Text)>()
  for _, function in program.functions {
    syntax.for_each_expr(function.body, expr => {
      if expr.kind is :new(record, _) { sites.push((expr.at, record)) }
    })
  }

  if sites.is_empty() { return ["The program makes no records."] }
  index = scan.LineIndex(source)
  var lines: List<Text> = ["Records, by their line and column in the original"]
  for (site, record) in sites.sorted() {
    position = index.position(site)
    lines.push("  {position.line}:{position.column} new {record}: {summary(fates.get(site))}")
    fate = fates.get(site) else continue
    reasons = fate.escapes.keys()
      .sorted_by(escape => escape.at)
      .map(escape => escape.reason(index, extents))
    for reason in Set.of(reasons) { lines.push("      {reason}") }
  }

  lines
}

fn summary(found: read Fate?) -> Str {
  fate = found else return "never reached"
  if not fate.is_dissolved { return "built at once, since it's" }
  if fate.escapes.is_empty() { "never built" } else { "built only if it's" }
}

fn Escape.reason(self, index: scan.LineIndex, extents: Map<Text, Extent>) -> Text {
  how: Text = match @route {
    :passed(function) => "passed to `{function}`"
    :returned(_) => "returned"
    :global(name) => "stored in the global `{name}`"
    :field(name) => "stored in the field `{name}` of a built record"
    :unnestable(field, _) => "stored in the field `{field}`"
  }

  var reason = "{how} on line {index.line_at(@at)}"
  if @inside is some(record) { reason = "part of the {record} that's {reason}" }
  if @route is :unnestable(_, record) { reason.add(" ({record} is linked, or too large to nest)") }
  if @route is :passed(function) | :returned(function) and extents.get(function) is some(extent) {
    reason.add(match extent {
      :recursive => " (`{function}` can reach a recursion)"
      :too_large => " (`{function}` is too large)"
      :small(_) => panic("no record escapes through a small function")
    })
  }

  reason
}
