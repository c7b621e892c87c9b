// Puts the findings into words for the editor.
import ./band { Band }
import ./episode { Findings, Join, Slice }
import ./fit { Fit }
import ./order { Link, Rival }
import ./plan { Move, Plan }
import ./rows { level }

pub fn write(slices: [Slice], findings: Findings) -> Text {
  claim every lines in contents(slices.map(slice => slice.printed_name()), findings) {
    result.bytes.contains(lines.join("\n") + "\n")
  }

  names = slices.map(slice => slice.printed_name())
  contents(names, findings).map(lines => lines.join("\n") + "\n").join("\n")
}

fn contents(names: [Text], findings: Findings) -> List<List<Text>> {
  // No finding is left out.
  claim every at, join in findings.joins {
    if join.is_suspect() { result.has(suspect_join(names, findings, at)) }
  }

  claim findings.duplicates.is_empty() or result.has(repeated_slices(names, findings))
  claim if findings.advice.plan is some(plan) {
    result.has(moves(names, plan)) and result.has(likely_order(names, plan))
  }

  claim findings.advice.unsettled.is_empty()
    or result.has(unsettled(names, findings.advice.unsettled))
  claim if findings.advice.rival is some(rival) { result.has(rival_order(names, rival)) }

  var paragraphs: List<List<Text>> = [summary(names, findings)]
  for at, join in findings.joins {
    invariant every done in 0..at {
      if findings.joins[done].is_suspect() { paragraphs.has(suspect_join(names, findings, done)) }
    }

    if join.is_suspect() { paragraphs.push(suspect_join(names, findings, at)) }
  }

  if not findings.duplicates.is_empty() { paragraphs.push(repeated_slices(names, findings)) }
  advice = findings.advice
  if advice.plan is some(plan) {
    paragraphs.append([moves(names, plan), likely_order(names, plan)])
  }

  if not advice.unsettled.is_empty() { paragraphs.push(unsettled(names, advice.unsettled)) }
  if advice.rival is some(rival) { paragraphs.push(rival_order(names, rival)) }

  paragraphs
}

fn summary(names: [Text], findings: Findings) -> List<Text> {
  slices = names.size.with_noun("slice", "slices")
  suspects = findings.joins.count(join => join.is_suspect())
  verdict = if suspects == 0 {
    "No suspect joins"
  } else {
    suspects.with_noun("suspect join", "suspect joins")
  }

  var lines: List<Text> = ["{slices}, {findings.height} px tall. {verdict}."]
  if not findings.duplicates.is_empty() { lines[0] += " Some slices are repeated." }
  if not findings.advice.is_empty() { lines[0] += " Some slices fit better elsewhere." }
  if joins_with(findings.joins, :blank) is some(joins) {
    lines.push("Not judged, at blank space: {joins}.")
  }

  if joins_with(findings.joins, :too_thin) is some(joins) {
    lines.push("Not judged, with too few rows nearby: {joins}.")
  }

  lines
}

fn joins_with(joins: [Join], wanted: Fit) -> Text? {
  var numbers = List<Text>()
  for at, join in joins {
    if join.seam.fit == wanted and join.thin_line is none { numbers.push("{at + 1}") }
  }

  if numbers.is_empty() { return none }
  "{if numbers.size == 1 { "join" } else { "joins" }} {numbers.join(", ")}"
}

// How the report names `count` rows, from `y` down.
spec fn rows_from(y: Int, count: Int) -> [u8] {
  if count == 1 { "y={y}".bytes } else { "y={y}-{y + count - 1}".bytes }
}

fn suspect_join(names: [Text], findings: Findings, at: Size) -> List<Text> {
  // These are the ranges that `episode.inspect` proves to hold a line or the repeated rows.
  spec y = findings.joins[at].y
  spec hairline = findings.joins[at].seam.hairline
  claim result[0] == "Join {at + 1} at y={y}, between {names[at]} and {names[at + 1]}"
  claim hairline.above == 0 or any line in result {
    line.bytes
      == "  hairline: {hairline.above} px at the bottom of {names[at]}, at ".bytes
        + rows_from(y - hairline.above, hairline.above)
  }

  claim hairline.below == 0 or any line in result {
    line.bytes
      == "  hairline: {hairline.below} px at the top of {names[at + 1]}, at ".bytes
        + rows_from(y, hairline.below)
  }

  claim if findings.joins[at].thin_line is some(thin_line) {
    any line in result {
      line.bytes
        == "  thin line: {thin_line.above + thin_line.below} px at ".bytes
          + rows_from(y - thin_line.above, thin_line.above + thin_line.below)
          + ", between different pictures, so a strip may be missing".bytes
    }
  }

  claim if findings.joins[at].seam.fit is :overlap(count, _) {
    result[result.size - 1].bytes
      == "  overlap: {count} identical {if count == 1 { "row" } else { "rows" }}, at ".bytes
        + rows_from(y - hairline.above - count, count)
        + " and again at ".bytes
        + rows_from(y + hairline.below, count)
  }

  join = findings.joins[at]
  upper = names[at]
  lower = names[at + 1]
  var lines: List<Text> = ["Join {at + 1} at y={join.y}, between {upper} and {lower}"]

  // The hairline takes up the rows from `top` to just before `bottom`.
  Band { above, below } = join.seam.hairline
  top = join.y - above
  bottom = join.y + below
  if above > 0 {
    lines.push("  hairline: {above} px at the bottom of {upper}, at {span("y", top, join.y - 1)}")
  }

  if below > 0 {
    lines.push("  hairline: {below} px at the top of {lower}, at {span("y", join.y, bottom - 1)}")
  }

  if join.thin_line is some(thin_line) {
    ys = span("y", join.y - thin_line.above, join.y + thin_line.below - 1)
    place = "{thin_line.rows()} px at {ys}"
    lines.push("  thin line: {place}, between different pictures, so a strip may be missing")
  }

  match join.seam.fit {
    :blank | :too_thin | :continues(_) => {}
    :unequal_widths(upper_width, lower_width) =>
      lines.push("  width: {upper_width} px above, but {lower_width} px below")
    :shifted(offset, _) => {
      direction = if offset > 0 { "right" } else { "left" }
      lines.push("  shift: the artwork below sits {offset.abs()} px to the {direction}")
    }
    :overlap(count, _) => {
      first = span("y", top - count, top - 1)
      second = span("y", bottom, bottom + count - 1)
      rows = "{count} identical {if count == 1 { "row" } else { "rows" }}"
      lines.push("  overlap: {rows}, at {first} and again at {second}")
    }
    :broken(found) => {
      columns = span("x", found.first_column, found.last_column)
      sizes = "the rows differ by {levels(found.change)} gray levels on average, against {levels(found.ordinary)} nearby"
      lines.push("  break: at {columns}, so a strip may be missing or out of order")
      lines.push("    {sizes}")
    }
  }

  lines
}

fn repeated_slices(names: [Text], findings: Findings) -> List<Text> {
  claim result.size == 1 + findings.duplicates.size
  claim every at, pair in findings.duplicates {
    result[at + 1]
      == "  {names[pair.again]} at y={findings.top_of(pair.again)} is identical to "
        + "{names[pair.first]} at y={findings.top_of(pair.first)}"
  }

  headed("Repeated slices", findings.duplicates.map(pair => {
    again = "{names[pair.again]} at y={findings.top_of(pair.again)}"
    "{again} is identical to {names[pair.first]} at y={findings.top_of(pair.first)}"
  }))
}

fn moves(names: [Text], plan: Plan) -> List<Text> {
  // These are the steps that `plan.is_sound` says lead to the likely order.
  claim result.size == 1 + plan.moves.size
  claim every at, move in plan.moves {
    moved = plan.order[move.start..move.end].map(slice => names[slice]).join(", ")
    if move.start == 0 {
      result[at + 1] == "  move {moved} to the top"
    } else {
      result[at + 1] == "  move {moved} to just after {names[plan.order[move.start - 1]]}"
    }
  }

  ordered = plan.order.map(slice => names[slice])
  headed("Suggested moves", plan.moves.map(move => describe_move(ordered, move)))
}

// The moves come from top to bottom, so the slice that each one names is already in its place.
fn describe_move(ordered: [Text], move: Move) -> Text {
  moved = ordered[move.start..move.end].join(", ")
  if move.start == 0 { return "move {moved} to the top" }
  "move {moved} to just after {ordered[move.start - 1]}"
}

fn likely_order(names: [Text], plan: Plan) -> List<Text> {
  claim result[1..] == plan.order.map(slice => "  {names[slice]}")

  headed(
    "Likely order (as uploaded, wherever the artwork doesn't say)",
    plan.order.map(slice => names[slice]),
  )
}

fn unsettled(names: [Text], links: [Link]) -> List<Text> {
  claim result[1..]
    == links.map(link => "  {names[link.lower]} fits just after {names[link.upper]}")

  headed(
    "Better fits that don't settle an order",
    links.map(link => "{names[link.lower]} fits just after {names[link.upper]}"),
  )
}

fn rival_order(names: [Text], rival: Rival) -> List<Text> {
  claim result[1..] == rival.order.map(slice => "  {names[slice]}")

  subject = match rival.kind {
    :by_name => "The names' counting order"
    :backwards => "The upload read backwards"
  }

  headed("{subject} fits about as well or better", rival.order.map(slice => names[slice]))
}

fn headed(heading: Str, items: [Text]) -> List<Text> {
  var lines: List<Text> = [heading]
  for item in items { lines.push("  {item}") }
  lines
}

// Both ends are included.
fn span(axis: Str, first: Int, last: Int) -> Text {
  if first == last { "{axis}={first}" } else { "{axis}={first}-{last}" }
}

fn levels(change: Int) -> Text { (F64(change) / F64(level)).to_fixed(1) }
