// Lays a comparison out as a table, with a column for each design.
import unicode { Align }
import ./brief { Brief, Hundredths, Tenths, Thousandths }
import ./comparison { Comparison, OldDesign }
import ./design { Design }
import ./road_speed { RoadSpeed }
import ./score { Score, one_point }
import ./shortlist { Scored }
import ./teeth { Pair }
import ./wording { why_not_valid }

// What the table and the lines below it say about the old design.
data OldPart {
  column: (Text, Scored)? = none,  // with its heading
  note: Text? = none,
  next_number: Int = 1,  // that of the first new design
}

fn old_part(old_design: OldDesign) -> OldPart {
  match old_design {
    :missing => OldPart { note: "The old module found no design." }
    :not_valid(entry, fault) => OldPart {
      column: ("Old (not valid)", entry),
      note: "The old design isn't valid: {why_not_valid(fault)}.",
    }
    :valid(entry) => OldPart { column: ("Old", entry) }
    :leading(entry) => OldPart {
      column: ("Old = Design 1", entry),
      note: "Design 1 is the old design.",
      next_number: 2,
    }
  }
}

pub fn text(brief: Brief, comparison: Comparison) -> Text {
  shown = old_part(comparison.old_design)
  var columns = List<Scored>(), heading: List<Text> = ["", "Wanted"]
  if shown.column is some((title, entry)) {
    columns.push(entry)
    heading.push(title)
  }

  for place, entry in comparison.designs {
    columns.push(entry)
    heading.push("Design {shown.next_number + place}")
  }

  rows = [heading] + body(brief, columns)
  alignments = List.filled_by(heading.size, at => if at == 0 { Align.left } else { Align.right })
  unicode.format_table(rows, alignments) + footnotes(shown.note, comparison.score_without_demands)
}

fn body(brief: Brief, columns: [Scored]) -> List<List<Text>> {
  speeds = brief.speeds_kmh
  var rows: List<List<Text>> = [["Teeth (ratio)"]]
  rows.push(row("  Final drive", "", columns, entry => teeth_cell(entry.design.final_drive)))
  for gear in 0..speeds.size {
    rows.push(row("  Gear {gear + 1}", "", columns, entry => teeth_cell(entry.design.pairs[gear])))
  }

  rows.push(["Speed in km/h"])
  for gear, speed in speeds {
    rows.push(
      row("  Gear {gear + 1}", "{speed}", columns, entry => speed_cell(brief, entry.design, gear))
    )
  }

  if speeds.size > 1 { rows.push(["Step"]) }
  for gear in 0..speeds.size - 1 {
    wanted = factor(speeds[gear + 1].units, speeds[gear].units)
    rows.push(
      row(
        "  {gear + 1} to {gear + 2}",
        wanted,
        columns,
        entry => step_cell(brief, entry.design, gear),
      )
    )
  }

  rows.push(row("Score", "", columns, entry => points(entry.score)))
  rows
}

fn row(label: Str, wanted: Str, columns: [Scored], cell: fn(Scored) -> Text) -> List<Text> {
  var cells: List<Text> = [label, wanted]
  cells.append(columns.map(cell))
  cells
}

fn teeth_cell(pair: Pair) -> Text {
  "{pair.driver}:{pair.driven} ({factor(pair.driven, pair.driver)})"
}

fn speed_cell(brief: Brief, design: Design, gear: Size) -> Text {
  speed = RoadSpeed(brief, design.final_drive, design.pairs[gear])
  kmh: Tenths = speed.kmh(:half_up)
  share = speed.divided_by(brief.speeds_kmh[gear])
  "{kmh} ({miss(share.above, share.below)})"
}

fn step_cell(brief: Brief, design: Design, gear: Size) -> Text {
  lower = design.pairs[gear]
  upper = design.pairs[gear + 1]
  above = lower.driven * upper.driver
  below = lower.driver * upper.driven
  speeds = brief.speeds_kmh
  "{factor(above, below)} ({miss(above * speeds[gear].units, below * speeds[gear + 1].units)})"
}

fn factor(above: Int, below: Int) -> Text {
  value = Thousandths.from_ratio(above, below, :half_up) else panic("a factor is under a million")
  "{value}"
}

// This starts from the exact values, since the score's misses have been rounded already. A miss
// that rounds to zero keeps its sign.
fn miss(actual: Int, wanted: Int) -> Text {
  sign = if actual < wanted { "-" } else { "+" }
  percent = Hundredths.from_ratio(100 * (actual - wanted).abs(), wanted, :half_up)
    else panic("a miss is under a trillion percent")

  "{sign}{percent}%"
}

// Rounds to four places. A score can be too large for a Decimal.
fn points(score: Score) -> Text {
  last_place = one_point / 10_000
  rounded = (score + last_place / 2) / last_place
  "{rounded / 10_000}.{Int(rounded % 10_000).zero_pad(4)}"
}

fn footnotes(old_note: Text?, score_without_demands: Score?) -> Text {
  var lines = List<Text>()
  if old_note is some(line) { lines.push(line) }
  if score_without_demands is some(best) {
    lines.push("Without the demands, the best score is {points(best)}.")
  }

  if lines.is_empty() { "" } else { "\n{lines.join("\n")}\n" }
}
