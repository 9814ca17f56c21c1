// Reads a printed table back, for the tests in this folder.
import ../brief { Brief }
import ../design { Design }
import ../model { model_score }
import ../samples { pair }
import ../teeth { Pair }

// Reads a word such as 15:36.
fn pair_in(word: Str) -> Pair? {
  (driver, driven) = word.cut(':')
  pair(try driver.to_int(), try (try driven).to_int())
}

// Reads the designs back from the table's rows of teeth. The old one comes first.
pub fn printed_designs(table_text: Str) -> List<Design> {
  lines = table_text.lines()
  rows = lines.map(line => line.words().filter_map(pair_in)).filter(row => not row.is_empty())
  List.filled_by(rows[0].size, place => {
    column = rows.map(row => row[place])
    Design { final_drive: column[0], pairs: copy column[1..] }
  })
}

// The scores of the numbered designs.
pub fn printed_scores(wanted: Brief, table_text: Str) -> List<i128> {
  first = if table_text.lines()[0].contains("Old = Design 1") { 0 } else { 1 }
  printed_designs(table_text)[first..]
    .map(shown => model_score(wanted, shown.final_drive, shown.pairs))
}
