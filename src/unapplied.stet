// Finds rulings that were typed in a column that isn't read, such as a DSQ beside a time.
import unicode
import ./entries { Fleet }
import ./series { Race, Result, parse_code }
import ./sheet { BadLine, Row }
import ./times { race_number }

// Returns a warning for each cell outside `columns` that starts with a ruling which the boat didn't
// get. It's not a refusal, since a club or a helm can have the same initials as a code. The rows
// have to have been accepted, and `races` has all of the rulings applied.
pub fn unapplied_rulings(
  rows: [Row],
  columns: [Text],
  fleet: Fleet,
  races: [Race],
) -> List<BadLine> {
  var warnings = List<BadLine>()
  for row in rows {
    for cell in row.cells_outside(columns) {
      ruling = leading_ruling(cell) else continue
      if columns.any(column => row.optional(column)?.upper_ascii() == ruling) { continue }
      scored = result_for(row, fleet, races) catch _ { panic("the row was accepted") }
      if ruling_in(scored) == ruling { continue }
      warnings.push(row.problem("{ruling} is in a column that's ignored, and isn't applied"))
    }
  }

  warnings
}

fn leading_ruling(cell: Str) -> Text? {
  var word = ""
  for c in cell.upper_ascii().chars {
    if not unicode.is_letter(c) { break }
    word.push_char(c)
  }

  if parse_code(word) is not none or word == "SCP" or word == "RDG" { word } else { none }
}

fn result_for(row: Row, fleet: Fleet, races: [Race]) -> Result {
  number = race_number(row)
  race = races.first_where(race => race.number == number) else panic("the row's race was sailed")
  race.results[fleet.find(row)]
}

fn ruling_in(scored: Result) -> Text? {
  match scored {
    :finished(_, added) => if added > 0 { "SCP" } else { none }
    :penalized(code, _) => code.label()
    :redress(_) => "RDG"
  }
}
