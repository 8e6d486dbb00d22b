// Finds rulings that were typed in a column that isn't read, such as a DSQ beside a time.
import unicode
import ./divisions { Division }
import ./series { Result, parse_code }
import ./sheet { BadLine, Row }
import ./times { race_number }

// Returns a warning for each ruling that a cell outside `columns` names, and the boat didn't get.
// It's not a refusal, since a club or a helm can have the same initials as a code. The lines are by
// division. They have to have been accepted, and all of the rulings applied.
pub fn unapplied_rulings(
  lines: [List<Row>],
  columns: [Text],
  divisions: [Division],
) -> List<BadLine> {
  var warnings = List<BadLine>()
  for i, division in divisions { warnings.append(unapplied_in(division, lines[i], columns)) }
  warnings.sorted_by(warning => warning.line)
}

fn unapplied_in(division: Division, rows: [Row], columns: [Text]) -> List<BadLine> {
  // A division's name is no ruling, and doesn't account for one in a note either.
  var read_columns = copy columns
  if division.name is not none { read_columns.push("division") }

  var warnings = List<BadLine>()
  for row in rows {
    for cell in row.cells_outside(read_columns) {
      for ruling in rulings_named(cell) {
        if columns.any(column => row.optional(column)?.upper_ascii() == ruling) { continue }
        scored = result_for(row, division) catch _ { panic("the row was accepted") }
        if ruling_in(scored) == ruling { continue }
        warnings.push(row.problem("{ruling} is in a column that's ignored, and isn't applied"))
      }
    }
  }

  warnings
}

// Returns each different code, SCP or RDG that no letter touches, in the order of the cell.
fn rulings_named(cell: Str) -> List<Text> {
  // An accent that was typed apart from its letter would otherwise end a word.
  text = unicode.nfc(cell).upper_ascii()
  var rulings = List<Text>()
  for word in unicode.split_where(text, c => not unicode.is_letter(c)) {
    if parse_code(word) is not none or word == "SCP" or word == "RDG" { rulings.push_unique(word) }
  }

  rulings
}

fn result_for(row: Row, division: Division) -> Result {
  number = race_number(row)
  race = division.races.first_where(race => race.number == number)
    else panic("the row's race was sailed")
  race.results[division.fleet.find(row)]
}

fn ruling_in(scored: Result) -> Text? {
  match scored {
    :finished(_, added) => if added > 0 { "SCP" } else { none }
    :penalized(code, _) => code.label()
    :redress(_, _) => "RDG"
  }
}
