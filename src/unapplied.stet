// Finds rulings that were typed in a column that isn't read, such as a DSQ beside a time.
import unicode
import ./codes { Ruling, parse_ruling }
import ./divisions { Division, is_undivided }
import ./points { parse_points }
import ./series { Result }
import ./sheet { BadLine, Row }
import ./times { race_number }

// Returns a warning for each ruling that a cell outside `columns` names, and the boat didn't get,
// and for each such cell that may hold a ruling's points. It's not a refusal, since a club or a
// helm can have the same initials as a code. The lines are by division. They have to have been
// accepted, and all of the rulings applied.
pub fn unapplied_rulings(
  lines: [List<Row>],
  columns: [Text],
  divisions: [Division],
) -> List<BadLine> {
  // A division's name is no ruling, and doesn't account for one in a note either.
  var read_columns = copy columns
  if not is_undivided(divisions) { read_columns.push("division") }

  var warnings = List<BadLine>()
  for i, division in divisions {
    warnings.append(unapplied_in(division, lines[i], columns, read_columns))
  }

  warnings.sorted_by(warning => warning.line)
}

fn unapplied_in(
  division: Division,
  rows: [Row],
  columns: [Text],
  read_columns: [Text],
) -> List<BadLine> {
  has_points = columns.has("points")
  var warnings = List<BadLine>()
  for row in rows {
    for (ignored, cell) in row.cells_outside(read_columns) {
      if has_points and may_be_points(row, ignored, cell) { warnings.push(not_applied(row, cell)) }
      for ruling in rulings_named(cell) {
        if columns.any(column => row.optional(column)?.upper_ascii() == ruling.label()) { continue }
        scored = result_for(row, division) catch _ { panic("the row was accepted") }
        if scored.ruling() != ruling { warnings.push(not_applied(row, ruling.label())) }
      }
    }
  }

  warnings
}

fn not_applied(row: Row, text: Str) -> BadLine {
  row.problem("{text} is in a column that's ignored, and isn't applied")
}

// The cell is only a number that's right after the points, or else only the line's own ruling and
// a number that isn't its points.
fn may_be_points(row: Row, column: Str, cell: Str) -> Bool {
  if is_number(cell) { return row.column_after("points") == column }

  (word, rest) = unicode.split_prefix_where(cell, c => unicode.is_letter(c))
  number = unicode.trim(rest)
  if not is_number(number) or row.optional("ruling")?.upper_ascii() != word.upper_ascii() {
    return false
  }

  points = row.optional("points") else return true
  parse_points(number) != parse_points(points)
}

// A number is digits, with or without a decimal point. It needn't be one that points can have.
fn is_number(text: Str) -> Bool {
  digits = text.bytes.count(byte => byte.is_digit())
  digits > 0 and text.size - digits == Int(text.has('.'))
}

// Returns each different ruling that no letter touches, in the order of the cell.
fn rulings_named(cell: Str) -> List<Ruling> {
  // An accent that was typed apart from its letter would otherwise end a word.
  text = unicode.nfc(cell)
  var rulings = List<Ruling>()
  for word in unicode.split_where(text, c => not unicode.is_letter(c)) {
    if parse_ruling(word) is some(ruling) { rulings.push_unique(ruling) }
  }

  rulings
}

fn result_for(row: Row, division: Division) -> Result {
  number = race_number(row)
  race = division.races.first_where(race => race.number == number)
    else panic("the row's race was sailed")
  race.results[division.fleet.find(row)]
}
