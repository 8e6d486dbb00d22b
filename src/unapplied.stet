// Finds rulings that were typed in a note, which is any cell of a column that isn't read. They get
// a warning and not a refusal, since a club or a helm can have the same initials as a code.
import unicode
import ./codes { Ruling, parse_ruling }
import ./divisions { Division, is_undivided }
import ./points { parse_points }
import ./rulings { ruling_columns }
import ./sheet { BadLine, Row }
import ./times { all_time_columns, race_number }

// Returns a warning for each ruling in a note that neither its line nor the boat's score has. The
// lines are by division, and any rulings have to have been applied.
pub fn unapplied_in_times(times: [List<Row>], divisions: [Division]) -> List<BadLine> {
  var warnings = List<BadLine>()
  for i, division in divisions {
    for row in times[i] {
      for (_, note) in notes_in(row, all_time_columns, divisions) {
        for ruling in rulings_named(note) {
          if line_has(row, all_time_columns, ruling) or score_has(row, division, ruling) {
            continue
          }

          warnings.push(not_applied(row, ruling.label()))
        }
      }
    }
  }

  warnings.sorted_by(warning => warning.line)
}

// Returns a warning for each note that may hold its line's points, and for each ruling in a note
// that its line doesn't have. The boat's score has the line's ruling, so it needn't be looked up.
pub fn unapplied_in_rulings(rulings: [List<Row>], divisions: [Division]) -> List<BadLine> {
  var warnings = List<BadLine>()
  for rows in rulings {
    for row in rows {
      for (column, note) in notes_in(row, ruling_columns, divisions) {
        if may_be_points(row, column, note) { warnings.push(not_applied(row, note)) }
        for ruling in rulings_named(note) {
          if line_has(row, ruling_columns, ruling) { continue }
          warnings.push(not_applied(row, ruling.label()))
        }
      }
    }
  }

  warnings.sorted_by(warning => warning.line)
}

// `columns` are those that the file's reader uses. A division's name isn't a note either.
fn notes_in(row: Row, columns: [Text], divisions: [Division]) -> List<(Text, Text)> {
  row.cells_outside(
    column => columns.has(column) or (column == "division" and not is_undivided(divisions))
  )
}

fn line_has(row: Row, columns: [Text], ruling: Ruling) -> Bool {
  columns.any(column => row.optional(column)?.upper_ascii() == ruling.label())
}

// It fails only for a line that the times' reader would have refused.
fn score_has(row: Row, division: Division, ruling: Ruling) -> Bool {
  number = race_number(row)
  boat = division.fleet.find(row)
  division.races.first_where(race => race.number == number) is some(sailed)
    and sailed.results[boat].ruling() == ruling
}

fn not_applied(row: Row, text: Str) -> BadLine {
  row.problem("{text} is in a column that's ignored, and isn't applied")
}

// The cell is only a number that's right after the points, or else only the line's own ruling and
// a number that isn't its points.
fn may_be_points(row: Row, column: Str, cell: Str) -> Bool {
  if is_number(cell) { return row.column_after("points") == column }

  (word, rest) = unicode.split_prefix_where(cell, c => unicode.is_letter(c))
  number = unicode.trim(rest)
  if not is_number(number) or row.optional("ruling")?.upper_ascii() != word.upper_ascii() {
    return false
  }

  points = row.optional("points") else return true
  parse_points(number) != parse_points(points)
}

// A number is digits, with or without a decimal point. It needn't be one that points can have.
fn is_number(text: Str) -> Bool {
  digits = text.bytes.count(byte => byte.is_digit())
  digits > 0 and text.size - digits == Int(text.has('.'))
}

// Returns each different ruling that no letter touches, in the order of the cell.
fn rulings_named(cell: Str) -> List<Ruling> {
  // An accent that was typed apart from its letter would otherwise end a word.
  text = unicode.nfc(cell)
  var rulings = List<Ruling>()
  for word in unicode.split_where(text, c => not unicode.is_letter(c)) {
    if parse_ruling(word) is some(ruling) { rulings.push_unique(ruling) }
  }

  rulings
}
