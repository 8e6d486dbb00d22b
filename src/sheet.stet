// Reads a CSV file as a spreadsheet saves it or a person types it. Columns are found by heading.
import csv
import unicode
import ./names { name_key }

// `line` counts from 1.
pub data BadLine { line: Int, message: Text }

// `columns` has the name of every column, in the file's order. `cells` leaves out the blank ones.
pub type Row { pub readonly line: Int, columns: Frozen<List<Text>>, cells: Map<Text, Text> }

// The rows that aren't blank, and a warning for each row or heading that covers several lines.
pub data Sheet { rows: List<Row>, warnings: List<BadLine> }

// Other columns than the `required` ones are kept too.
pub fn read_sheet(text: Str, required: [Text]) -> Sheet {
  parse_sheet(text, required) catch csv.ParseError(e) { fail csv_problem(e.line, e.kind) }
}

// The only limit on a row's cells is the number of headings.
fn csv_problem(line: Int, kind: csv.ErrorKind) -> BadLine {
  reported: csv.ErrorKind = if kind is :too_many_cells { :wrong_cell_count } else { kind }
  BadLine { line, message: "{reported.message()}" }
}

fn parse_sheet(text: Str, required: [Text]) -> Sheet {
  // A named reader would take two headings of only spaces for the same name.
  var reader = csv.reader(text, ',')
  headings: List<Text> = if reader.next() { reader.row } else { [] }

  // Several columns may have no heading. Keys are in lower case, so none has such a name.
  columns = Frozen.of(List.filled_by(headings.size, i => {
    key = name_key(headings[i])
    if key.is_empty() { "Column {i + 1}" } else { key }
  }))

  if Set.of(columns.value).size < columns.size { fail csv_problem(reader.line, :duplicate_column) }

  var warnings = List<BadLine>()
  check_quotes(headings, reader.line, edit warnings)
  for column in required {
    if not columns.has(column) {
      fail BadLine { line: reader.line, message: "the heading has no column named {column}" }
    }
  }

  var rows = List<Row>()
  reader.max_cells = columns.size
  while reader.next() {
    if reader.row.size != columns.size { fail csv_problem(reader.line, :wrong_cell_count) }
    check_quotes(reader.row, reader.line, edit warnings)
    var cells = Map<Text, Text>()
    for i, cell in reader.row {
      trimmed = unicode.trim(cell)
      if not trimmed.is_empty() { cells[columns[i]] = trimmed }
    }

    if not cells.is_empty() { rows.push(Row { line: reader.line, columns, cells }) }
  }

  Sheet { rows, warnings }
}

const line_breaks = ascii_set("\r\n")

// To CSV, two stray quotes, such as ditto marks, make one cell of all that's between them, and the
// lines in it would be lost. Two of its lines then have a whole row's commas, counting those before
// and after the cell, which tells it from a note that just has several lines. A line that's short
// of cells can't be told from a note, so every other row of several lines gets a warning.
fn check_quotes(cells: [Text], line: Int, edit warnings: List<BadLine>) {
  var lines = 1
  for column, cell in cells {
    if cell.find_in(line_breaks) is none { continue }
    var commas = cell.split_in(line_breaks).map(part => part.count(","))
    commas[0] += commas_with(cells[..column])
    commas[commas.size - 1] += commas_with(cells[column + 1..])
    if commas.count(count => count >= cells.size - 1) > 1 {
      fail BadLine { line, message: "a quote here runs on into the next line, and would hide it" }
    }

    lines += commas.size - 1 - cell.count("\r\n")
  }

  if lines > 1 {
    warnings.push(BadLine { line, message: "a quote here makes one row of {lines} lines" })
  }
}

// Counts one comma beside each cell, and any inside it, as when two dittos read as the cell ",".
fn commas_with(cells: [Text]) -> Int { cells.sum(cell => cell.count(",") + 1) }

// Returns none if the cell is blank, or the file has no such column.
pub fn Row.optional(self, column: Str) -> Str? { try @cells.get(column) }

pub fn Row.required(self, column: Str) -> Str {
  @optional(column) else fail @problem("the {column} is blank")
}

// Returns each cell that isn't blank or in a column that's read, after the name of its own column.
pub fn Row.cells_outside(self, is_read: fn(Text) -> Bool) -> List<(Text, Text)> {
  @cells.filter_map((column, cell) => if is_read(column) { none } else { (column, cell) })
}

pub fn Row.column_after(self, column: Str) -> Str? {
  at = try @columns.find_where(name => name == column)
  try @columns.get(at + 1)
}

pub fn Row.problem(self, message: Str) -> BadLine { BadLine { line: @line, message } }

// Returns the problem of a cell that isn't what its column holds.
pub fn Row.misfit(self, column: Str, expected: Str) -> BadLine {
  @problem("the {column} \"{@optional(column) else ""}\" isn't {expected}")
}
