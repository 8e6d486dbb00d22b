import ./support/readers { read_rows }

test "columns are found by heading, in any order and any case" {
  rows = read_rows("\u{feff}Name, SAIL \r\n\"Wind, Rain\", 7 \r\n", ["sail"])
  expect rows[0].required("sail") == "7"
  expect rows[0].optional("name") == "Wind, Rain"
  expect rows[0].optional("helm") is none
}

test "blank rows are skipped, and still count as lines" {
  expect read_rows("a,b\n\n , \n1,2\n", []).map(row => row.line) == [4]
}

test "a file with the wrong shape is refused" {
  expect read_rows("", ["a"]) fails BadLine {
    line: 1,
    message: "the heading has no column named a",
  }

  expect read_rows("a,A\n", ["a"]) fails BadLine { line: 1, .. }
  expect read_rows("a,b\n1,2\n1,2,3\n", []) fails BadLine { line: 3, .. }
  expect read_rows("a,b\n,2\n", [])[0].required("a") fails BadLine {
    line: 2,
    message: "the a is blank",
  }
}

fn problem_in(text: Str) -> Text? {
  _ = read_rows(text, ["a", "b"]) catch e { return "line {e.line}: {e.message}" }
  none
}

test "stray quotes can't hide the lines between them" {
  (text, line) = each(
    ("a,b,note\n1,2,wet\n3,4,\"\n5,6,\"\n", 3),
    ("a,b,note\r\n1,2,\"wet\r\n3,4,\r\n5,6,windy\"\r\n", 2),
    ("a,note,b\n1,\",2\n3,\",4\n", 2),
    ("note,a,b\n\",1,2\n\",3,4\n", 2),
    ("a,b,\"note\n1,2,wet\"\n", 1),
  )
  expect problem_in(text)
    == "line {line}: a quote here runs on into the next line, and would hide it"
}

test "nor can dittos in several columns, or a quote that's closed on a line of its own" {
  text = each(
    "a,b,wind,course,officer\n1,2,\",\",\"\n3,4,\",\",\"\n",
    "a,b,note\n1,2,\"wet\n3,4,\ncold\"\n",
    "a,b,note\n1,2,\"\r3,4,\"\n",
  )
  expect problem_in(text) == "line 2: a quote here runs on into the next line, and would hide it"
}

test "a note can have several lines, and commas" {
  note = "Rule 10, port tack,\nlost her mast, and retired"
  expect read_rows("a,b,note\n1,2,\"{note}\"\n", [])[0].required("note") == note
}

test "a row of several lines gets one warning, which counts them" {
  text = each("a,b\n1,2\n\"x\ny\",\"x\n\ny\"\n", "a,b\r\n1,2\r\n\"x\r\ny\",\"x\r\n\r\ny\"\r\n")
  expect read_sheet(text, []).warnings
    == [BadLine { line: 3, message: "a quote here makes one row of 4 lines" }]
}

// How a cell is typed, and what it holds. A cell with a stray quote has no one meaning.
table Typed     | text: Str          | holds: Str? {
  blank         | ""                 | ""
  padded        | " 7 "              | "7"
  word          | "DNF"              | "DNF"
  with_comma    | "\"wet, cold\""    | "wet, cold"
  with_quote    | "\"a 5\"\" hole\"" | "a 5\" hole"
  two_lines     | "\"wet\ncold\""    | "wet\ncold"
  ditto         | "\""               | none
  opening_quote | "\"wet"            | none
  closing_quote | "cold\""           | none
}

// Each line that isn't blank has its own number as its id.
data TypedLine { is_blank: Bool, before: Typed, after: Typed }

test "every line becomes one row, unless a stray quote has the file refused" (
  lines: List<TypedLine>,
  uses_crlf: Bool,
  has_strays: Bool,
) {
  ending = if uses_crlf { "\r\n" } else { "\n" }
  var text = "before,id,after", expected = List<(Int, Text, Text, Text)>(), is_clean = true
  for line in lines {
    text.add(ending)
    if line.is_blank { continue }
    cells = [line.before, line.after].map(cell => if has_strays or cell.holds is not none {
      cell
    } else {
      Typed.word
    })

    number = 1 + text.count("\n")
    text.add("{cells[0].text},{number},{cells[1].text}")
    is_clean = is_clean and cells.all(cell => cell.holds is not none)
    expected.push((number, cells[0].holds else "", "{number}", cells[1].holds else ""))
  }

  rows = read_rows(text, []) catch _ {
    expect not is_clean
    return
  }

  expect rows.map(
    row => (row.line, cell_of(row, "before"), cell_of(row, "id"), cell_of(row, "after"))
  ) == expected
}

fn cell_of(row: Row, column: Str) -> Text { row.optional(column) else "" }

type Width = Int where 1 <= it <= 5

// A column is often dittoed from top to bottom, so that is drawn by itself.
test "a sheet of any width keeps every line if it's accepted, wherever its quotes are" (
  lines: List<[Typed; 5]>,
  is_dittoed: [Bool; 5],
  width: Width,
  id_position: u8,
) {
  id_column = Int(id_position) % (width + 1)
  var heading = List.filled_by(width, column => "note {column}")
  heading.insert(id_column, "id")

  var text = heading.join(",")
  for id, line in lines {
    var cells = List.filled_by(width, i => copy if is_dittoed[i] { "\"" } else { line[i].text })
    cells.insert(id_column, "{id}")
    text.add("\n{cells.join(",")}")
  }

  rows = read_rows(text, ["id"]) catch _ {
    expect any i in 0..width { is_dittoed[i] or lines.any(line => line[i].holds is none) }
    return
  }

  expect rows.map(row => cell_of(row, "id")) == List.filled_by(lines.size, id => "{id}")
}

table Padding | text: Str {
  nothing     | ""
  space       | " "
  spaces      | "  "
  tab         | "\t"
  no_break    | "\u{a0}"
}

table Title | text: Str | column: Str? {
  blank     | ""        | none
  sail      | "sail"    | "sail"
  capitals  | "SAIL"    | "sail"
  note      | "Note"    | "note"
}

data Heading { title: Title?, padding: Padding, is_quoted: Bool }

fn Heading.column(self) -> Str? { (try @title).column }

fn Heading.text(self) -> Text {
  quote = if @is_quoted { "\"" } else { "" }
  "{quote}{@padding.text}{@title?.text else ""}{@padding.text}{quote}"
}

test "only a repeated name is refused, and every cell is kept, however the headings are spaced" (
  headings: List<Heading>,
) {
  cells = List.filled_by(headings.size, i => "cell {i}")
  text = "id{headings.map(heading => ",{heading.text()}").join("")}\n"
    + "7{cells.map(cell => ",{cell}").join("")}\n"
  named = headings.filter_map(heading => copy heading.column())
  if Set.of(named).size < named.size {
    expect read_rows(text, ["id"]) fails BadLine {
      line: 1,
      message: "two columns have the same name",
    }

    return
  }

  rows = read_rows(text, named)
  expect rows[0].cells_outside(column => column == "id").map(found => found.1) == cells
  for i, heading in headings {
    if heading.column() is some(column) { expect rows[0].required(column) == cells[i] }
  }
}
