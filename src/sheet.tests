test "columns are found by heading, in any order and any case" {
  rows = read_rows("\u{feff}Name, SAIL \r\n\"Wind, Rain\", 7 \r\n", ["sail"])
  expect rows[0].required("sail") == "7"
  expect rows[0].optional("name") == "Wind, Rain"
  expect rows[0].optional("helm") is none
}

test "blank rows are skipped, and still count as lines" {
  expect read_rows("a,b\n\n , \n1,2\n", []).map(row => row.line) == [4]
}

test "a file with the wrong shape is refused" {
  expect read_rows("", ["a"]) fails BadLine {
    line: 1,
    message: "the heading has no column named a",
  }

  expect read_rows("a,A\n", ["a"]) fails BadLine { line: 1, .. }
  expect read_rows("a,b\n1,2\n1,2,3\n", []) fails BadLine { line: 3, .. }
  expect read_rows("a,b\n,2\n", [])[0].required("a") fails BadLine {
    line: 2,
    message: "the a is blank",
  }
}

fn refusal(text: Str) -> Text? {
  _ = read_rows(text, ["a", "b"]) catch e { return "line {e.line}: {e.message}" }
  none
}

test "stray quotes can't hide the lines between them" {
  (text, line) = each(
    ("a,b,note\n1,2,wet\n3,4,\"\n5,6,\"\n", 3),
    ("a,b,note\r\n1,2,\"wet\r\n3,4,\r\n5,6,windy\"\r\n", 2),
    ("a,note,b\n1,\",2\n3,\",4\n", 2),
    ("note,a,b\n\",1,2\n\",3,4\n", 2),
    ("a,b,\"note\n1,2,wet\"\n", 1),
  )
  expect refusal(text) == "line {line}: a quote here runs on into the next line, and would hide it"
}

test "a note can have several lines, and commas" {
  note = "Rule 10, port tack,\nlost her mast, and retired"
  expect read_rows("a,b,note\n1,2,\"{note}\"\n", [])[0].required("note") == note
}
