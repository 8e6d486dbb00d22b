test "columns are found by heading, in any order and any case" {
  rows = read_rows("\u{feff}Name, SAIL \r\n\"Wind, Rain\", 7 \r\n", ["sail"])
  expect rows[0].required("sail") == "7"
  expect rows[0].optional("name") == "Wind, Rain"
  expect rows[0].optional("helm") is none
}

test "blank rows are skipped, and still count as lines" {
  expect read_rows("a,b\n\n , \n1,2\n", []).map(row => row.line) == [4]
}

test "a file with the wrong shape is refused" {
  expect read_rows("", ["a"]) fails BadLine {
    line: 1,
    message: "the heading has no column named a",
  }

  expect read_rows("a,A\n", ["a"]) fails BadLine { line: 1, .. }
  expect read_rows("a,b\n1,2\n1,2,3\n", []) fails BadLine { line: 3, .. }
  expect read_rows("a,b\n,2\n", [])[0].required("a") fails BadLine {
    line: 2,
    message: "the a is blank",
  }
}
