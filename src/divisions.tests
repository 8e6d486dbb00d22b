import ./support/readers { read_rows }

fn divisions_of(lines: Str) -> List<Division> {
  divisions_from(read_rows("sail,handicap,division\n{lines}", []))
}

// Returns each division's name and sail numbers, as in "Fast: A B".
fn members(lines: Str) -> List<Text> {
  divisions_of(lines).map(
    division => "{division.name else "-"}: {division.fleet.boats.map(boat => boat.sail).join(" ")}"
  )
}

test "entries that name no division make one, with no name" {
  expect members("A,1,\nB,1, \n") == ["-: A B"]
}

test "divisions are in order as text, ignoring case" {
  expect members("A,1,Slow\nB,1,class 2\nC,1,Fast\nD,1,Class 10\nE,1,Slow\n")
    == ["Class 10: D", "class 2: B", "Fast: C", "Slow: A E"]
}

test "a division has the spelling that's first as text, wherever it stands" {
  expect members(each("A,1,fast\nB,1,Fast\n", "A,1,Fast\nB,1,fast\n")) == ["Fast: A B"]
  expect members("A,1,élan\nB,1,Élan\nC,1,ÉLAN\n") == ["ÉLAN: A B C"]
}

test "once any boat names a division, a blank is refused" {
  expect members(each("A,1,Fast\nB,1,\n", "\nA,1,\nB,1,Fast\n")) fails BadLine {
    line: 3,
    message: "the division is blank",
  }
}

test "a boat can't be entered in two divisions" {
  expect members("A,1,Fast\na,1,Slow\n") fails BadLine {
    line: 3,
    message: "a is already entered, on line 2",
  }
}

// Returns the numbers of each division's lines.
fn line_numbers(entries: Str, lines: Str) -> List<List<Int>> {
  lines_by_division(read_rows("race,sail,division\n{lines}", []), divisions_of(entries))
    .map(own => own.map(row => row.line))
}

const three_divisions = "S,1,Slow\nJ,1,Juniors\nF,1,Fast\nG,1,Fast\n"

test "a line goes to its boat's division, whether or not it names it" {
  expect line_numbers(three_divisions, "1,F,\n1,s,SLOW\n2,g,fast\n") == [[2, 4], [], [3]]
}

test "a line is refused if it names another division, or no boat that's entered" {
  named = each("Slow", "Fats")
  expect line_numbers(three_divisions, "1,S,\n1,F,{named}\n") fails BadLine {
    line: 3,
    message: "the division \"{named}\" isn't F's, which is Fast",
  }

  expect line_numbers(three_divisions, "1,X,Fast\n") fails BadLine {
    line: 2,
    message: "X isn't in the entries",
  }

  expect line_numbers(three_divisions, "1,,Fast\n") fails BadLine { line: 2, .. }
}

test "if the entries name no division, the other files' column is ignored" {
  expect line_numbers("A,1,\nB,1,\n", "1,A,Fast\n1,B,Slow\n") == [[2, 3]]
}

test "a division may have no times, but the file has to have some" {
  var divisions = divisions_of(each(three_divisions, "F,1,\n"))
  expect add_races(lines_by_division([], divisions), edit divisions) fails BadLine { line: 1, .. }

  add_races(
    lines_by_division(read_rows("race,sail,elapsed\n4,F,DNC\n", []), divisions),
    edit divisions,
  )
  expect divisions[0].races.map(race => race.number) == [4]
  expect divisions[1..].all(division => division.races.is_empty())
}
