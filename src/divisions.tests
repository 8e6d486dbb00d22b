import server/scenarios { CommandResult }
import ./support/command { Files, divided_entries_file, refusal, rulings_file, times_file }
import ./support/readers { read_rows }

fn divisions_of(lines: Str) -> List<Division> {
  divisions_from(read_rows("sail,handicap,division\n{lines}", []))
}

// Returns each division's name and sail numbers, as in "Fast: A B".
fn members(lines: Str) -> List<Text> {
  divisions_of(lines).map(
    division => "{division.name else "-"}: {division.fleet.boats.map(boat => boat.sail).join(" ")}"
  )
}

test "entries that name no division make one, with no name" {
  expect members("A,1,\nB,1, \n") == ["-: A B"]
}

test "divisions are in order as text, ignoring case" {
  expect members("A,1,Slow\nB,1,class 2\nC,1,Fast\nD,1,Class 10\nE,1,Slow\n")
    == ["Class 10: D", "class 2: B", "Fast: C", "Slow: A E"]
}

test "a division has the spelling that's first as text, wherever it stands" {
  expect members(each("A,1,fast\nB,1,Fast\n", "A,1,Fast\nB,1,fast\n")) == ["Fast: A B"]
  expect members("A,1,élan\nB,1,Élan\nC,1,ÉLAN\n") == ["ÉLAN: A B C"]
}

test "once any boat names a division, a blank is refused" {
  expect members(each("A,1,Fast\nB,1,\n", "\nA,1,\nB,1,Fast\n")) fails BadLine {
    line: 3,
    message: "the division is blank",
  }
}

test "a boat can't be entered in two divisions" {
  expect members("A,1,Fast\na,1,Slow\n") fails BadLine {
    line: 3,
    message: "a is already entered, on line 2",
  }
}

// Returns the numbers of each division's lines.
fn line_numbers(entries: Str, lines: Str) -> List<List<Int>> {
  lines_by_division(read_rows("race,sail,division\n{lines}", []), divisions_of(entries))
    .map(own => own.map(row => row.line))
}

const three_divisions = "S,1,Slow\nJ,1,Juniors\nF,1,Fast\nG,1,Fast\n"

test "a line goes to its boat's division, whether or not it names it" {
  expect line_numbers(three_divisions, "1,F,\n1,s,SLOW\n2,g,fast\n") == [[2, 4], [], [3]]
}

test "a line is refused if it names another division, or no boat that's entered" {
  named = each("Slow", "Fats")
  expect line_numbers(three_divisions, "1,S,\n1,F,{named}\n") fails BadLine {
    line: 3,
    message: "the division \"{named}\" isn't F's, which is Fast",
  }

  expect line_numbers(three_divisions, "1,X,Fast\n") fails BadLine {
    line: 2,
    message: "X isn't in the entries",
  }

  expect line_numbers(three_divisions, "1,,Fast\n") fails BadLine { line: 2, .. }
}

test "if the entries name no division, the other files' column is ignored" {
  expect line_numbers("A,1,\nB,1,\n", "1,A,Fast\n1,B,Slow\n") == [[2, 3]]
}

test "a division may have no times, but the file has to have some" {
  var divisions = divisions_of(each(three_divisions, "F,1,\n"))
  expect add_races(lines_by_division([], divisions), edit divisions) fails BadLine { line: 1, .. }

  add_races(
    lines_by_division(read_rows("race,sail,elapsed\n4,F,DNC\n", []), divisions),
    edit divisions,
  )
  expect divisions[0].races.map(race => race.number) == [4]
  expect divisions[1..].all(division => division.races.is_empty())
}

// The whole command

// The cruisers have no race 2.
const club_entries =
  divided_entries_file("C1,1,Cruisers\nC2,1,Cruisers\nF1,1,Fast\nF2,1,Fast\nF3,1,Fast\n")

const club_times = times_file(
  "1,C1,1:30:00\n1,C2,1:31:00\n1,F1,0:40:00\n1,F2,0:41:00\n1,F3,0:42:00\n"
    + "2,F1,0:42:00\n2,F2,0:40:00\n2,F3,0:41:00\n"
    + "3,C1,DNF\n3,C2,1:35:00\n3,F1,0:41:00\n3,F2,0:42:00\n3,F3,0:40:00\n"
)

test "each division has its own places, default penalty and column widths" with scenarios {
  entries =
    "sail,handicap,division\nF1,1,fast\nC1,0.9,cruisers\nF2,1.1,Fast\nC2,1,cruisers\nF3,1,fast\n"
  times = """
    race,sail,elapsed,division
    1,F1,0:50:00,FAST
    1,C1,1:40:00,Cruisers
    1,F2,0:45:00,
    1,C2,1:31:00,
    1,F3,DNF,fast
    2,F1,0:40:00,
    2,F2,0:40:00,
    2,F3,0:41:00,
    2,C1,1:20:00,
    """
  stdout = """
    cruisers: 2 boats, 2 races, 0 discards

    Rank  Sail  Name  R1  R2     Gross  Total
    1     C1          1   1          2      2
    2     C2          2   3 DNC      5      5

    Fast: 3 boats, 2 races, 0 discards

    Rank  Sail  Name  R1     R2  Gross  Total
    1     F1          2      1       3      3
    2     F2          1      3       4      4
    3     F3          4 DNF  2       6      6

    """
  expect Files(entries, times).score() == CommandResult { stdout }
}

test "each division has its own races and working, and one with no races has one line"
    with scenarios {
  entries = divided_entries_file("S1,0.9,Slow\nJ1,0.6,Juniors\nF1,1.1,Fast\n")
  times = times_file("1,F1,0:50:00\n2,F1,RET\n2,S1,1:00:00\n4,S1,1:10:00\n")
  stdout = """
    Fast: 1 boat, 2 races, 1 discard (in parentheses)

    Rank  Sail  Name  R1  R2       Gross  Total
    1     F1          1   (2 RET)      3      1

    F1, rank 1
      R1  1  counts     0:50:00 x 1.1 = 0:55:00, place 1
      R2  2  discarded  RET, retired
      Total: 1 = 1

    Juniors: 1 boat, no races yet

    Slow: 1 boat, 2 races, 1 discard (in parentheses)

    Rank  Sail  Name  R2   R4  Gross  Total
    1     S1          (1)  1       2      1

    S1, rank 1
      R2  1  discarded  1:00:00 x 0.9 = 0:54:00, place 1
      R4  1  counts     1:10:00 x 0.9 = 1:03:00, place 1
      Total: 1 = 1

    """
  expect Files(entries, times).score("-d 1 -e") == CommandResult { stdout }
}

test "a times file with no lines is refused, even with divisions" with scenarios {
  entries = divided_entries_file("C1,1,Cruisers\nC2,1,Cruisers\nF1,1,Fast\nF2,1,Fast\n")
  times = times_file("")
  result = Files(entries, times).score()
  expect result.exit_code == 1 and result.stdout == ""
  expect result.stderr.starts_with("regatta: times: ")
}

test "a boat with no division is refused, if another has one" with scenarios {
  entries = divided_entries_file("C1,1,Cruisers\nC2,1,\nF1,1,Fast\n")
  times = times_file("1,C1,1:30:00\n1,F1,0:40:00\n")
  expect Files(entries, times).score() == refusal(1, "entries: line 3: the division is blank")
}

test "a ruling for a race that only another division had is refused" with scenarios {
  expect Files(club_entries, club_times, rulings_file("2,F1,DSQ,\n2,C1,RDG,\n")).score()
    == refusal(1, "rulings: line 3: race 2 isn't in the times for Cruisers")
}

test "a ruling for a division that hasn't raced is refused" with scenarios {
  expect Files("{club_entries}J1,1,Juniors\n", club_times, rulings_file("1,J1,DNC,\n")).score()
    == refusal(1, "rulings: line 2: race 1 isn't in the times for Juniors")
}

test "a time or a ruling that names another division is refused" with scenarios {
  times = "race,sail,elapsed,division\n1,F1,0:40:00,fast\n"
  rulings = "race,sail,ruling,points,division\n1,F1,DSQ,,\n"
  problem = "line 3: the division \"Cruisers\" isn't F2's, which is Fast"
  expect if each(true, false) {
    Files(club_entries, "{times}1,F2,DNF,Cruisers\n", rulings).score()
      == refusal(1, "times: {problem}")
  } else {
    Files(club_entries, times, "{rulings}1,F2,DSQ,,Cruisers\n").score()
      == refusal(1, "rulings: {problem}")
  }
}

test "discards that leave one division no race name it, and none is printed" with scenarios {
  expect Files(club_entries.replace("Cruisers", "Yachts"), club_times).score("-d 2")
    == refusal(1, "Yachts: --discards 2 would leave no race to count, in a series of 2")
}

test "another division's races give no average for redress" with scenarios {
  expect Files(club_entries, club_times, rulings_file("1,C1,RDG,\n3,C1,RDG,\n")).score()
    == refusal(1, "Cruisers: C1 has redress in every race, so there's no other race to average")
}

test "a penalty is only lenient beside the finishers of its own division" with scenarios {
  // Three fast boats finished race 3, but only one cruiser.
  (points, stderr) = each(
    ("1", ""),
    ("0.9", "regatta: warning: Cruisers: in race 3, DNF scores better than a boat that finished\n"),
  )
  result = Files(club_entries, club_times).score("-p DNF={points}")
  expect result.exit_code == 0 and result.stderr == stderr
}

test "a division's name isn't taken for a ruling, and hides no note's warning" with scenarios {
  entries = "sail,handicap,division\nA,1,OCS\nB,1,NSC juniors\n"
  times = "race,sail,elapsed,division,note\n1,A,1:00:00,OCS,OCS\n1,B,1:00:00,NSC juniors,DSQ\n"
  expect Files(entries, times).score().stderr == """
    regatta: warning: times: line 2: OCS is in a column that's ignored, and isn't applied
    regatta: warning: times: line 3: DSQ is in a column that's ignored, and isn't applied

    """
}

test "if no boat names a division, the column is ignored in every file" with scenarios {
  entries = "sail,handicap,division\nA,1,\nB,1,\n"
  times = "race,sail,elapsed,division\n1,A,1:00:00,Fast\n1,B,1:01:00,OCS\n"
  result = Files(entries, times).score()
  expect result.exit_code == 0 and result.stdout.starts_with("2 boats, 1 race, 0 discards\n")
  expect result.stderr
    == "regatta: warning: times: line 3: OCS is in a column that's ignored, and isn't applied\n"
}

test "a division's name can't send codes to the terminal" with scenarios {
  entries = divided_entries_file("A,1,X\u{1b}[2J\nB,1,X\u{1b}[2J\n")
  times = times_file("1,A,1:00:00\n")
  result = Files(entries, times).score("-p DNC=0.5")
  expect result.stdout.starts_with("X\u{fffd}[2J: 2 boats, ")
  expect result.stderr.starts_with("regatta: warning: X\u{fffd}[2J: in race 1, ")
}

test "a division has its own discards, redress and ties" with scenarios {
  stdout = """
    Cruisers: 2 boats, 2 races, 0 discards

    Rank  Sail  Name  R1  R3     Gross  Total
    1     C1          1   1 RDG      2      2
    2     C2          2   1          3      3

    C1's redress is the average of 1 other race, before discards: 1 / 1 gives 1.

    Fast: 3 boats, 3 races, 1 discard (in parentheses)

    Rank  Sail  Name  R1   R2   R3   Gross  Total
    1     F3          (3)  2    1        6      3
    2     F1          1    (3)  2        6      3
    3     F2          2    1    (3)      6      3

    F3 beats F1, also on 3, by all scores from the last race backward: 1, 2, 3 against 2, 3, 1.
    F1 beats F2, also on 3, by all scores from the last race backward: 2, 3, 1 against 3, 1, 2.

    """
  options = each("-d cruisers=0 -d 1", "-d 1 --discards=CRUISERS=0", "-d Fast=1")
  expect Files(club_entries, club_times, rulings_file("3,C1,RDG,\n")).score(options)
    == CommandResult { stdout }
}

test "redress with points has its footnote in its own division" with scenarios {
  entries = divided_entries_file("C1,1,Cruisers\nC2,1,Cruisers\nF1,1,Fast\nF2,1,Fast\n")
  times = times_file("1,C1,1:30:00\n1,C2,DNS\n1,F1,0:40:00\n1,F2,0:41:00\n")
  stdout = """
    Cruisers: 2 boats, 1 race, 0 discards

    Rank  Sail  Name  R1       Gross  Total
    1     C1          1            1      1
    2     C2          1.5 RDG    1.5    1.5

    C2's redress in race 1 was set at 1.5 by its ruling.

    Fast: 2 boats, 1 race, 0 discards

    Rank  Sail  Name  R1  Gross  Total
    1     F1          1       1      1
    2     F2          2       2      2

    """
  expect Files(entries, times, rulings_file("1,C2,RDG,1.5\n")).score() == CommandResult { stdout }
}

test "a division has its own penalty values, even with = in its name" with scenarios {
  entries = divided_entries_file(
    "A,1,PY<=1100\nB,1,PY<=1100\nC,1,PY<=1100\nD,1,PY<=1100\n"
      + "W,1,PY>1100\nX,1,PY>1100\nY,1,PY>1100\nZ,1,PY>1100\n"
  )
  times = times_file(
    "1,A,0:40:00\n1,B,0:41:00\n1,C,0:42:00\n1,D,DNF\n"
      + "1,W,0:50:00\n1,X,0:51:00\n1,Y,0:52:00\n1,Z,DNF\n"
  )
  options = "-p 'py<=1100:DSQ=12' -p DSQ=8 -p DNF=7 -p 'PY>1100:DNF=1.5'"
  stdout = """
    PY<=1100: 4 boats, 1 race, 0 discards

    Rank  Sail  Name  R1      Gross  Total
    1     B           1           1      1
    2     C           2           2      2
    3     D           7 DNF       7      7
    4     A           12 DNE     12     12

    PY>1100: 4 boats, 1 race, 0 discards

    Rank  Sail  Name  R1       Gross  Total
    1     X           1            1      1
    2     Z           1.5 DNF    1.5    1.5
    3     Y           2            2      2
    4     W           8 DNE        8      8

    """
  stderr = "regatta: warning: PY>1100: in race 1, DNF scores better than a boat that finished\n"
  expect Files(entries, times, rulings_file("1,A,DNE,\n1,W,DNE,\n")).score(options)
    == CommandResult { stdout, stderr }
}

test "an option can name a division that hasn't raced, or that starts with a dash" with scenarios {
  result = Files("{club_entries}J1,1,-J\n", club_times).score("-d -j=9 -p -j:DNF=3")
  expect result.exit_code == 0
    and result.stdout.starts_with("-J: 1 boat, no races yet\n\nCruisers: ")
}

test "an option for a division that no boat is in exits with 2" with scenarios {
  entries = each(club_entries, club_entries.replace("Cruisers", "").replace("Fast", ""))
  name = each("Cruiser", "")
  expect Files(entries, club_times).score(each("-d {name}=1", "-p {name}:DNF=3"))
    == refusal(2, "an option names the division \"{name}\", but no boat is in it")
}

test "the same setting twice for a division exits with 2" with scenarios {
  expect Files(club_entries, club_times).score("-d Fast=1 -d fast=1")
    == refusal(2, "--discards was given twice for fast")
}
