import ./support/readers { read_entries, read_times }
import ./sheet { BadLine }

fn races(text: Str) -> List<Race> { read_times(text, read_entries("sail,handicap\nA,1\nB,1\n")) }

// Reads A's line in race 1, from its start, finish and elapsed cells.
fn result_of(cells: Str) -> Result {
  races("race,sail,start,finish,elapsed\n1,A,{cells}\n")[0].results[0]
}

test "races are in the order of their numbers, and a boat with no line did not come" {
  expect races("race,sail,elapsed\n10,b,0:01:00\n9,A,dnf\n9,B,1:00:00\n") == [
    Race { number: 9, results: [:penalized(:dnf, none), :finished(3600, none)] },
    Race { number: 10, results: [:penalized(:dnc, none), :finished(60, none)] },
  ]
}

test "a time is elapsed, or runs from the start to the finish" {
  expect result_of("13:00:00,14:00:05,") == :finished(3605, none)
  expect result_of("13:00:00,14:00:05,1:00:05") == :finished(3605, none)
  expect result_of("23:00:00,25:00:00,") == :finished(7200, none)
  expect result_of(",RET,") == :penalized(:ret, none)
}

test "a line without one clear result is refused" {
  cells = each(
    "13:00:00,,",
    ",14:00:00,",
    "noon,14:00:00,",
    "13:00:00,13:00:00,",
    "23:00:00,1:00:00,",
    "13:00:00,14:00:00,0:59:00",
    "13:00:00,DNF,0:59:00",
    ",,0:00:00",
    ",,45:10",
    ",,DSQ",
    ",,RDG",
  )
  expect result_of(cells) fails BadLine { line: 2, .. }
}

test "a start is refused unless it's a time or the line's own code, even if it isn't needed" {
  expect result_of("13:00:00,,1:00:00") == :finished(3600, none)
  expect result_of("dns,DNS,") == :penalized(:dns, none)
  expect result_of(each("OCS,,1:00:00", "OCS,DNF,", "noon,,1:00:00", "noon,DNF,")) fails BadLine {
    line: 2,
    ..,
  }
}

test "a line has to name a race and an entered boat, once" {
  expect races("race,sail,elapsed\n{each("0", "one", "1.5", "")},A,DNF\n") fails BadLine {
    line: 2,
    ..,
  }

  expect races("race,sail,elapsed\n1,C,DNF\n") fails BadLine {
    line: 2,
    message: "C isn't in the entries",
  }

  expect races("race,sail,elapsed\n1,A,DNC\n01,a,1:00:00\n") fails BadLine {
    line: 3,
    message: "A already has a result in race 1, on line 2",
  }
}
