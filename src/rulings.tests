import ./support/readers { read_entries, read_rows, read_times }
import ./sheet { BadLine }

// Returns race 1's results. Before the rulings, A finished in a minute and B didn't finish.
fn results_after(lines: Str) -> List<Result> {
  fleet = read_entries("sail,handicap\nA,1\nB,1\n")
  var races = read_times("race,sail,elapsed\n1,A,0:01:00\n1,B,DNF\n", fleet)
  apply_rulings(read_rows("race,sail,ruling,points\n{lines}", ruling_columns), fleet, edit races)
  races[0].results
}

test "a ruling replaces what the times say" {
  expect results_after("") == [:finished(60, none), :penalized(:dnf, none)]
  expect results_after("1,A,dne,\n1,B,DSQ,7.5\n") == [:penalized(:dne, none), :penalized(:dsq, 7.5)]
}

test "a boat keeps its time with redress or a scoring penalty" {
  expect results_after("1,A,RDG,\n1,B,rdg,\n") == [:redress(60, none), :redress(none, none)]
  expect results_after("1,A,SCP,2\n")[0] == :finished(60, 2)
}

test "redress can have points, from the least to the most that any ruling can" {
  expect results_after("1,A,RDG,0.1\n1,B,rdg,1000000\n")
    == [:redress(60, 0.1), :redress(none, 1_000_000)]
}

test "a second ruling is refused, whichever comes first" {
  expect results_after(each("1,A,DNE,\n1,a,RDG,\n", "1,A,RDG,\n1,a,DNE,\n")) fails BadLine {
    line: 3,
    message: "A already has a ruling in race 1, on line 2",
  }
}

test "a ruling that can't be applied is refused" {
  line = each(
    "2,A,DSQ,",
    "1,C,DSQ,",
    "1,A,,",
    "1,A,DQ,",
    "1,A,DSQ,0",
    "1,A,RDG,0",
    "1,A,RDG,-1",
    "1,A,RDG,2.25",
    "1,A,RDG,1000000.1",
    "1,A,RDG,2nd",
    "1,A,SCP,",
    "1,B,SCP,2",
  )
  expect results_after(line) fails BadLine { line: 2, .. }
}
