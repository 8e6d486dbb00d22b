import ./support/readers { read_entries, read_times }
import ./series { Result, Scoring, Series }
import ./standings { standings }

// The boats are B and A, in that order, and have the same handicap.
fn two_boat_notes(times: Str) -> Text {
  fleet = read_entries("sail,handicap\nB,1\nA,1\n")
  races = read_times("race,sail,elapsed\n{times}", fleet)
  footnotes(standings(Series { boats: fleet.boats, races }, Scoring {}), races)
}

test "a series with no tie and no redress has no footnotes" {
  expect two_boat_notes("1,A,1:00:00\n") == ""
}

test "a tie that the last race settles says so" {
  expect two_boat_notes("1,A,1:00:00\n2,B,1:00:00\n")
    == "\nB beats A, also on 4, by all scores from the last race backward: 1, 3 against 3, 1.\n"
}

test "a tie that nothing settles says so" {
  expect two_boat_notes("1,B,1:00:00\n1,A,1:00:00\n")
    == "\nA and B share rank 1, since neither tie break separates them.\n"
}

// Returns the footnotes for boats C, B and A, of which each retires from each race for these
// points.
fn three_boat_notes(points: [[Int; 3]; 3]) -> List<Text> {
  boats = ["C", "B", "A"].map(sail => Boat { sail, name: "", handicap: 1 })
  races = List.filled_by(3, race => Race {
    number: race + 1,
    results: points.map(own => Result.penalized(:ret, Points.units(10 * own[race]))),
  })

  rows = standings(Series { boats, races }, Scoring {})
  footnotes(rows, races).trim().lines().map(line => copy line)
}

test "in a tie of three, each boat is set against the one below it" {
  expect three_boat_notes([[3, 2, 1], [1, 2, 3], [2, 2, 2]]) == [
    "C beats B, also on 6, by all scores from the last race backward: 1, 2, 3 against 3, 2, 1.",
    "B beats A, also on 6, by counted scores from best to worst: 1, 2, 3 against 2, 2, 2.",
  ]
  expect three_boat_notes([[2, 2, 2], [1, 1, 4], [2, 2, 2]]) == [
    "B beats A, also on 6, by counted scores from best to worst: 1, 1, 4 against 2, 2, 2.",
    "A and C share rank 2, since neither tie break separates them.",
  ]
  expect three_boat_notes([[2, 2, 2], [2, 2, 2], [2, 2, 2]]) == [
    "A and B share rank 1, since neither tie break separates them.",
    "B and C share rank 1, since neither tie break separates them.",
  ]
}

test "a sail number or a name can't send codes to the terminal" {
  fleet = read_entries("sail,name,handicap\nA\u{1b}[2J,\"Two\nlines\",1\nB,,1\n")
  races = read_times("race,sail,elapsed\n1,B,DNF\n", fleet)
  rows = standings(Series { boats: fleet.boats, races }, Scoring {})
  expect footnotes(rows, races).starts_with("\nA\u{fffd}[2J and B share rank 1")
  expect working(rows[0], races).starts_with("A\u{fffd}[2J Two\u{fffd}lines, rank 1=\n")
}
