import ./clock { Elapsed }
import ./series { Result }

// The boats are A, B and C. C's handicap halves its time.
fn series_of(races: [[Result; 3]]) -> Series {
  Series {
    boats: [
      Boat { sail: "A", name: "", handicap: 1 },
      Boat { sail: "B", name: "", handicap: 1 },
      Boat { sail: "C", name: "", handicap: 0.5 },
    ],
    races: List.filled_by(races.size, i => Race { number: i + 1, results: copy races[i][..] }),
  }
}

fn timed(elapsed: Elapsed) -> Result { :finished(elapsed, none) }

fn totals(races: [[Result; 3]], scoring: Scoring = Scoring {}) -> Text {
  standings(series_of(races), scoring).map(row => "{row.boat.sail} {row.card.total}").join(", ")
}

test "corrected time decides the places" {
  expect totals([[timed(100), timed(110), timed(190)]]) == "C 1.0, A 2.0, B 3.0"
}

test "the boats behind a disqualified one move up" {
  expect totals([[:penalized(:dsq, none), timed(110), timed(300)]]) == "B 1.0, C 2.0, A 4.0"
}

test "a penalty's points come from its ruling, or else the scorer, or else the entries" {
  scoring = Scoring { penalties: Map.of_pairs([(Code.dnf, Points.units(60))]) }
  race: [Result; 3] = [:penalized(:dnf, 7.5), :penalized(:dnf, none), :penalized(:dns, none)]
  expect totals([race], scoring) == "C 4.0, B 6.0, A 7.5"
}

test "added points and redress change no other boat's score" {
  expect totals([[:finished(100, 2.5), timed(110), timed(300)]]) == "B 2.0, C 3.0, A 3.5"
  expect totals([
    [:redress(100, none), timed(110), timed(300)],
    [timed(200), timed(110), timed(300)],
  ]) == "B 3.0, C 5.0, A 6.0"
  expect totals([[:redress(100, 2.5), timed(110), timed(300)]]) == "B 2.0, A 2.5, C 3.0"
  expect totals([[:redress(none, 2.5), timed(110), timed(300)]]) == "B 1.0, C 2.0, A 2.5"
}

test "a DSQ can be discarded, and a DNE can't" {
  races: [[Result; 3]; 2] = [
    [:penalized(:dne, none), :penalized(:dsq, none), timed(300)],
    [timed(100), timed(110), timed(300)],
  ]
  expect totals(races, Scoring { discards: 1 }) == "C 1.0, B 2.0, A 4.0"
}

test "a series that can't be scored is refused" {
  expect totals([[timed(1), timed(2), timed(3)]], Scoring { discards: 1 }) fails :too_many_discards(
    1,
    1,
  )
  expect totals([[timed(1), :redress(none, none), timed(3)]]) fails :nothing_to_average("B")
}
