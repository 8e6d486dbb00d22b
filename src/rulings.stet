// Reads the rulings file, whose lines change what the times file says.
import ./codes { parse_code, parse_ruling, ruling_list }
import ./entries { Fleet }
import ./points { Points, parse_points, points_format }
import ./series { Race, Result }
import ./sheet { Row }
import ./times { has_no_repeats, race_number, subject }

// The points column is required, so that a misspelled heading can't lose its values.
pub const ruling_columns: List<Text> = ["race", "sail", "ruling", "points"]

// Where a line's result is: the race's position and the boat's. It's none if there's no such
// result.
spec fn target(row: Row, fleet: Fleet, races: [Race]) -> (Int, Int)? {
  (number, boat) = try subject(row, fleet)
  at = try races.find_where(race => race.number == number)
  if 0 <= boat < races[at].results.size { (at, boat) } else { none }
}

// What the line makes of the result that it's about, or none if it can't be applied.
spec fn ruled(row: Row, fleet: Fleet, races: [Race]) -> Result? {
  (at, boat) = try target(row, fleet, races)
  if ruled_result(row, races[at].results[boat]) returns changed { changed } else { none }
}

// Each ruling stands in `after`, and every result that has no ruling is as it was.
pub spec fn are_applied(rows: [Row], fleet: Fleet, before: [Race], after: [Race]) -> Bool {
  after.size == before.size
    and (every at, race in after {
      race.number == before[at].number and race.results.size == before[at].results.size
    })
    and (every row in rows {
      target(row, fleet, before) is some((at, boat))
        and ruled(row, fleet, before) == after[at].results[boat]
    })
    and every at, race in after {
      every boat, current in race.results {
        current == before[at].results[boat]
          or any row in rows { target(row, fleet, before) == (at, boat) }
      }
    }
}

// A boat can have only one ruling in a race, or else their order would decide which one stands.
// `division` is the fleet's name, for a message.
pub fn apply_rulings(rows: [Row], fleet: Fleet, edit races: List<Race>, division: Str? = none) {
  // The lines are refused only if one can't be applied, or two are about the same boat and race.
  claim succeeds
    == (has_no_repeats(rows, fleet)
      and every row in rows { ruled(row, fleet, old races) is not none })
  claim if succeeds { are_applied(rows, fleet, old races, races) }

  var lines = Map<(Int, Size), Int>()
  for at, row in rows {
    invariant has_no_repeats(rows[..at], fleet)
    invariant every done in rows[..at] {
      subject(done, fleet) is some((number, boat)) and lines.has((number, boat))
    }

    invariant every key, _ in lines {
      any done in rows[..at] { subject(done, fleet) == (key.0, key.1) }
    }

    invariant are_applied(rows[..at], fleet, old races, races)

    number = race_number(row)
    boat = fleet.find(row)
    edit race = races.first_where(each_race => each_race.number == number)
      else fail row.problem(missing_race(number, division))
    if lines.get((number, boat)) is some(earlier) {
      sail = fleet.boats[boat].sail
      fail row.problem("{sail} already has a ruling in race {number}, on line {earlier}")
    }

    lines[(number, boat)] = row.line
    race.results[boat] = ruled_result(row, race.results[boat])
  }
}

fn missing_race(number: Int, division: Str?) -> Text {
  whose = if division is some(name) { " for {name}" } else { "" }
  "race {number} isn't in the times{whose}"
}

// A penalty replaces the boat's time, and RDG and SCP keep it. Points that are given are never
// ignored.
spec fn is_ruling(row: Row, sailed: Result, changed: Result) -> Bool {
  word = row.optional("ruling") else return false
  given = if row.optional("points") is some(cell) { parse_points(cell) } else { none }
  if given is none and row.optional("points") is not none { return false }
  match changed {
    :penalized(code, points) => parse_code(word) == code and points == given
    :redress(elapsed, points) =>
      word.upper_ascii() == "RDG" and points == given and elapsed == sailed.elapsed()
    :finished(elapsed, scp) => word.upper_ascii() == "SCP"
      and scp is not none
      and scp == given
      and sailed.elapsed() == elapsed
  }
}

fn ruled_result(row: Row, sailed: Result) -> Result {
  claim if succeeds { is_ruling(row, sailed, result) }

  word = row.required("ruling")
  points = read_points(row)
  ruling = parse_ruling(word) else fail row.misfit("ruling", "one of {ruling_list}")
  match ruling {
    :penalty(code) => :penalized(code, points)
    :rdg => :redress(sailed.elapsed(), points)
    :scp => {
      added = points else fail row.problem("SCP needs the points to add")
      elapsed =
        sailed.elapsed() else fail row.problem("SCP adds to a place, but the boat has no time")
      :finished(elapsed, added)
    }
  }
}

fn read_points(row: Row) -> Points? {
  cell = try row.optional("points")
  points = parse_points(cell) else fail row.misfit("points", points_format)
  points
}
