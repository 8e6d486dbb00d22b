// Reads the times file, which has a line for each boat in each race.
import ./clock { Elapsed, parse_time }
import ./codes { parse_code }
import ./entries { Fleet }
import ./series { Race, Result }
import ./sheet { Row }

// The heading has to have `time_columns`. The rest are read if they're there.
pub const time_columns: List<Text> = ["race", "sail"]
pub const all_time_columns: List<Text> = time_columns + ["elapsed", "start", "finish"]

// The race's number and the boat's position that a line is about, or none if it doesn't name them.
pub spec fn subject(row: Row, fleet: Fleet) -> (Int, Int)? {
  if race_number(row) returns number and fleet.find(row) returns boat {
    (number, boat)
  } else {
    none
  }
}

pub spec fn has_no_repeats(rows: [Row], fleet: Fleet) -> Bool {
  rows.all_distinct(row => subject(row, fleet))
}

spec fn is_recorded(row: Row, fleet: Fleet, number: Int, results: [Result]) -> Bool {
  subject(row, fleet) is some((named, boat))
    and named == number
    and read_result(row) returns sailed
    and results.get(boat) == sailed
}

// Some line names the race, and a boat that no line names in it did not come.
spec fn has_nothing_else(rows: [Row], fleet: Fleet, number: Int, results: [Result]) -> Bool {
  results.size == fleet.boats.size
    and (any row in rows { subject(row, fleet) is some((named, _)) and named == number })
    and every boat, sailed in results {
      sailed == :penalized(:dnc, none) or any row in rows { subject(row, fleet) == (number, boat) }
    }
}

// Returns the races in the order of their numbers. A boat with no line in a race did not come.
pub fn races_from(rows: [Row], fleet: Fleet) -> List<Race> {
  // The lines are refused only if one can't be read, or two are about the same boat and race.
  claim succeeds
    == (has_no_repeats(rows, fleet) and every row in rows {
      subject(row, fleet) is not none and read_result(row) succeeds
    })

  // No line is lost, and no result is made up.
  claim if succeeds {
    every row in rows {
      any race in result { is_recorded(row, fleet, race.number, race.results) }
    }
  }

  claim if succeeds {
    every race in result { has_nothing_else(rows, fleet, race.number, race.results) }
  }

  claim if succeeds {
    every i in 1..result.size { result[i - 1].number < result[i].number }
  }

  var results_by_race = Map<Int, List<Result>>(), lines = Map<(Int, Size), Int>()
  for at, row in rows {
    invariant has_no_repeats(rows[..at], fleet)
    invariant every done in rows[..at] {
      subject(done, fleet) is some((number, boat))
        and lines.has((number, boat))
        and results_by_race.get(number) is some(results)
        and is_recorded(done, fleet, number, results)
    }

    invariant every key, _ in lines {
      any done in rows[..at] { subject(done, fleet) == (key.0, key.1) }
    }

    invariant every number, results in results_by_race {
      has_nothing_else(rows[..at], fleet, number, results)
    }

    number = race_number(row)
    boat = fleet.find(row)
    if lines.get((number, boat)) is some(earlier) {
      sail = fleet.boats[boat].sail
      fail row.problem("{sail} already has a result in race {number}, on line {earlier}")
    }

    lines[(number, boat)] = row.line
    edit results = results_by_race.get_or_insert_by(number, () => {
      List.filled(fleet.boats.size, Result.penalized(:dnc, none))
    })

    results[boat] = read_result(row)
  }

  var races = results_by_race.map((number, results) => Race { number, results })
  races.sort_by(race => race.number)

  // Without this step, it takes a long search to show that the numbers rise.
  prove races.all_distinct(race => race.number)
  races
}

pub fn race_number(row: Row) -> Int {
  if row.required("race").to_int() is some(number) and number >= 1 { return number }
  fail row.misfit("race", "a whole number from 1 up")
}

// A line gives an elapsed time, or a start and a finish. If it gives both, they have to agree.
fn read_result(row: Row) -> Result {
  // The result comes from the elapsed time or the finish, and agrees with both if both are given.
  claim if succeeds {
    row.optional("elapsed") is not none or row.optional("finish") is not none
  }

  claim if succeeds and row.optional("elapsed") is some(cell) { says(cell, 0, result) }
  claim if succeeds and row.optional("finish") is some(cell) { says(cell, start_of(row), result) }

  sailed = match (
    result_in(row, "elapsed", from_start: false),
    result_in(row, "finish", from_start: true),
  ) {
    (some(elapsed), some(finish)) if elapsed != finish =>
      fail row.problem("the elapsed time doesn't agree with the start and the finish")
    (some(result), _) | (none, some(result)) => result
    (none, none) => fail row.problem("there's neither an elapsed time nor a finish")
  }

  // A start that isn't needed is still read, or an OCS that was written there would be lost.
  if row.optional("start") is some(cell) and parse_time(cell) is none {
    repeats_code = sailed is :penalized(code, _) and parse_code(cell) == code
    if not repeats_code { fail row.misfit("start", "a time as H:MM:SS") }
  }

  sailed
}

spec fn start_of(row: Row) -> Int? { parse_time(try row.optional("start")) }

// The cell has the result's code, or else the time at which its elapsed time ends.
spec fn says(cell: Str, start: Int?, sailed: Result) -> Bool {
  match sailed {
    :finished(elapsed, scp) =>
      scp is none and start is some(from) and parse_time(cell) == from + elapsed
    :penalized(code, points) =>
      points is none and code.is_from_race_officer and parse_code(cell) == code
    :redress(_, _) => false
  }
}

// Returns none if the cell is blank.
fn result_in(row: Row, column: Str, from_start: Bool = false) -> Result? {
  cell = try row.optional(column)
  if parse_code(cell) is some(code) {
    if not code.is_from_race_officer { fail row.problem("{code.label()} belongs in the rulings") }
    return :penalized(code, none)
  }

  end = parse_time(cell) else fail row.misfit(column, "a time as H:MM:SS, or a code such as DNF")
  elapsed = if from_start {
    elapsed_since_start(row, end)
  } else {
    Elapsed.of(end) else fail row.problem("the elapsed time is zero")
  }

  :finished(elapsed, none)
}

// A finish that's before its start may be a slip, so it isn't taken to be on the next day.
fn elapsed_since_start(row: Row, finish: Int) -> Elapsed {
  start = parse_time(row.required("start")) else fail row.misfit("start", "a time as H:MM:SS")
  Elapsed.of(finish - start) else fail row.problem(
    "the finish isn't after the start (for 1:10 the next day, write 25:10:00)"
  )
}
