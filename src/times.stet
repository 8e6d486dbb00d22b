// Reads the times file, which has a line for each boat in each race.
import ./clock { parse_time }
import ./entries { Fleet }
import ./race { Elapsed }
import ./series { Race, Result, parse_code }
import ./sheet { BadLine, Row, read_rows }

// Returns the races in the order of their numbers. A boat with no line in a race did not come.
pub fn read_times(text: Str, fleet: Fleet) -> List<Race> {
  rows = read_rows(text, ["race", "sail"])
  if rows.is_empty() {
    fail BadLine { line: 1, message: "no times follow the heading" }
  }

  var results_by_race = Map<Int, List<Result>>(), lines = Map<(Int, Size), Int>()
  for row in rows {
    number = race_number(row)
    boat = fleet.find(row)
    if lines.get((number, boat)) is some(earlier) {
      sail = fleet.boats[boat].sail
      fail row.problem("{sail} already has a result in race {number}, on line {earlier}")
    }

    lines[(number, boat)] = row.line
    edit results = results_by_race.get_or_insert_by(number, () => {
      List.filled(fleet.boats.size, Result.penalized(:dnc, none))
    })

    results[boat] = read_result(row)
  }

  var races = results_by_race.map((number, results) => Race { number, results })
  races.sort_by(race => race.number)
  races
}

pub fn race_number(row: Row) -> Int {
  if row.required("race").to_int() is some(number) and number >= 1 { return number }
  fail row.misfit("race", "a whole number from 1 up")
}

// A line gives an elapsed time, or a start and a finish. If it gives both, they have to agree.
fn read_result(row: Row) -> Result {
  sailed = match (
    result_in(row, "elapsed", from_start: false),
    result_in(row, "finish", from_start: true),
  ) {
    (some(elapsed), some(finish)) if elapsed != finish =>
      fail row.problem("the elapsed time doesn't agree with the start and the finish")
    (some(result), _) | (none, some(result)) => result
    (none, none) => fail row.problem("there's neither an elapsed time nor a finish")
  }

  // A start that isn't needed is still read, or an OCS that was written there would be lost.
  if row.optional("start") is some(cell) and parse_time(cell) is none {
    repeats_code = sailed is :penalized(code, _) and parse_code(cell) == code
    if not repeats_code { fail row.misfit("start", "a time as H:MM:SS") }
  }

  sailed
}

// Returns none if the cell is blank.
fn result_in(row: Row, column: Str, from_start: Bool = false) -> Result? {
  cell = try row.optional(column)
  if parse_code(cell) is some(code) {
    if not code.is_from_race_officer { fail row.problem("{code.label()} belongs in the rulings") }
    return :penalized(code, none)
  }

  end = parse_time(cell) else fail row.misfit(column, "a time as H:MM:SS, or a code such as DNF")
  elapsed = if from_start {
    elapsed_since_start(row, end)
  } else {
    Elapsed.of(end) else fail row.problem("the elapsed time is zero")
  }

  :finished(elapsed, 0)
}

// A finish that's before its start may be a slip, so it isn't taken to be on the next day.
fn elapsed_since_start(row: Row, finish: Int) -> Elapsed {
  start = parse_time(row.required("start")) else fail row.misfit("start", "a time as H:MM:SS")
  Elapsed.of(finish - start) else fail row.problem(
    "the finish isn't after the start (for 1:10 the next day, write 25:10:00)"
  )
}
