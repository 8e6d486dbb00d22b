// Reads the rulings file, whose lines change what the times file says.
import ./entries { Fleet }
import ./points { Points, parse_penalty_points, penalty_format }
import ./series { Code, Race, Result, parse_code }
import ./sheet { Row, read_rows }
import ./times { race_number }

// A boat can have only one ruling in a race, or else their order would decide which one stands.
pub fn apply_rulings(text: Str, fleet: Fleet, edit races: List<Race>) {
  var lines = Map<(Int, Size), Int>()

  // The points column is required, so that a misspelled heading can't lose its values.
  for row in read_rows(text, ["race", "sail", "ruling", "points"]) {
    number = race_number(row)
    boat = fleet.find(row)
    edit race = races.first_where(each_race => each_race.number == number)
      else fail row.problem("race {number} isn't in the times")
    if lines.get((number, boat)) is some(earlier) {
      sail = fleet.boats[boat].sail
      fail row.problem("{sail} already has a ruling in race {number}, on line {earlier}")
    }

    lines[(number, boat)] = row.line
    race.results[boat] = ruled_result(row, race.results[boat])
  }
}

fn ruled_result(row: Row, sailed: Result) -> Result {
  ruling = row.required("ruling")
  points = read_points(row)
  if parse_code(ruling) is some(code) { return :penalized(code, points) }

  match ruling.upper_ascii() {
    "RDG" => {
      if points is not none { fail row.problem("RDG is an average, so it takes no points") }
      :redress(sailed.elapsed())
    }
    "SCP" => {
      added = points else fail row.problem("SCP needs the points to add")
      elapsed =
        sailed.elapsed() else fail row.problem("SCP adds to a place, but the boat has no time")
      :finished(elapsed, added)
    }
    else => {
      codes = Code.all.map(code => code.label()).join(", ")
      fail row.misfit("ruling", "one of {codes}, SCP or RDG")
    }
  }
}

fn read_points(row: Row) -> Points? {
  cell = try row.optional("points")
  points = parse_penalty_points(cell) else fail row.misfit("points", penalty_format)
  points
}
