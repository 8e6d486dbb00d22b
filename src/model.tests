// Compares the whole command with a slow model, which is written from the rules in README.md and
// calls none of the program's code. The model counts points in tenths.
import random
import server/scenarios { run_command, write_file }
import ./main as command

// There are few times and handicaps, so that boats often tie.
table Time | seconds: Int | text: Str {
  fast     | 3000         | "0:50:00"
  close    | 3001         | "0:50:01"
  slow     | 6001         | "1:40:01"
}

table Rating | hundredths: Int | text: Str {
  scratch    | 100             | "1"
  half       | 50              | "0.5"
}

type Sailed = timed(Time) | did_not_finish | absent
type Ruling = nothing | dsq | dne | dsq_for_seven | scp | rdg
data Day { sailed: Sailed, ruling: Ruling }

const fleet_size = 4
const sails: [Str; 4] = ["A", "B", "C", "D"]
type Ratings = [Rating; 4]
type Days = [Day; 4]

// The command refuses SCP for a boat with no time, which rulings.tests checks.
fn Day.effective_ruling(self) -> Ruling {
  if @ruling is :scp and @sailed is not :timed(_) { :nothing } else { @ruling }
}

// The model

fn corrected(day: Day, rating: Rating) -> Int? {
  :timed(time) = day.sailed else return none
  if day.ruling is :dsq | :dne | :dsq_for_seven { return none }
  exact = time.seconds * rating.hundredths
  exact / 100 + if exact % 100 >= 50 { 1 } else { 0 }
}

data Cell { tenths: Int, code: Str, is_dropped: Bool = false }

// DNF is given 4.5 on the command line, and the other penalties are worth 5.
fn race_cell(days: Days, ratings: Ratings, boat: Int) -> Cell {
  match days[boat].effective_ruling() {
    :rdg => return Cell { tenths: 0, code: " RDG" }
    :dsq => return Cell { tenths: 50, code: " DSQ" }
    :dsq_for_seven => return Cell { tenths: 70, code: " DSQ" }
    :dne => return Cell { tenths: 50, code: " DNE" }
    :nothing | :scp => {}
  }

  if days[boat].sailed is :absent { return Cell { tenths: 50, code: " DNC" } }
  own = corrected(days[boat], ratings[boat]) else return Cell { tenths: 45, code: " DNF" }

  var order = List<Int>(), shared = List<Int>()
  for other in 0..fleet_size {
    if corrected(days[other], ratings[other]) is some(time) { order.push(time) }
  }

  for i, time in order.sorted() {
    if time == own { shared.push(10 * (i + 1)) }
  }

  tenths = shared.sum() / shared.size
  if days[boat].ruling is :scp {
    Cell { tenths: tenths + 15, code: " SCP" }
  } else {
    Cell { tenths, code: "" }
  }
}

// Returns none if the boat has redress and no other race.
fn series_cells(races: [Days], ratings: Ratings, boat: Int, discards: Int) -> List<Cell>? {
  var cells = races.map(days => race_cell(days, ratings, boat))
  others = cells.filter(cell => cell.code != " RDG").map(cell => cell.tenths)
  if others.is_empty() { return none }
  hundredths = others.sum() * 10 / others.size
  for edit cell in cells {
    if cell.code == " RDG" { cell.tenths = (hundredths + 5) / 10 }
  }

  eligible = List.filled_by(cells.size, i => i).filter(i => cells[i].code != " DNE")
  worst_first = eligible.sorted_by(i => (-cells[i].tenths, i))
  for i in worst_first.first_items(discards) { cells[i].is_dropped = true }
  cells
}

fn counted(cells: [Cell]) -> List<Int> {
  cells.filter(cell => not cell.is_dropped).map(cell => cell.tenths).sorted()
}

// Returns a negative number if `a` is better, and 0 if nothing separates them.
fn compare(a: [Cell], b: [Cell]) -> Int {
  (ours, theirs) = (counted(a), counted(b))
  if ours.sum() != theirs.sum() { return ours.sum() - theirs.sum() }
  for i in 0..ours.size {
    if ours[i] != theirs[i] { return ours[i] - theirs[i] }
  }

  for i in reverse 0..a.size {
    if a[i].tenths != b[i].tenths { return a[i].tenths - b[i].tenths }
  }

  0
}

fn decimal(tenths: Int) -> Text {
  if tenths % 10 == 0 { "{tenths / 10}" } else { "{tenths / 10}.{tenths % 10}" }
}

// Returns the table's lines with single spaces, or none if the series can't be scored.
fn expected_lines(races: [Days], ratings: Ratings, discards: Int) -> List<Text>? {
  if discards >= races.size { return none }
  var fleet = List<List<Cell>>()
  for boat in 0..fleet_size { fleet.push(try series_cells(races, ratings, boat, discards)) }

  var lines = List<Text>()
  for boat, cells in fleet {
    rank = 1 + fleet.count(other => compare(other, cells) < 0)
    mark = if fleet.count(other => compare(other, cells) == 0) > 1 { "=" } else { "" }
    scores = cells.map(cell => {
      text = "{decimal(cell.tenths)}{cell.code}"
      if cell.is_dropped { "({text})" } else { text }
    })

    gross = decimal(cells.sum(cell => cell.tenths))
    lines.push(
      "{rank}{mark} {sails[boat]} {scores.join(" ")} {gross} {decimal(counted(cells).sum())}"
    )
  }

  lines.sorted()
}

// The files

fn write_shuffled(path: Str, heading: Str, take lines: List<Text>, edit rng: random.Rng) {
  rng.shuffle(edit lines)
  write_file(path, "{heading}\n{lines.join("\n")}")
}

fn write_series(races: [Days], ratings: Ratings, seed: u64) {
  var times = List<Text>(), rulings = List<Text>()
  for i, days in races {
    for boat, day in days {
      // The race numbers have gaps, and pass from one digit to two.
      key = "{3 * i + 5},{sails[boat]}"
      match day.sailed {
        :timed(time) => times.push("{key},{time.text}")
        :did_not_finish => times.push("{key},DNF")
        :absent => if boat == 0 { times.push("{key},DNC") }  // A race needs at least one line.
      }

      match day.effective_ruling() {
        :nothing => {}
        :dsq_for_seven => rulings.push("{key},DSQ,7")
        :scp => rulings.push("{key},SCP,1.5")
        :dsq | :dne | :rdg => rulings.push("{key},{day.ruling.name},")
      }
    }
  }

  var rng = random.new(seed)
  entries = List.filled_by(fleet_size, boat => "{sails[boat]},{ratings[boat].text}")
  write_shuffled("entries", "sail,handicap", entries, edit rng)
  write_shuffled("times", "race,sail,elapsed", times, edit rng)
  write_shuffled("rulings", "race,sail,ruling,points", rulings, edit rng)
}

fn check_series(races: [Days], ratings: Ratings, discards: Int, seed: u64) {
  arguments = "entries times rulings -p DNF=4.5 -d {discards} --explain"
  scenarios.run(command.main, autostart: false, () => {
    write_series(races, ratings, seed)
    result = run_command(arguments)
    if expected_lines(races, ratings, discards) is some(expected) {
      table_lines = result.stdout.lines()[3..3 + fleet_size]
      expect table_lines.map(line => line.words().list().join(" ")) == expected
    } else {
      expect result.exit_code == 1 and result.stdout == ""
    }

    write_series(races, ratings, seed +% 1)
    reordered = run_command(arguments)
    expect reordered.stdout == result.stdout and reordered.exit_code == result.exit_code
  })
}

type Discards = Int where 0 <= it <= 3

test "the standings match the model, in any order of lines" (
  races: List<Days>,
  ratings: Ratings,
  discards: Discards,
  seed: u64,
) with scenarios {
  check_series(races, ratings, discards, seed)
}

fn finish_in(time: Time) -> Day { Day { sailed: :timed(time), ruling: :nothing } }

// Rulings spread the totals out, so these series have none, and often need a tie break.
test "close series match the model, in any order of lines" (
  times: [[Time; 4]; 4],
  discards: Discards,
  seed: u64,
) with scenarios {
  races = times.map(race => [
    finish_in(race[0]),
    finish_in(race[1]),
    finish_in(race[2]),
    finish_in(race[3]),
  ])
  check_series(races, [:scratch; 4], discards, seed)
}
