// A slow model of the whole command, which is written from the rules in README.md and calls none of
// the program's code. It counts points in tenths.
import ./drawn { Day, Days, Rating, Ratings, sails }

// What the command line gives a penalty. A low value beats some finishers.
pub table Value | tenths: Int? {
  not_given     | none
  low           | 25
  high          | 100
}

pub data Values { dsq: Value = :not_given, dne: Value = :not_given }

// The scores

fn corrected(day: Day, rating: Rating) -> Int? {
  :timed(time) = day.sailed else return none
  if day.ruling is :dsq | :dne | :dsq_for_seven | :dne_for_eight { return none }
  exact = time.seconds * rating.hundredths
  exact / 100 + if exact % 100 >= 50 { 1 } else { 0 }
}

// `reason` is what --explain gives for the score. `place` is what the boat's time is worth.
pub data Cell {
  tenths: Int,
  code: Str,
  reason: Text,
  place: Int? = none,
  is_average: Bool = false,
  is_dropped: Bool = false,
}

fn penalty(tenths: Int, code: Str, meaning: Str) -> Cell {
  Cell { tenths, code, reason: "{code.trim()}, {meaning}" }
}

fn clock(seconds: Int) -> Text {
  "{seconds / 3600}:{(seconds % 3600 / 60).zero_pad(2)}:{(seconds % 60).zero_pad(2)}"
}

// Returns the places that the boat covers, if any. `boats` are those in the series, here and below.
fn shared_places(days: Days, boats: [Int], ratings: Ratings, boat: Int) -> List<Int> {
  order = boats.filter_map(other => corrected(days[other], ratings[other])).sorted()
  var shared = List<Int>()
  for i, time in order {
    if corrected(days[boat], ratings[boat]) == time { shared.push(i + 1) }
  }

  shared
}

// DNF is given 4.5 on the command line.
pub fn race_cell(days: Days, boats: [Int], ratings: Ratings, values: Values, boat: Int) -> Cell {
  usual = 10 * (boats.size + 1)
  dne_tenths = values.dne.tenths else values.dsq.tenths else usual
  shared = shared_places(days, boats, ratings, boat)
  place: Int? = if shared.is_empty() { none } else { 10 * shared.sum() / shared.size }
  match days[boat].effective_ruling() {
    :rdg => {
      average = penalty(0, " RDG", "the average of the races without redress")
      return Cell { ..average, place, is_average: true }
    }
    :rdg_for_two => return Cell { ..penalty(20, " RDG", "set by its ruling"), place }
    :rdg_for_nine => return Cell { ..penalty(90, " RDG", "set by its ruling"), place }
    :dsq => return penalty(values.dsq.tenths else usual, " DSQ", "disqualified")
    :dsq_for_seven => return penalty(70, " DSQ", "disqualified")
    :dne => return penalty(dne_tenths, " DNE", "disqualified, and not excludable")
    :dne_for_eight => return penalty(80, " DNE", "disqualified, and not excludable")
    :nothing | :scp => {}
  }

  if days[boat].sailed is :absent { return penalty(usual, " DNC", "did not come") }
  :timed(elapsed) = days[boat].sailed else return penalty(45, " DNF", "did not finish")
  own = corrected(days[boat], ratings[boat]) else panic("a boat with a time has a corrected one")
  tenths = place else panic("a boat with a time has a place")
  reason = "{elapsed.text} x {ratings[boat].text} = {clock(own)}, "
    + if shared.size == 1 {
      "place {shared[0]}"
    } else {
      "shares places {shared[0]} to {shared[shared.size - 1]}"
    }

  if days[boat].ruling is :scp {
    Cell { tenths: tenths + 15, code: " SCP", reason: "{reason}, plus 1.5 for SCP", place }
  } else {
    Cell { tenths, code: "", reason, place }
  }
}

// Returns none if the boat needs an average, and has no race without redress.
fn series_cells(
  races: [Days],
  boats: [Int],
  ratings: Ratings,
  values: Values,
  boat: Int,
  discards: Int,
) -> List<Cell>? {
  var cells = races.map(days => race_cell(days, boats, ratings, values, boat))
  others = cells.filter(cell => cell.code != " RDG").map(cell => cell.tenths)
  for edit cell in cells {
    if not cell.is_average { continue }
    if others.is_empty() { return none }
    hundredths = others.sum() * 10 / others.size
    cell.tenths = (hundredths + 5) / 10
  }

  eligible = List.filled_by(cells.size, i => i).filter(i => cells[i].code != " DNE")
  worst_first = eligible.sorted_by(i => (-cells[i].tenths, i))
  for i in worst_first.first_items(discards) { cells[i].is_dropped = true }
  cells
}

fn counted(cells: [Cell]) -> List<Int> {
  cells.filter(cell => not cell.is_dropped).map(cell => cell.tenths).sorted()
}

// Returns a negative number if `a` is better, and 0 if nothing separates them.
fn compare(a: [Cell], b: [Cell]) -> Int {
  (ours, theirs) = (counted(a), counted(b))
  if ours.sum() != theirs.sum() { return ours.sum() - theirs.sum() }
  for i in 0..ours.size {
    if ours[i] != theirs[i] { return ours[i] - theirs[i] }
  }

  for i in reverse 0..a.size {
    if a[i].tenths != b[i].tenths { return a[i].tenths - b[i].tenths }
  }

  0
}

pub fn decimal(tenths: Int) -> Text {
  if tenths % 10 == 0 { "{tenths / 10}" } else { "{tenths / 10}.{tenths % 10}" }
}

pub data Line { rank: Int, mark: Str, sail: Str, cells: List<Cell> }

// Returns the table's lines from the top, or none if the series can't be scored.
pub fn ranked_lines(
  races: [Days],
  boats: [Int],
  ratings: Ratings,
  values: Values,
  discards: Int,
) -> List<Line>? {
  if discards >= races.size { return none }
  var fleet = List<List<Cell>>()
  for boat in boats {
    fleet.push(try series_cells(races, boats, ratings, values, boat, discards))
  }

  var lines = List<Line>()
  for i, cells in fleet {
    rank = 1 + fleet.count(other => compare(other, cells) < 0)
    mark = if fleet.count(other => compare(other, cells) == 0) > 1 { "=" } else { "" }
    lines.push(Line { rank, mark, sail: sails[boats[i]], cells })
  }

  lines.sorted_by(line => line.rank)
}

// The printed text

fn table_line(line: Line) -> Text {
  scores = line.cells.map(cell => {
    text = "{decimal(cell.tenths)}{cell.code}"
    if cell.is_dropped { "({text})" } else { text }
  })

  gross = decimal(line.cells.sum(cell => cell.tenths))
  "{line.rank}{line.mark} {line.sail} {scores.join(" ")} {gross} {decimal(counted(line.cells).sum())}"
}

// Returns the footnote for the score at position `at`, if it has one.
fn redress_note(line: Line, at: Int, numbers: [Int]) -> Text? {
  given = line.cells[at]
  if given.code != " RDG" { return none }
  if not given.is_average {
    return "{line.sail}'s redress in race {numbers[at]} was set at {decimal(given.tenths)} "
      + "by its ruling."
  }

  if line.cells[..at].any(cell => cell.is_average) { return none }
  others = line.cells.filter(cell => cell.code != " RDG").map(cell => cell.tenths)
  "{line.sail}'s redress is the average of {others.size} other race{plural(others.size)}, "
    + "before discards: {decimal(others.sum())} / {others.size} gives {decimal(given.tenths)}."
}

fn tie_note(upper: Line, lower: Line) -> Text? {
  (ours, theirs) = (counted(upper.cells), counted(lower.cells))
  if ours.sum() != theirs.sum() { return none }
  if upper.rank == lower.rank {
    return "{upper.sail} and {lower.sail} share rank {upper.rank}, since neither tie break separates them."
  }

  opening = "{upper.sail} beats {lower.sail}, also on {decimal(ours.sum())}, by"
  if ours != theirs {
    return "{opening} counted scores from best to worst: {listed(ours)} against {listed(theirs)}."
  }

  "{opening} all scores from the last race backward: "
    + "{listed(backward(upper.cells))} against {listed(backward(lower.cells))}."
}

fn backward(cells: [Cell]) -> List<Int> { cells.map(cell => cell.tenths).reversed() }
fn listed(scores: [Int]) -> Text { scores.map(tenths => decimal(tenths)).join(", ") }

pub fn plural(count: Int) -> Str {
  if count == 1 { "" } else { "s" }
}

fn working(line: Line, numbers: [Int]) -> List<Text> {
  var text: List<Text> = ["", "{line.sail}, rank {line.rank}{line.mark}"]
  for i, cell in line.cells {
    treatment = if cell.code == " DNE" {
      "must count"
    } else if cell.is_dropped {
      "discarded"
    } else {
      "counts"
    }

    text.push("R{numbers[i]} {decimal(cell.tenths)} {treatment} {cell.reason}")
  }

  terms = line.cells.filter(cell => not cell.is_dropped).map(cell => decimal(cell.tenths))
  text.push("Total: {terms.join(" + ")} = {decimal(counted(line.cells).sum())}")
  text
}

// Returns all that the command prints with --explain, with single spaces.
pub fn expected_output(lines: [Line], numbers: [Int], discards: Int) -> List<Text> {
  (boats, races) = (lines.size, numbers.size)
  legend = if discards == 0 { "" } else { " (in parentheses)" }
  var output: List<Text> = [
    "{boats} boat{plural(boats)}, {races} race{plural(races)}, "
      + "{discards} discard{plural(discards)}{legend}",
    "",
    "Rank Sail Name {numbers.map(number => "R{number}").join(" ")} Gross Total",
  ]
  output.append(lines.map(line => table_line(line)))

  var notes = List<Text>()
  for line in lines {
    for at in 0..races {
      if redress_note(line, at, numbers) is some(note) { notes.push(note) }
    }
  }

  for i in 1..lines.size {
    if tie_note(lines[i - 1], lines[i]) is some(note) { notes.push(note) }
  }

  if not notes.is_empty() { output.push("") }
  output + notes + lines.flat_map(line => working(line, numbers))
}

fn is_lenient(code: Str, race: [Cell]) -> Bool {
  places = race.filter_map(cell => cell.place)
  race.any(cell => cell.code.trim() == code and places.any(place => cell.tenths < place))
}

pub fn expected_warnings(lines: [Line], numbers: [Int], label: Str = "") -> Text {
  by_race = List.filled_by(numbers.size, i => lines.map(line => line.cells[i]))
  var warnings = ""
  for code in ["DNC", "DNF", "DSQ", "DNE"] {
    first = by_race.find_where(race => is_lenient(code, race)) else continue
    warnings.add("regatta: warning: {label}in race {numbers[first]}, ")
    warnings.add("{code} scores better than a boat that finished\n")
  }

  warnings
}
