// Compares the whole command with a slow model, which is written from the rules in README.md and
// calls none of the program's code. The model counts points in tenths.
import random
import server/scenarios { CommandResult }
import ./support/command { File, Files, ignored_warning }

// There are few times and handicaps, so that boats often tie.
table Time | seconds: Int | text: Str {
  fast     | 3000         | "0:50:00"
  close    | 3001         | "0:50:01"
  slow     | 6001         | "1:40:01"
}

table Rating | hundredths: Int | text: Str {
  scratch    | 100             | "1"
  half       | 50              | "0.5"
}

type Sailed = timed(Time) | did_not_finish | absent

type Ruling =
  | nothing
  | dsq
  | dne
  | dsq_for_seven
  | dne_for_eight
  | scp
  | rdg
  | rdg_for_two
  | rdg_for_nine

data Day { sailed: Sailed, ruling: Ruling }

// What the command line gives a penalty. A low value beats some finishers.
table Value | tenths: Int? {
  not_given | none
  low       | 25
  high      | 100
}

data Values { dsq: Value = :not_given, dne: Value = :not_given }

const fleet_size = 4
const sails: [Str; 4] = ["A", "B", "C", "D"]
const everyone: List<Int> = [0, 1, 2, 3]
type Ratings = [Rating; 4]
type Days = [Day; 4]

// The command refuses SCP for a boat with no time, which rulings.tests checks.
fn Day.effective_ruling(self) -> Ruling {
  if @ruling is :scp and @sailed is not :timed(_) { :nothing } else { @ruling }
}

// The model

fn corrected(day: Day, rating: Rating) -> Int? {
  :timed(time) = day.sailed else return none
  if day.ruling is :dsq | :dne | :dsq_for_seven | :dne_for_eight { return none }
  exact = time.seconds * rating.hundredths
  exact / 100 + if exact % 100 >= 50 { 1 } else { 0 }
}

// `reason` is what --explain gives for the score. `place` is what the boat's time is worth.
data Cell {
  tenths: Int,
  code: Str,
  reason: Text,
  place: Int? = none,
  is_average: Bool = false,
  is_dropped: Bool = false,
}

fn penalty(tenths: Int, code: Str, meaning: Str) -> Cell {
  Cell { tenths, code, reason: "{code.trim()}, {meaning}" }
}

fn clock(seconds: Int) -> Text {
  "{seconds / 3600}:{(seconds % 3600 / 60).zero_pad(2)}:{(seconds % 60).zero_pad(2)}"
}

// Returns the places that the boat covers, if any. `boats` are those in the series, here and below.
fn shared_places(days: Days, boats: [Int], ratings: Ratings, boat: Int) -> List<Int> {
  order = boats.filter_map(other => corrected(days[other], ratings[other])).sorted()
  var shared = List<Int>()
  for i, time in order {
    if corrected(days[boat], ratings[boat]) == time { shared.push(i + 1) }
  }

  shared
}

// DNF is given 4.5 on the command line.
fn race_cell(days: Days, boats: [Int], ratings: Ratings, values: Values, boat: Int) -> Cell {
  usual = 10 * (boats.size + 1)
  dne_tenths = values.dne.tenths else values.dsq.tenths else usual
  shared = shared_places(days, boats, ratings, boat)
  place: Int? = if shared.is_empty() { none } else { 10 * shared.sum() / shared.size }
  match days[boat].effective_ruling() {
    :rdg => {
      average = penalty(0, " RDG", "the average of the races without redress")
      return Cell { ..average, place, is_average: true }
    }
    :rdg_for_two => return Cell { ..penalty(20, " RDG", "set by its ruling"), place }
    :rdg_for_nine => return Cell { ..penalty(90, " RDG", "set by its ruling"), place }
    :dsq => return penalty(values.dsq.tenths else usual, " DSQ", "disqualified")
    :dsq_for_seven => return penalty(70, " DSQ", "disqualified")
    :dne => return penalty(dne_tenths, " DNE", "disqualified, and not excludable")
    :dne_for_eight => return penalty(80, " DNE", "disqualified, and not excludable")
    :nothing | :scp => {}
  }

  if days[boat].sailed is :absent { return penalty(usual, " DNC", "did not come") }
  :timed(elapsed) = days[boat].sailed else return penalty(45, " DNF", "did not finish")
  own = corrected(days[boat], ratings[boat]) else panic("a boat with a time has a corrected one")
  tenths = place else panic("a boat with a time has a place")
  reason = "{elapsed.text} x {ratings[boat].text} = {clock(own)}, "
    + if shared.size == 1 {
      "place {shared[0]}"
    } else {
      "shares places {shared[0]} to {shared[shared.size - 1]}"
    }

  if days[boat].ruling is :scp {
    Cell { tenths: tenths + 15, code: " SCP", reason: "{reason}, plus 1.5 for SCP", place }
  } else {
    Cell { tenths, code: "", reason, place }
  }
}

// Returns none if the boat needs an average, and has no race without redress.
fn series_cells(
  races: [Days],
  boats: [Int],
  ratings: Ratings,
  values: Values,
  boat: Int,
  discards: Int,
) -> List<Cell>? {
  var cells = races.map(days => race_cell(days, boats, ratings, values, boat))
  others = cells.filter(cell => cell.code != " RDG").map(cell => cell.tenths)
  for edit cell in cells {
    if not cell.is_average { continue }
    if others.is_empty() { return none }
    hundredths = others.sum() * 10 / others.size
    cell.tenths = (hundredths + 5) / 10
  }

  eligible = List.filled_by(cells.size, i => i).filter(i => cells[i].code != " DNE")
  worst_first = eligible.sorted_by(i => (-cells[i].tenths, i))
  for i in worst_first.first_items(discards) { cells[i].is_dropped = true }
  cells
}

fn counted(cells: [Cell]) -> List<Int> {
  cells.filter(cell => not cell.is_dropped).map(cell => cell.tenths).sorted()
}

// Returns a negative number if `a` is better, and 0 if nothing separates them.
fn compare(a: [Cell], b: [Cell]) -> Int {
  (ours, theirs) = (counted(a), counted(b))
  if ours.sum() != theirs.sum() { return ours.sum() - theirs.sum() }
  for i in 0..ours.size {
    if ours[i] != theirs[i] { return ours[i] - theirs[i] }
  }

  for i in reverse 0..a.size {
    if a[i].tenths != b[i].tenths { return a[i].tenths - b[i].tenths }
  }

  0
}

fn decimal(tenths: Int) -> Text {
  if tenths % 10 == 0 { "{tenths / 10}" } else { "{tenths / 10}.{tenths % 10}" }
}

// The race numbers have gaps, and pass from one digit to two.
fn race_number(index: Int) -> Int { 3 * index + 5 }

data Line { rank: Int, mark: Str, sail: Str, cells: List<Cell> }

// Returns the table's lines from the top, or none if the series can't be scored.
fn ranked_lines(
  races: [Days],
  boats: [Int],
  ratings: Ratings,
  values: Values,
  discards: Int,
) -> List<Line>? {
  if discards >= races.size { return none }
  var fleet = List<List<Cell>>()
  for boat in boats {
    fleet.push(try series_cells(races, boats, ratings, values, boat, discards))
  }

  var lines = List<Line>()
  for i, cells in fleet {
    rank = 1 + fleet.count(other => compare(other, cells) < 0)
    mark = if fleet.count(other => compare(other, cells) == 0) > 1 { "=" } else { "" }
    lines.push(Line { rank, mark, sail: sails[boats[i]], cells })
  }

  lines.sorted_by(line => line.rank)
}

// The printed text

fn table_line(line: Line) -> Text {
  scores = line.cells.map(cell => {
    text = "{decimal(cell.tenths)}{cell.code}"
    if cell.is_dropped { "({text})" } else { text }
  })

  gross = decimal(line.cells.sum(cell => cell.tenths))
  "{line.rank}{line.mark} {line.sail} {scores.join(" ")} {gross} {decimal(counted(line.cells).sum())}"
}

// Returns the footnote for the score at position `at`, if it has one.
fn redress_note(line: Line, at: Int, numbers: [Int]) -> Text? {
  given = line.cells[at]
  if given.code != " RDG" { return none }
  if not given.is_average {
    return "{line.sail}'s redress in race {numbers[at]} was set at {decimal(given.tenths)} "
      + "by its ruling."
  }

  if line.cells[..at].any(cell => cell.is_average) { return none }
  others = line.cells.filter(cell => cell.code != " RDG").map(cell => cell.tenths)
  "{line.sail}'s redress is the average of {others.size} other race{plural(others.size)}, "
    + "before discards: {decimal(others.sum())} / {others.size} gives {decimal(given.tenths)}."
}

fn tie_note(upper: Line, lower: Line) -> Text? {
  (ours, theirs) = (counted(upper.cells), counted(lower.cells))
  if ours.sum() != theirs.sum() { return none }
  if upper.rank == lower.rank {
    return "{upper.sail} and {lower.sail} share rank {upper.rank}, since neither tie break separates them."
  }

  opening = "{upper.sail} beats {lower.sail}, also on {decimal(ours.sum())}, by"
  if ours != theirs {
    return "{opening} counted scores from best to worst: {listed(ours)} against {listed(theirs)}."
  }

  "{opening} all scores from the last race backward: "
    + "{listed(backward(upper.cells))} against {listed(backward(lower.cells))}."
}

fn backward(cells: [Cell]) -> List<Int> { cells.map(cell => cell.tenths).reversed() }
fn listed(scores: [Int]) -> Text { scores.map(tenths => decimal(tenths)).join(", ") }

fn plural(count: Int) -> Str {
  if count == 1 { "" } else { "s" }
}

fn working(line: Line, numbers: [Int]) -> List<Text> {
  var text: List<Text> = ["", "{line.sail}, rank {line.rank}{line.mark}"]
  for i, cell in line.cells {
    treatment = if cell.code == " DNE" {
      "must count"
    } else if cell.is_dropped {
      "discarded"
    } else {
      "counts"
    }

    text.push("R{numbers[i]} {decimal(cell.tenths)} {treatment} {cell.reason}")
  }

  terms = line.cells.filter(cell => not cell.is_dropped).map(cell => decimal(cell.tenths))
  text.push("Total: {terms.join(" + ")} = {decimal(counted(line.cells).sum())}")
  text
}

// Returns all that the command prints with --explain, with single spaces.
fn expected_output(lines: [Line], numbers: [Int], discards: Int) -> List<Text> {
  (boats, races) = (lines.size, numbers.size)
  legend = if discards == 0 { "" } else { " (in parentheses)" }
  var output: List<Text> = [
    "{boats} boat{plural(boats)}, {races} race{plural(races)}, "
      + "{discards} discard{plural(discards)}{legend}",
    "",
    "Rank Sail Name {numbers.map(number => "R{number}").join(" ")} Gross Total",
  ]
  output.append(lines.map(line => table_line(line)))

  var notes = List<Text>()
  for line in lines {
    for at in 0..races {
      if redress_note(line, at, numbers) is some(note) { notes.push(note) }
    }
  }

  for i in 1..lines.size {
    if tie_note(lines[i - 1], lines[i]) is some(note) { notes.push(note) }
  }

  if not notes.is_empty() { output.push("") }
  output + notes + lines.flat_map(line => working(line, numbers))
}

fn is_lenient(code: Str, race: [Cell]) -> Bool {
  places = race.filter_map(cell => cell.place)
  race.any(cell => cell.code.trim() == code and places.any(place => cell.tenths < place))
}

fn expected_warnings(lines: [Line], numbers: [Int], label: Str = "") -> Text {
  by_race = List.filled_by(numbers.size, i => lines.map(line => line.cells[i]))
  var warnings = ""
  for code in ["DNC", "DNF", "DSQ", "DNE"] {
    first = by_race.find_where(race => is_lenient(code, race)) else continue
    warnings.add("regatta: warning: {label}in race {numbers[first]}, ")
    warnings.add("{code} scores better than a boat that finished\n")
  }

  warnings
}

// The files

fn shuffled_file(heading: Str, take lines: List<Text>, edit rng: random.Rng) -> Text {
  rng.shuffle(edit lines)
  "{heading}\n{lines.join("\n")}"
}

// Returns the lines of the times and of the rulings.
fn series_lines(races: [Days]) -> (List<Text>, List<Text>) {
  var times = List<Text>(), rulings = List<Text>()
  for i, days in races {
    for boat, day in days {
      key = "{race_number(i)},{sails[boat]}"
      match day.sailed {
        :timed(time) => times.push("{key},{time.text}")
        :did_not_finish => times.push("{key},DNF")
        :absent => if boat == 0 { times.push("{key},DNC") }  // A race needs at least one line.
      }

      match day.effective_ruling() {
        :nothing => {}
        :dsq_for_seven => rulings.push("{key},DSQ,7")
        :dne_for_eight => rulings.push("{key},DNE,8")
        :rdg_for_two => rulings.push("{key},RDG,2")
        :rdg_for_nine => rulings.push("{key},RDG,9")
        :scp => rulings.push("{key},SCP,1.5")
        :dsq | :dne | :rdg => rulings.push("{key},{day.ruling.name},")
      }
    }
  }

  (times, rulings)
}

// The seed decides the order of the lines.
fn series_files(races: [Days], ratings: Ratings, seed: u64) -> Files {
  (times, rulings) = series_lines(races)
  var rng = random.new(seed)
  entries = List.filled_by(fleet_size, boat => "{sails[boat]},{ratings[boat].text}")
  Files(
    shuffled_file("sail,handicap", entries, edit rng),
    shuffled_file("race,sail,elapsed", times, edit rng),
    shuffled_file("race,sail,ruling,points", rulings, edit rng),
  )
}

fn single_spaced(text: Str) -> List<Text> {
  text.lines().map(line => line.words().list().join(" "))
}

fn check_series(races: [Days], ratings: Ratings, values: Values, discards: Int, seed: u64) {
  var penalties: List<Text> = ["-p DNF=4.5"]
  if values.dsq.tenths is some(tenths) { penalties.push("-p DSQ={decimal(tenths)}") }
  if values.dne.tenths is some(tenths) { penalties.push("-p DNE={decimal(tenths)}") }
  options = "-d {discards} --explain"
  result = series_files(races, ratings, seed).score("{options} {penalties.join(" ")}")
  if ranked_lines(races, everyone, ratings, values, discards) is some(lines) {
    numbers = List.filled_by(races.size, i => race_number(i))
    expect result.exit_code == 0 and result.stderr == expected_warnings(lines, numbers)
    expect single_spaced(result.stdout) == expected_output(lines, numbers, discards)
  } else {
    expect result.exit_code == 1 and result.stdout == ""
  }

  reshuffled = series_files(races, ratings, seed +% 1)
  reordered = reshuffled.score("{options} {penalties.reversed().join(" ")}")
  expect reordered.stdout == result.stdout and reordered.exit_code == result.exit_code
}

type Discards = Int where 0 <= it <= 3

test "the standings match the model, in any order of lines and options" (
  races: List<Days>,
  ratings: Ratings,
  values: Values,
  discards: Discards,
  seed: u64,
) with scenarios {
  check_series(races, ratings, values, discards, seed)
}

fn finish_in(time: Time) -> Day { Day { sailed: :timed(time), ruling: :nothing } }

// Rulings spread the totals out, so these series have none, and often need a tie break.
test "close series match the model, in any order of lines" (
  times: [[Time; 4]; 4],
  discards: Discards,
  seed: u64,
) with scenarios {
  races = times.map(race => [
    finish_in(race[0]),
    finish_in(race[1]),
    finish_in(race[2]),
    finish_in(race[3]),
  ])
  check_series(races, [:scratch; 4], Values {}, discards, seed)
}

// A, B and C take each of three times in turn, so they always end on the same total.
type Turns = List<[Time; 3]> where 1 <= it.size <= 2

test "ties of three boats match the model" (turns: Turns, discards: Discards, seed: u64)
    with scenarios {
  var races = List<Days>()
  for times in turns {
    for turn in 0..3 {
      races.push([
        finish_in(times[turn]),
        finish_in(times[(turn + 1) % 3]),
        finish_in(times[(turn + 2) % 3]),
        finish_in(:slow),
      ])
    }
  }

  check_series(races, [:scratch; 4], Values {}, discards, seed)
}

// Only redress is ruled, so a boat often has both forms of it, or has it in every race.
type Redress = Ruling where it is :nothing | :rdg | :rdg_for_two | :rdg_for_nine
type RedressedRaces = List<[(Sailed, Redress); 4]> where 1 <= it.size <= 4

fn day_of(drawn: (Sailed, Redress)) -> Day { Day { sailed: drawn.0, ruling: drawn.1 } }

test "series that are full of redress match the model" (drawn: RedressedRaces, seed: u64)
    with scenarios {
  races = drawn.map(race => [day_of(race[0]), day_of(race[1]), day_of(race[2]), day_of(race[3])])
  check_series(races, [:scratch; 4], Values {}, each(0, 1), seed)
}

// Divisions

// They're in the order in which they're listed. Any boat may have its division in lower case.
table Class | title: Str {
  cruisers  | "Cruisers"
  fast      | "Fast"
  rated     | "PY<=1100:B"
}

data Member { class: Class, is_lower_case: Bool }
data Given { discards: Discards? = none, values: Values = Values {} }

// `own` has each class's settings.
data Club { members: [Member; 4], ratings: Ratings, general: Given, own: [Given; 3] }

fn Member.spelling(self) -> Text {
  if @is_lower_case { @class.title.lower_ascii() } else { @class.title }
}

fn Club.boats_in(self, class: Class) -> List<Int> {
  everyone.filter(boat => @members[boat].class == class)
}

fn Club.classes(self) -> List<Class> { Class.all.filter(class => @boats_in(class).size > 0) }

fn Club.label(self, class: Class) -> Text {
  has_capitals = @boats_in(class).any(boat => not @members[boat].is_lower_case)
  "{Member { class, is_lower_case: not has_capitals }.spelling()}: "
}

// Returns the settings that hold for the class.
fn Club.given_to(self, class: Class) -> Given {
  own = @own[Int(class)]
  Given {
    discards: own.discards else @general.discards,
    values: Values {
      dsq: if own.values.dsq is :not_given { @general.values.dsq } else { own.values.dsq },
      dne: if own.values.dne is :not_given { @general.values.dne } else { own.values.dne },
    },
  }
}

// Of the boats that are absent, only the first has a line in the times.
fn has_raced(days: Days, boats: [Int]) -> Bool {
  boats.any(boat => boat == 0 or days[boat].sailed is not :absent)
}

// The command refuses these, which by_division.tests checks.
fn without_stray_rulings(club: Club, take races: List<Days>) -> List<Days> {
  for edit days in races {
    for boat, member in club.members {
      is_written = days[boat].effective_ruling() is not :nothing
      if is_written and not has_raced(days, club.boats_in(member.class)) {
        days[boat].ruling = :nothing
      }
    }
  }

  races
}

// Returns the class's output and its warnings, or none if it can't be scored.
fn expected_section(club: Club, class: Class, races: [Days]) -> (List<Text>, Text)? {
  (boats, given, label) = (club.boats_in(class), club.given_to(class), club.label(class))
  own = List.filled_by(races.size, i => i).filter(i => has_raced(races[i], boats))
  if own.is_empty() {
    return (["{label}{boats.size} boat{plural(boats.size)}, no races yet"], "")
  }

  discards = given.discards else 0
  lines = try ranked_lines(own.map(i => races[i]), boats, club.ratings, given.values, discards)
  numbers = own.map(i => race_number(i))
  var output = expected_output(lines, numbers, discards)
  output[0] = label + output[0]
  (output, expected_warnings(lines, numbers, label))
}

fn Given.options(self, name: Str? = none) -> List<Text> {
  (of_discards, of_penalty) = if name is some(own) { ("{own}=", "{own}:") } else { ("", "") }
  var options = List<Text>()
  if @discards is some(discards) { options.push("-d '{of_discards}{discards}'") }
  if @values.dsq.tenths is some(tenths) { options.push("-p '{of_penalty}DSQ={decimal(tenths)}'") }
  if @values.dne.tenths is some(tenths) { options.push("-p '{of_penalty}DNE={decimal(tenths)}'") }
  options
}

const common_options = "--explain -p DNF=4.5"

fn run_club(club: Club, races: [Days], seed: u64) -> CommandResult {
  var files = series_files(races, club.ratings, seed)
  var rng = random.new(seed)
  entries =
    everyone.map(boat => "{sails[boat]},{club.ratings[boat].text},{club.members[boat].spelling()}")
  files.set(:entries, shuffled_file("sail,handicap,division", entries, edit rng))

  var options = club.general.options()
  for class in club.classes() {
    options.append(club.own[Int(class)].options(class.title.upper_ascii()))
  }

  rng.shuffle(edit options)
  files.score("{common_options} {options.join(" ")}")
}

type ClubRaces = List<Days> where 1 <= it.size <= 8

test "divisions match the model, in any order of lines and options" (
  club: Club,
  drawn: ClubRaces,
  seed: u64,
) with scenarios {
  races = without_stray_rulings(club, drawn)
  (result, reordered) = (run_club(club, races, seed), run_club(club, races, seed +% 1))
  var output = List<Text>(), warnings = ""
  for class in club.classes() {
    (section, own_warnings) = expected_section(club, class, races) else {
      // Of several boats that have nothing to average, the message names the first that was
      // entered.
      for refused in [result, reordered] {
        expect refused.exit_code == 1 and refused.stdout == ""
        expect refused.stderr.starts_with("regatta: {club.label(class)}")
      }

      return
    }

    if not output.is_empty() { output.push("") }
    output.append(section)
    warnings.add(own_warnings)
  }

  expect result.exit_code == 0 and result.stderr == warnings
  expect single_spaced(result.stdout) == output
  expect reordered == result
}

// Splits the files by hand, as a scorer had to, and runs the class's part with no divisions.
fn run_alone(club: Club, class: Class, races: [Days]) -> CommandResult {
  var files = series_files(races, club.ratings, 0)
  own = club.boats_in(class).map(boat => sails[boat])
  for file in File.all {
    lines = files.lines(file)
    kept = lines[1..].filter(line => line.split(',').any(cell => own.has(cell)))
    files.set(file, "{lines[0]}\n{kept.join("\n")}")
  }

  files.score("{common_options} {club.given_to(class).options().join(" ")}")
}

test "each division that has raced is printed once, exactly as it would be alone" (
  club: Club,
  races: ClubRaces,
  has_stray_rulings: Bool,
  seed: u64,
) with scenarios {
  ruled: List<Days> = if has_stray_rulings { races } else { without_stray_rulings(club, races) }
  together = run_club(club, ruled, seed)
  var sections = List<Text>(), is_refused = ruled != without_stray_rulings(club, ruled)
  for class in club.classes() {
    boats = club.boats_in(class)
    if ruled.any(days => has_raced(days, boats)) {
      alone = run_alone(club, class, ruled)
      if alone.exit_code != 0 { is_refused = true }
      sections.push(club.label(class) + alone.stdout)
    } else {
      sections.push("{club.label(class)}{boats.size} boat{plural(boats.size)}, no races yet\n")
    }
  }

  expect together.exit_code == if is_refused { 1 } else { 0 }
  expect together.stdout == if is_refused { "" } else { sections.join("\n") }
}

// Mistakes

// A line that's wrong wherever it stands. Race 99 has no other line, and race 5 is the first.
table Mistake         | file: File | text: Str {
  unknown_sailor      | :times     | "5,E,0:50:00"
  unreadable_time     | :times     | "99,A,50:00"
  missing_time        | :times     | "99,A,"
  missing_cell        | :times     | "99,A"
  ruling_in_times     | :times     | "99,A,DSQ"
  unknown_boat        | :rulings   | "5,E,DSQ,"
  unknown_race        | :rulings   | "99,A,DSQ,"
  missing_race        | :rulings   | ",A,DSQ,"
  unreadable_handicap | :entries   | "E,fast"
}

// Adds a line to a file, somewhere below its heading, and returns the number that it gets.
fn insert_line(edit files: Files, file: File, text: Str, position: Int) -> Int {
  var lines = files.lines(file)
  at = 1 + position % lines.size
  lines.insert(at, text)
  files.set(file, lines.join("\n"))
  at + 1
}

fn expect_refusal(files: Files, file: File, line: Int) {
  result = files.score()
  expect result.exit_code == 1 and result.stdout == ""
  expect result.stderr.starts_with("regatta: {file.name}: line {line}: ")
}

type SomeRaces = List<Days> where 1 <= it.size <= 5

test "one wrong line stops any series, and is named" (
  races: SomeRaces,
  mistake: Mistake,
  position: u8,
  seed: u64,
) with scenarios {
  var files = series_files(races, [:scratch; 4], seed)
  line = insert_line(edit files, mistake.file, mistake.text, position)
  expect_refusal(files, mistake.file, line)
}

// A handicap has up to 24 digits before its point, which is more than an Int holds.
type Digit = Int where 0 <= it <= 9
type Digits = List<Digit> where 1 <= it.size <= 24
type Millionths = Int where 0 <= it <= 999_999

test "a handicap is accepted below 10, and stops any series from 10 up" (
  races: SomeRaces,
  digits: Digits,
  millionths: Millionths,
  has_raced: Bool,
  position: u8,
  seed: u64,
) with scenarios {
  for size in 1..=digits.size {
    whole = digits[..size].map(digit => "{digit}").join("")
    var files = series_files(races, [:scratch; 4], seed)
    line = insert_line(edit files, :entries, "E,{whole}.{millionths.zero_pad(6)}", position)
    if has_raced {
      _ = insert_line(edit files, :times, "{race_number(0)},E,0:50:00", position)
    }

    if digits[..size - 1].any(digit => digit > 0) {
      expect_refusal(files, :entries, line)
      expect files.without_rulings().score().stderr.contains("Portsmouth")
    } else if digits[size - 1] == 0 and millionths == 0 {
      expect_refusal(files, :entries, line)
    } else {
      expect files.without_rulings().score().exit_code == 0
    }
  }
}

test "a line that's given twice stops any series, at the later one" (
  races: SomeRaces,
  repeated: u8,
  position: u8,
  seed: u64,
) with scenarios {
  file = each(File.all)
  var files = series_files(races, [:scratch; 4], seed)
  lines = files.lines(file)[1..]
  if lines.is_empty() { return }
  at = Int(repeated) % lines.size
  added = insert_line(edit files, file, lines[at].lower_ascii(), position)
  expect_refusal(files, file, max(added, at + 3))
}

// Adds a column of notes to a file, and opens a quote there on one line. A later line closes it,
// after its first few cells. Lines count from 1, as in the messages.
fn add_runaway_quote(edit files: Files, file: File, opens: Int, closes: Int, kept_cells: Int) {
  var lines = files.lines(file)
  for i, edit line in lines {
    if i + 1 == closes {
      line = "{line.split(',').list().first_items(kept_cells).join(",")},\""
    } else {
      line.add(if i == 0 { ",note" } else { "," })
      if i + 1 == opens {
        line = if i == 0 { line.replace("note", "\"") } else { "{line}\"" }
      }
    }
  }

  files.set(file, lines.join("\n"))
}

type KeptCells = Int where 1 <= it <= 4

test "lines that a quote swallows are always named, however few cells they have" (
  races: SomeRaces,
  first: u8,
  length: u8,
  kept_cells: KeptCells,
  seed: u64,
) with scenarios {
  file = each(File.all)
  var files = series_files(races, [:scratch; 4], seed)
  size = files.lines(file).size
  if size < 2 { return }
  opens = 1 + Int(first) % (size - 1)
  closes = opens + 1 + Int(length) % min(size - opens, 2)
  add_runaway_quote(edit files, file, opens, closes, kept_cells)
  expect files.score().stderr.contains("{file.name}: line {opens}: a quote here")
}

// What's typed in a column that the command doesn't read, and the rulings that a person sees in it.
table Remark  | text: Str               | rulings: Str {
  nothing     | ""                      | ""
  weather     | "returning wind"        | ""
  about_other | "hit by a DSQ"          | "DSQ"
  appeal      | "DSQ (dne) or else DSQ" | "DSQ DNE"
  dsq         | "DSQ"                   | "DSQ"
  dne         | " dne "                 | "DNE"
  dnf         | "DNF: no mast"          | "DNF"
  ocs         | "OCS"                   | "OCS"
  scp         | "SCP 2"                 | "SCP"
  rdg         | "Rdg"                   | "RDG"
}

// The boat's score in the race that a line is about has that code, or else the line itself has.
fn is_accounted_for(ruling: Str, line: Str, races: [Days]) -> Bool {
  cells = line.split(',').list()
  race = List.filled_by(races.size, i => "{race_number(i)}").find(cells[0])
    else panic("the line's race was drawn")
  boat = sails.find(cells[1]) else panic("the line's boat was entered")
  cells[2] == ruling
    or race_cell(races[race], everyone, [:scratch; 4], Values {}, boat).code.trim() == ruling
}

test "a ruling in an ignored column is either in the boat's score, or named in a warning" (
  races: SomeRaces,
  remarks: List<[Remark; 2]>,
  has_headings: Bool,
  seed: u64,
) with scenarios {
  file = each(File.times, File.rulings)
  var files = series_files(races, [:scratch; 4], seed)
  plain = files.score()

  var lines = files.lines(file), warnings = ""
  lines[0].add(if has_headings { ",status,note" } else { ",," })
  for i in 1..lines.size {
    for remark in remarks.get(i - 1) else [Remark.nothing; 2] {
      for ruling in remark.rulings.words() {
        if is_accounted_for(ruling, lines[i], races) { continue }
        warnings.add(ignored_warning(file, i + 1, ruling))
      }

      // The line's own SCP is always for 1.5.
      if remark is :scp and lines[i].split(',').get(2) == "SCP" {
        warnings.add(ignored_warning(file, i + 1, remark.text))
      }

      lines[i].add(",{remark.text}")
    }
  }

  files.set(file, lines.join("\n"))
  marked = files.score()
  expect marked.stderr == warnings + plain.stderr
  expect marked.stdout == plain.stdout and marked.exit_code == plain.exit_code
}
