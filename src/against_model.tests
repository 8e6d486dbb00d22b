// Compares the whole command with the slow model, on drawn series and drawn divisions.
import random
import server/scenarios { CommandResult }
import ./support/command { File }
import ./support/drawn {
  Day, Days, Ratings, Ruling, Sailed, Time, everyone, number_of_race, sails, series_files,
  shuffled_file,
}
import ./support/model { Values, decimal, expected_output, expected_warnings, plural, ranked_lines }

fn single_spaced(text: Str) -> List<Text> {
  text.lines().map(line => line.words().list().join(" "))
}

fn check_series(races: [Days], ratings: Ratings, values: Values, discards: Int, seed: u64) {
  var penalties: List<Text> = ["-p DNF=4.5"]
  if values.dsq.tenths is some(tenths) { penalties.push("-p DSQ={decimal(tenths)}") }
  if values.dne.tenths is some(tenths) { penalties.push("-p DNE={decimal(tenths)}") }
  options = "-d {discards} --explain"
  result = series_files(races, ratings, seed).score("{options} {penalties.join(" ")}")
  if ranked_lines(races, everyone, ratings, values, discards) is some(lines) {
    numbers = List.filled_by(races.size, i => number_of_race(i))
    expect result.exit_code == 0 and result.stderr == expected_warnings(lines, numbers)
    expect single_spaced(result.stdout) == expected_output(lines, numbers, discards)
  } else {
    expect result.exit_code == 1 and result.stdout == ""
  }

  reshuffled = series_files(races, ratings, seed +% 1)
  reordered = reshuffled.score("{options} {penalties.reversed().join(" ")}")
  expect reordered.stdout == result.stdout and reordered.exit_code == result.exit_code
}

type Discards = Int where 0 <= it <= 3

test "the standings match the model, in any order of lines and options" (
  races: List<Days>,
  ratings: Ratings,
  values: Values,
  discards: Discards,
  seed: u64,
) with scenarios {
  check_series(races, ratings, values, discards, seed)
}

fn finish_in(time: Time) -> Day { Day { sailed: :timed(time), ruling: :nothing } }

// Rulings spread the totals out, so these series have none, and often need a tie break.
test "close series match the model, in any order of lines" (
  times: [[Time; 4]; 4],
  discards: Discards,
  seed: u64,
) with scenarios {
  races = times.map(race => [
    finish_in(race[0]),
    finish_in(race[1]),
    finish_in(race[2]),
    finish_in(race[3]),
  ])
  check_series(races, [:scratch; 4], Values {}, discards, seed)
}

// A, B and C take each of three times in turn, so they always end on the same total.
type Turns = List<[Time; 3]> where 1 <= it.size <= 2

test "ties of three boats match the model" (turns: Turns, discards: Discards, seed: u64)
    with scenarios {
  var races = List<Days>()
  for times in turns {
    for turn in 0..3 {
      races.push([
        finish_in(times[turn]),
        finish_in(times[(turn + 1) % 3]),
        finish_in(times[(turn + 2) % 3]),
        finish_in(:slow),
      ])
    }
  }

  check_series(races, [:scratch; 4], Values {}, discards, seed)
}

// Only redress is ruled, so a boat often has both forms of it, or has it in every race.
type Redress = Ruling where it is :nothing | :rdg | :rdg_for_two | :rdg_for_nine
type RedressedRaces = List<[(Sailed, Redress); 4]> where 1 <= it.size <= 4

fn day_of(drawn: (Sailed, Redress)) -> Day { Day { sailed: drawn.0, ruling: drawn.1 } }

test "series that are full of redress match the model" (drawn: RedressedRaces, seed: u64)
    with scenarios {
  races = drawn.map(race => [day_of(race[0]), day_of(race[1]), day_of(race[2]), day_of(race[3])])
  check_series(races, [:scratch; 4], Values {}, each(0, 1), seed)
}

// Divisions

// They're in the order in which they're listed. Any boat may have its division in lower case.
table Class | title: Str {
  cruisers  | "Cruisers"
  fast      | "Fast"
  rated     | "PY<=1100:B"
}

data Member { class: Class, is_lower_case: Bool }
data Given { discards: Discards? = none, values: Values = Values {} }

// `own` has each class's settings.
data Club { members: [Member; 4], ratings: Ratings, general: Given, own: [Given; 3] }

fn Member.spelling(self) -> Text {
  if @is_lower_case { @class.title.lower_ascii() } else { @class.title }
}

fn Club.boats_in(self, class: Class) -> List<Int> {
  everyone.filter(boat => @members[boat].class == class)
}

fn Club.classes(self) -> List<Class> { Class.all.filter(class => @boats_in(class).size > 0) }

fn Club.label(self, class: Class) -> Text {
  has_capitals = @boats_in(class).any(boat => not @members[boat].is_lower_case)
  "{Member { class, is_lower_case: not has_capitals }.spelling()}: "
}

// Returns the settings that hold for the class.
fn Club.given_to(self, class: Class) -> Given {
  own = @own[Int(class)]
  Given {
    discards: own.discards else @general.discards,
    values: Values {
      dsq: if own.values.dsq is :not_given { @general.values.dsq } else { own.values.dsq },
      dne: if own.values.dne is :not_given { @general.values.dne } else { own.values.dne },
    },
  }
}

// Of the boats that are absent, only the first has a line in the times.
fn has_raced(days: Days, boats: [Int]) -> Bool {
  boats.any(boat => boat == 0 or days[boat].sailed is not :absent)
}

// The command refuses these, which divisions.tests checks.
fn without_stray_rulings(club: Club, take races: List<Days>) -> List<Days> {
  for edit days in races {
    for boat, member in club.members {
      is_written = days[boat].effective_ruling() is not :nothing
      if is_written and not has_raced(days, club.boats_in(member.class)) {
        days[boat].ruling = :nothing
      }
    }
  }

  races
}

// Returns the class's output and its warnings, or none if it can't be scored.
fn expected_section(club: Club, class: Class, races: [Days]) -> (List<Text>, Text)? {
  (boats, given, label) = (club.boats_in(class), club.given_to(class), club.label(class))
  own = List.filled_by(races.size, i => i).filter(i => has_raced(races[i], boats))
  if own.is_empty() {
    return (["{label}{boats.size} boat{plural(boats.size)}, no races yet"], "")
  }

  discards = given.discards else 0
  lines = try ranked_lines(own.map(i => races[i]), boats, club.ratings, given.values, discards)
  numbers = own.map(i => number_of_race(i))
  var output = expected_output(lines, numbers, discards)
  output[0] = label + output[0]
  (output, expected_warnings(lines, numbers, label))
}

fn Given.options(self, name: Str? = none) -> List<Text> {
  (of_discards, of_penalty) = if name is some(own) { ("{own}=", "{own}:") } else { ("", "") }
  var options = List<Text>()
  if @discards is some(discards) { options.push("-d '{of_discards}{discards}'") }
  if @values.dsq.tenths is some(tenths) { options.push("-p '{of_penalty}DSQ={decimal(tenths)}'") }
  if @values.dne.tenths is some(tenths) { options.push("-p '{of_penalty}DNE={decimal(tenths)}'") }
  options
}

const common_options = "--explain -p DNF=4.5"

fn run_club(club: Club, races: [Days], seed: u64) -> CommandResult {
  var files = series_files(races, club.ratings, seed)
  var rng = random.new(seed)
  entries =
    everyone.map(boat => "{sails[boat]},{club.ratings[boat].text},{club.members[boat].spelling()}")
  files.set(:entries, shuffled_file("sail,handicap,division", entries, edit rng))

  var options = club.general.options()
  for class in club.classes() {
    options.append(club.own[Int(class)].options(class.title.upper_ascii()))
  }

  rng.shuffle(edit options)
  files.score("{common_options} {options.join(" ")}")
}

type ClubRaces = List<Days> where 1 <= it.size <= 8

test "divisions match the model, in any order of lines and options" (
  club: Club,
  drawn: ClubRaces,
  seed: u64,
) with scenarios {
  races = without_stray_rulings(club, drawn)
  (result, reordered) = (run_club(club, races, seed), run_club(club, races, seed +% 1))
  var output = List<Text>(), warnings = ""
  for class in club.classes() {
    (section, own_warnings) = expected_section(club, class, races) else {
      // Of several boats that have nothing to average, the message names the first that was
      // entered.
      for refused in [result, reordered] {
        expect refused.exit_code == 1 and refused.stdout == ""
        expect refused.stderr.starts_with("regatta: {club.label(class)}")
      }

      return
    }

    if not output.is_empty() { output.push("") }
    output.append(section)
    warnings.add(own_warnings)
  }

  expect result.exit_code == 0 and result.stderr == warnings
  expect single_spaced(result.stdout) == output
  expect reordered == result
}

// Splits the files by hand, as a scorer had to, and runs the class's part with no divisions.
fn run_alone(club: Club, class: Class, races: [Days]) -> CommandResult {
  var files = series_files(races, club.ratings, 0)
  own = club.boats_in(class).map(boat => sails[boat])
  for file in File.all {
    lines = files.lines(file)
    kept = lines[1..].filter(line => line.split(',').any(cell => own.has(cell)))
    files.set(file, "{lines[0]}\n{kept.join("\n")}")
  }

  files.score("{common_options} {club.given_to(class).options().join(" ")}")
}

test "each division that has raced is printed once, exactly as it would be alone" (
  club: Club,
  races: ClubRaces,
  has_stray_rulings: Bool,
  seed: u64,
) with scenarios {
  ruled: List<Days> = if has_stray_rulings { races } else { without_stray_rulings(club, races) }
  together = run_club(club, ruled, seed)
  var sections = List<Text>(), is_refused = ruled != without_stray_rulings(club, ruled)
  for class in club.classes() {
    boats = club.boats_in(class)
    if ruled.any(days => has_raced(days, boats)) {
      alone = run_alone(club, class, ruled)
      if alone.exit_code != 0 { is_refused = true }
      sections.push(club.label(class) + alone.stdout)
    } else {
      sections.push("{club.label(class)}{boats.size} boat{plural(boats.size)}, no races yet\n")
    }
  }

  expect together.exit_code == if is_refused { 1 } else { 0 }
  expect together.stdout == if is_refused { "" } else { sections.join("\n") }
}
