// Runs the command on files that have a mistake in them.
import server/scenarios { CommandResult }
import ./support/command {
  File, Files, divided_entries_file, entries_file, example, refusal, rulings_file, times_file,
}
import ./support/drawn { SomeRaces, number_of_race, series_files }
import ./support/plain_reader { results_in_files, results_in_working }

const two_boats = entries_file("A,1\nB,1\n")
const one_race = times_file("1,A,1:00:00\n1,B,1:01:00\n")

// Wrong lines

// A line that's wrong wherever it stands. Race 99 has no other line, and race 5 is the first.
table Mistake         | file: File | text: Str {
  unknown_sailor      | :times     | "5,E,0:50:00"
  unreadable_time     | :times     | "99,A,50:00"
  missing_time        | :times     | "99,A,"
  missing_cell        | :times     | "99,A"
  ruling_in_times     | :times     | "99,A,DSQ"
  unknown_boat        | :rulings   | "5,E,DSQ,"
  unknown_race        | :rulings   | "99,A,DSQ,"
  missing_race        | :rulings   | ",A,DSQ,"
  unreadable_handicap | :entries   | "E,fast"
}

// Adds a line to a file, somewhere below its heading, and returns the number that it gets.
fn insert_line(edit files: Files, file: File, text: Str, position: Int) -> Int {
  var lines = files.lines(file)
  at = 1 + position % lines.size
  lines.insert(at, text)
  files.set(file, lines.join("\n"))
  at + 1
}

fn expect_refusal(files: Files, file: File, line: Int) {
  result = files.score()
  expect result.exit_code == 1 and result.stdout == ""
  expect result.stderr.starts_with("regatta: {file.name}: line {line}: ")
}

test "one wrong line stops any series, and is named" (
  races: SomeRaces,
  mistake: Mistake,
  position: u8,
  seed: u64,
) with scenarios {
  var files = series_files(races, [:scratch; 4], seed)
  line = insert_line(edit files, mistake.file, mistake.text, position)
  expect_refusal(files, mistake.file, line)
}

test "a line that's given twice stops any series, at the later one" (
  races: SomeRaces,
  repeated: u8,
  position: u8,
  seed: u64,
) with scenarios {
  file = each(File.all)
  var files = series_files(races, [:scratch; 4], seed)
  lines = files.lines(file)[1..]
  if lines.is_empty() { return }
  at = Int(repeated) % lines.size
  added = insert_line(edit files, file, lines[at].lower_ascii(), position)
  expect_refusal(files, file, max(added, at + 3))
}

test "the first wrong line is named, but with divisions an unknown boat comes before it"
    with scenarios {
  times = times_file("1,A,45:10\n1,X,1:00:00\n")
  problem = "the elapsed \"45:10\" isn't a time as H:MM:SS, or a code such as DNF"
  expect Files(two_boats, times).score() == refusal(1, "times: line 2: {problem}")
  expect Files(divided_entries_file("A,1,Fast\nB,1,Fast\n"), times).score()
    == refusal(1, "times: line 3: X isn't in the entries")
}

test "a ruling that isn't scored is refused, with a list of those that are" with scenarios {
  known = "DNC, DNS, OCS, UFD, BFD, NSC, DNF, RET, DSQ, DNE, SCP or RDG"
  expect Files(two_boats, one_race, rulings_file("1,A,DGM,\n")).score()
    == refusal(1, "rulings: line 2: the ruling \"DGM\" isn't one of {known}")
}

test "an unlikely race number is a column of its own, with no warning" with scenarios {
  result = Files(entries_file("A,1\nB,1\n"), times_file("1,A,1:00:00\n11,B,1:01:00\n")).score()
  expect result.exit_code == 0 and result.stderr == ""
  expect result.stdout.contains("Name  R1     R11    Gross")
}

// Handicaps

test "Portsmouth numbers are refused, with what to enter instead" with scenarios {
  times = times_file("1,Laser,0:55:00\n1,RS400,0:50:00\n1,Topper,1:02:00\n")
  expect Files(entries_file("Laser,1100\nRS400,940\nTopper,1365\n"), times).score() == refusal(
    1,
    "entries: line 2: the handicap \"1100\" isn't a factor below 10 that multiplies the elapsed "
      + "time (above 0, with up to 6 decimals). For a Portsmouth number, enter 1000 divided by it"
      + ". For a US Portsmouth number, enter 100 divided by it",
  )

  converted = Files(entries_file("Laser,0.909091\nRS400,1.06383\nTopper,0.732601\n"), times).score()
  expect converted.stdout.lines()[3..].map(line => copy line.words().list()[1])
    == ["Topper", "Laser", "RS400"]
}

test "a handicap of 10 is refused, even if the boat never raced" with scenarios {
  result = Files(entries_file("A,1\nB,10\n"), times_file("1,A,1:00:00\n")).score()
  expect result.exit_code == 1 and result.stdout == ""
  expect result.stderr.starts_with("regatta: entries: line 3: the handicap \"10\" isn't ")
}

test "a handicap just below 10 is accepted" with scenarios {
  stdout = """
    2 boats, 1 race, 0 discards

    Rank  Sail  Name  R1  Gross  Total
    1     B           1       1      1
    2     A           2       2      2

    """
  expect Files(entries_file("A,1\nB,9.999999\n"), times_file("1,A,1:00:00\n1,B,0:05:59\n")).score()
    == CommandResult { stdout }
}

// A handicap has up to 24 digits before its point, which is more than an Int holds.
type Digit = Int where 0 <= it <= 9
type Digits = List<Digit> where 1 <= it.size <= 24
type Millionths = Int where 0 <= it <= 999_999

test "a handicap is accepted below 10, and stops any series from 10 up" (
  races: SomeRaces,
  digits: Digits,
  millionths: Millionths,
  has_raced: Bool,
  position: u8,
  seed: u64,
) with scenarios {
  for size in 1..=digits.size {
    whole = digits[..size].map(digit => "{digit}").join("")
    var files = series_files(races, [:scratch; 4], seed)
    line = insert_line(edit files, :entries, "E,{whole}.{millionths.zero_pad(6)}", position)
    if has_raced {
      _ = insert_line(edit files, :times, "{number_of_race(0)},E,0:50:00", position)
    }

    if digits[..size - 1].any(digit => digit > 0) {
      expect_refusal(files, :entries, line)
      expect files.without_rulings().score().stderr.contains("Portsmouth")
    } else if digits[size - 1] == 0 and millionths == 0 {
      expect_refusal(files, :entries, line)
    } else {
      expect files.without_rulings().score().exit_code == 0
    }
  }
}

// Stray quotes

test "dittos that would hide a ruling are refused" with scenarios {
  rulings = "race,sail,ruling,points,note\n1,A,DSQ,,\"\n1,B,DNE,,\"\n"
  expect Files(two_boats, one_race, rulings).score()
    == refusal(1, "rulings: line 2: a quote here runs on into the next line, and would hide it")
}

// Adds a column of notes to a file, and opens a quote there on one line. A later line closes it,
// after its first few cells. Lines count from 1, as in the messages.
fn add_runaway_quote(edit files: Files, file: File, opens: Int, closes: Int, kept_cells: Int) {
  var lines = files.lines(file)
  for i, edit line in lines {
    if i + 1 == closes {
      line = "{line.split(',').list().first_items(kept_cells).join(",")},\""
    } else {
      line.add(if i == 0 { ",note" } else { "," })
      if i + 1 == opens {
        line = if i == 0 { line.replace("note", "\"") } else { "{line}\"" }
      }
    }
  }

  files.set(file, lines.join("\n"))
}

type KeptCells = Int where 1 <= it <= 4

test "lines that a quote swallows are always named, however few cells they have" (
  races: SomeRaces,
  first: u8,
  length: u8,
  kept_cells: KeptCells,
  seed: u64,
) with scenarios {
  file = each(File.all)
  var files = series_files(races, [:scratch; 4], seed)
  size = files.lines(file).size
  if size < 2 { return }
  opens = 1 + Int(first) % (size - 1)
  closes = opens + 1 + Int(length) % min(size - opens, 2)
  add_runaway_quote(edit files, file, opens, closes, kept_cells)
  expect files.score().stderr.contains("{file.name}: line {opens}: a quote here")
}

// Damaged bytes

// Runs the example with one of its files replaced. It's either refused, or else every
// line of the files is in the working, and nothing else is.
fn check_damage(file: File, damaged: [u8]) {
  var files = example()
  files.set(file, damaged)
  result = files.score("-d 1 --explain")
  if result.exit_code == 0 {
    expect result.stdout.contains("Total")
    expect results_in_working(result.stdout) == results_in_files(files)
  } else {
    expect damaged != example().get(file)
    expect result.exit_code == if damaged.utf8() is none { 2 } else { 1 }
    expect result.stdout == "" and result.stderr.starts_with("regatta: ")
  }
}

// Changes one byte of one file, or truncates the file there.
test "damaged input is scored as it reads, or refused" (file: File, position: u16, new_byte: u8?)
    with scenarios {
  var damaged = copy example().get(file)
  index = Int(position) % damaged.size
  if new_byte is some(byte) { damaged[index] = byte } else { damaged.truncate(index) }
  check_damage(file, damaged)
}

// A drawn byte seldom leaves a file readable, but these often do.
test "a wrong digit or a short file is scored as it reads, or refused" with scenarios {
  file = each(File.all)
  intact = copy example().get(file)
  for index, byte in intact {
    check_damage(file, intact[..index])
    if not byte.is_digit() { continue }
    var damaged = copy intact
    damaged[index] = if byte == '9' { '0' } else { byte + 1 }
    check_damage(file, damaged)
  }
}
