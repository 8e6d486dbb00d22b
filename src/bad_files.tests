// Runs the command on files that have a mistake in them.
import server/scenarios
import ./support/command { File, Files }
import ./support/drawn { SomeRaces, number_of_race, series_files }

// A line that's wrong wherever it stands. Race 99 has no other line, and race 5 is the first.
table Mistake         | file: File | text: Str {
  unknown_sailor      | :times     | "5,E,0:50:00"
  unreadable_time     | :times     | "99,A,50:00"
  missing_time        | :times     | "99,A,"
  missing_cell        | :times     | "99,A"
  ruling_in_times     | :times     | "99,A,DSQ"
  unknown_boat        | :rulings   | "5,E,DSQ,"
  unknown_race        | :rulings   | "99,A,DSQ,"
  missing_race        | :rulings   | ",A,DSQ,"
  unreadable_handicap | :entries   | "E,fast"
}

// Adds a line to a file, somewhere below its heading, and returns the number that it gets.
fn insert_line(edit files: Files, file: File, text: Str, position: Int) -> Int {
  var lines = files.lines(file)
  at = 1 + position % lines.size
  lines.insert(at, text)
  files.set(file, lines.join("\n"))
  at + 1
}

fn expect_refusal(files: Files, file: File, line: Int) {
  result = files.score()
  expect result.exit_code == 1 and result.stdout == ""
  expect result.stderr.starts_with("regatta: {file.name}: line {line}: ")
}

test "one wrong line stops any series, and is named" (
  races: SomeRaces,
  mistake: Mistake,
  position: u8,
  seed: u64,
) with scenarios {
  var files = series_files(races, [:scratch; 4], seed)
  line = insert_line(edit files, mistake.file, mistake.text, position)
  expect_refusal(files, mistake.file, line)
}

// A handicap has up to 24 digits before its point, which is more than an Int holds.
type Digit = Int where 0 <= it <= 9
type Digits = List<Digit> where 1 <= it.size <= 24
type Millionths = Int where 0 <= it <= 999_999

test "a handicap is accepted below 10, and stops any series from 10 up" (
  races: SomeRaces,
  digits: Digits,
  millionths: Millionths,
  has_raced: Bool,
  position: u8,
  seed: u64,
) with scenarios {
  for size in 1..=digits.size {
    whole = digits[..size].map(digit => "{digit}").join("")
    var files = series_files(races, [:scratch; 4], seed)
    line = insert_line(edit files, :entries, "E,{whole}.{millionths.zero_pad(6)}", position)
    if has_raced {
      _ = insert_line(edit files, :times, "{number_of_race(0)},E,0:50:00", position)
    }

    if digits[..size - 1].any(digit => digit > 0) {
      expect_refusal(files, :entries, line)
      expect files.without_rulings().score().stderr.contains("Portsmouth")
    } else if digits[size - 1] == 0 and millionths == 0 {
      expect_refusal(files, :entries, line)
    } else {
      expect files.without_rulings().score().exit_code == 0
    }
  }
}

test "a line that's given twice stops any series, at the later one" (
  races: SomeRaces,
  repeated: u8,
  position: u8,
  seed: u64,
) with scenarios {
  file = each(File.all)
  var files = series_files(races, [:scratch; 4], seed)
  lines = files.lines(file)[1..]
  if lines.is_empty() { return }
  at = Int(repeated) % lines.size
  added = insert_line(edit files, file, lines[at].lower_ascii(), position)
  expect_refusal(files, file, max(added, at + 3))
}

// Adds a column of notes to a file, and opens a quote there on one line. A later line closes it,
// after its first few cells. Lines count from 1, as in the messages.
fn add_runaway_quote(edit files: Files, file: File, opens: Int, closes: Int, kept_cells: Int) {
  var lines = files.lines(file)
  for i, edit line in lines {
    if i + 1 == closes {
      line = "{line.split(',').list().first_items(kept_cells).join(",")},\""
    } else {
      line.add(if i == 0 { ",note" } else { "," })
      if i + 1 == opens {
        line = if i == 0 { line.replace("note", "\"") } else { "{line}\"" }
      }
    }
  }

  files.set(file, lines.join("\n"))
}

type KeptCells = Int where 1 <= it <= 4

test "lines that a quote swallows are always named, however few cells they have" (
  races: SomeRaces,
  first: u8,
  length: u8,
  kept_cells: KeptCells,
  seed: u64,
) with scenarios {
  file = each(File.all)
  var files = series_files(races, [:scratch; 4], seed)
  size = files.lines(file).size
  if size < 2 { return }
  opens = 1 + Int(first) % (size - 1)
  closes = opens + 1 + Int(length) % min(size - opens, 2)
  add_runaway_quote(edit files, file, opens, closes, kept_cells)
  expect files.score().stderr.contains("{file.name}: line {opens}: a quote here")
}
