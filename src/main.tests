// These tests run the real main on a simulated machine.
import unicode
import server/scenarios { CommandResult, run_command, start_command, write_file }
import ./support/command { File, Files, entries_file, refusal, rulings_file, times_file }

const example_entries: [u8] = embed "../example/entries.csv"
const example_times: [u8] = embed "../example/times.csv"
const example_rulings: [u8] = embed "../example/rulings.csv"

fn example() -> Files { Files(example_entries, example_times, example_rulings) }

// These scores were worked out by hand.
const example_table = """
  5 boats, 4 races, 1 discard (in parentheses)

  Rank  Sail     Name        R1   R2       R3       R4     Gross  Total
  1     GBR 12   Tern        (2)  1.5      1        1        5.5    3.5
  2     GBR 47   Puffin      (3)  1.5      2.2 RDG  2        8.7    5.7
  3     IRL 8    Shearwater  1    (3)      6 DNE    3         13     10
  4     FRA 301  Mistral     4    (5 SCP)  2        4         15     10
  5     GBR 96   Dunlin      5    (6 DNF)  3        6 DNC     20     14

  GBR 47's redress is the average of 3 other races, before discards: 6.5 / 3 gives 2.2.
  IRL 8 beats FRA 301, also on 10, by counted scores from best to worst: 1, 3, 6 against 2, 4, 4.

  """

test "the example's standings" with scenarios {
  expect example().score("--discards 1") == CommandResult { stdout: example_table }
}

test "--explain adds each boat's working" with scenarios {
  stdout = example().score("-d 1 --explain").stdout
  expect stdout.starts_with(example_table)
  expect stdout.contains("""
    IRL 8 Shearwater, rank 3
      R1  1  counts      0:56:40 x 1.05 = 0:59:30, place 1
      R2  3  discarded   0:55:30 x 1.05 = 0:58:17, place 3
      R3  6  must count  DNE, disqualified, and not excludable
      R4  3  counts      0:49:30 x 1.05 = 0:51:59, place 3
      Total: 1 + 6 + 3 = 10
    """)
  expect stdout.contains("R2  1.5  counts     1:00:00 x 0.95 = 0:57:00, shares places 1 to 2\n")
  expect stdout.contains("R3  2.2  counts     RDG, the average of the races without redress\n")
  expect stdout.contains("R2  5  discarded  1:08:20 x 0.9 = 1:01:30, place 4, plus 1 for SCP\n")
}

test "the scorer gives penalties their values, and the rulings can be left out" with scenarios {
  stdout = example().without_rulings().score("-p dnf=7.5 --penalty DNC=9").stdout
  expect stdout.contains("Dunlin      5   7.5 DNF  4      9 DNC   25.5   25.5\n")
}

// Boats A to E finish every race in that order.
fn five_boats(races: Int, ruling_lines: Str) -> Files {
  var lines = ""
  for race in 1..=races {
    for i, sail in ["A", "B", "C", "D", "E"] { lines.add("{race},{sail},1:0{i}:00\n") }
  }

  Files(entries_file("A,1\nB,1\nC,1\nD,1\nE,1\n"), times_file(lines), rulings_file(ruling_lines))
}

test "a value for DSQ is a DNE's too" with scenarios {
  stdout = """
    5 boats, 2 races, 0 discards

    Rank  Sail  Name  R1      R2  Gross  Total
    1     C           1       3       4      4
    2     D           2       4       6      6
    3     E           3       5       8      8
    4     A           10 DNE  1      11     11
    5     B           10 DSQ  2      12     12

    """
  expect five_boats(2, "1,A,DNE,\n1,B,DSQ,\n").score("-p DSQ=10") == CommandResult { stdout }
}

test "a DNE's own points come first, and then a value for DNE, in any order of options"
    with scenarios {
  options = each("-p DNE=12 -p DSQ=10", "-p DSQ=10 -p DNE=12")
  stdout = """
    5 boats, 1 race, 0 discards

    Rank  Sail  Name  R1       Gross  Total
    1     E           1            1      1
    2     D           6 DNF        6      6
    3     C           7.5 DNE    7.5    7.5
    4     B           10 DSQ      10     10
    5     A           12 DNE      12     12

    """
  expect five_boats(1, "1,A,DNE,\n1,B,DSQ,\n1,C,DNE,7.5\n1,D,DNF,\n").score(options)
    == CommandResult { stdout }
}

test "a value for DNE doesn't set DSQ" with scenarios {
  stdout = """
    5 boats, 1 race, 0 discards

    Rank  Sail  Name  R1      Gross  Total
    1     C           1           1      1
    2     D           2           2      2
    3     E           3           3      3
    4     B           6 DSQ       6      6
    5     A           12 DNE     12     12

    """
  expect five_boats(1, "1,A,DNE,\n1,B,DSQ,\n").score("-p DNE=12") == CommandResult { stdout }
}

test "a value for DNE is used as given, even below the one for DSQ" with scenarios {
  result = five_boats(1, "1,A,DNE,\n1,B,DSQ,\n").score("-p DSQ=10 -p DNE=7")
  expect result.exit_code == 0 and result.stderr == ""
  expect result.stdout.contains("A           7 DNE ")
  expect result.stdout.contains("B           10 DSQ ")
}

test "a DNE at the value for DSQ is kept and averaged, and takes no other ruling's points"
    with scenarios {
  stdout = """
    5 boats, 3 races, 1 discard (in parentheses)

    Rank  Sail  Name  R1        R2   R3         Gross  Total
    1     C           1         (3)  3              7      4
    2     B           (20 DSQ)  2    2             24      4
    3     D           2         (4)  4             10      6
    4     E           3         (5)  5             13      8
    5     A           10 DNE    1    (5.5 RDG)   16.5     11

    A's redress is the average of 2 other races, before discards: 11 / 2 gives 5.5.
    C beats B, also on 4, by counted scores from best to worst: 1, 3 against 2, 2.

    """
  expect five_boats(3, "1,A,DNE,\n1,B,DSQ,20\n3,A,RDG,\n").score("-d 1 -p DSQ=10")
    == CommandResult { stdout }
}

test "a low value for DSQ is a DNE's too, with a warning" with scenarios {
  stdout = """
    5 boats, 1 race, 0 discards

    Rank  Sail  Name  R1       Gross  Total
    1     B           1            1      1
    2     C           2            2      2
    3     A           2.5 DNE    2.5    2.5
    4     D           3            3      3
    5     E           4            4      4

    """
  stderr = "regatta: warning: in race 1, DNE scores better than a boat that finished\n"
  expect five_boats(1, "1,A,DNE,\n").score("-p DSQ=2.5") == CommandResult { stdout, stderr }
}

test "each lenient code gets one warning, for the first race in which it beats a finisher"
    with scenarios {
  // The last finisher is 4th in races 1 and 2, and 3rd in races 3 and 4.
  rulings = rulings_file("4,IRL 8,DSQ,2.9\n3,IRL 8,DSQ,2.9\n1,IRL 8,OCS,4\n")
  expect Files(example_entries, example_times, rulings).score("-p DNF=1").stderr == """
    regatta: warning: in race 2, DNF scores better than a boat that finished
    regatta: warning: in race 3, DSQ scores better than a boat that finished

    """
}

test "a penalty that beats a finisher is used, with a warning" with scenarios {
  expect example().without_rulings().score("-p DNF=4").stderr == ""
  result = example().without_rulings().score("-p DNF=3.9")
  expect result.exit_code == 0 and result.stdout.contains("3.9 DNF")
  expect result.stderr
    == "regatta: warning: in race 2, DNF scores better than a boat that finished\n"
}

test "a mistake in a file is named, and no standings are printed" with scenarios {
  example().on_machine(() => {
    write_file("typo", "race,sail,ruling,points\n1,GBR 21,DSQ,\n")
    expect run_command("entries times typo")
      == refusal(1, "typo: line 2: GBR 21 isn't in the entries")
    expect run_command("times entries")
      == refusal(1, "times: line 1: the heading has no column named handicap")
  })
}

test "Portsmouth numbers are refused, with what to enter instead" with scenarios {
  times = times_file("1,Laser,0:55:00\n1,RS400,0:50:00\n1,Topper,1:02:00\n")
  expect Files(entries_file("Laser,1100\nRS400,940\nTopper,1365\n"), times).score() == refusal(
    1,
    "entries: line 2: the handicap \"1100\" isn't a factor below 10 that multiplies the elapsed "
      + "time (above 0, with up to 6 decimals). For a Portsmouth number, enter 1000 divided by it"
      + ". For a US Portsmouth number, enter 100 divided by it",
  )

  converted = Files(entries_file("Laser,0.909091\nRS400,1.06383\nTopper,0.732601\n"), times).score()
  expect converted.stdout.lines()[3..].map(line => copy line.words().list()[1])
    == ["Topper", "Laser", "RS400"]
}

test "a handicap of 10 is refused, even if the boat never raced" with scenarios {
  result = Files(entries_file("A,1\nB,10\n"), times_file("1,A,1:00:00\n")).score()
  expect result.exit_code == 1 and result.stdout == ""
  expect result.stderr.starts_with("regatta: entries: line 3: the handicap \"10\" isn't ")
}

test "a handicap just below 10 is accepted" with scenarios {
  stdout = """
    2 boats, 1 race, 0 discards

    Rank  Sail  Name  R1  Gross  Total
    1     B           1       1      1
    2     A           2       2      2

    """
  expect Files(entries_file("A,1\nB,9.999999\n"), times_file("1,A,1:00:00\n1,B,0:05:59\n")).score()
    == CommandResult { stdout }
}

test "an unlikely race number is a column of its own, with no warning" with scenarios {
  result = Files(entries_file("A,1\nB,1\n"), times_file("1,A,1:00:00\n11,B,1:01:00\n")).score()
  expect result.exit_code == 0 and result.stderr == ""
  expect result.stdout.contains("Name  R1     R11    Gross")
}

test "a short line that's hidden by dittos gets a warning" with scenarios {
  example().on_machine(() => {
    write_file("short", "race,sail,ruling,points,note\n1,IRL 8,DSQ,,\"\n1,GBR 12,DNE,\"\n")
    result = run_command("entries times short")
    expect result.exit_code == 0
    expect result.stderr == """
      regatta: warning: short: line 2: a quote here makes one row of 2 lines
      regatta: warning: short: line 2: DNE is in a column that's ignored, and isn't applied

      """
  })
}

test "a ruling that's typed beside a time gets a warning" with scenarios {
  example().on_machine(() => {
    write_file("marked", "race,sail,elapsed,ruling\n1,GBR 12,1:00:00,\n1,IRL 8,0:50:00,DNE\n")
    result = run_command("entries marked")
    expect result.exit_code == 0
    expect result.stderr
      == "regatta: warning: marked: line 3: DNE is in a column that's ignored, and isn't applied\n"
  })
}

test "headings of only spaces are blank, and the cells under them are ignored" with scenarios {
  entries = "sail, handicap, , , name\nA, 1, , , Tern\nB, 1, , , Gull\n"
  times = "race, sail, , , elapsed\n1, A, OCS, , 1:01:00\n1, B, , , 1:00:00\n"
  rulings = "race, sail, ruling, points, , \n"
  stdout = """
    2 boats, 1 race, 0 discards

    Rank  Sail  Name  R1  Gross  Total
    1     B     Gull  1       1      1
    2     A     Tern  2       2      2

    """
  stderr = "regatta: warning: times: line 2: OCS is in a column that's ignored, and isn't applied\n"
  expect each(Files(entries, times), Files(entries, times, rulings)).score()
    == CommandResult { stdout, stderr }
}

test "a series that can't be scored is refused" with scenarios {
  expect example().without_rulings().score("-d 4")
    == refusal(1, "--discards 4 would leave no race to count, in a series of 4")
  expect Files(example_entries, times_file("1,IRL 8,DNF\n"), rulings_file("1,IRL 8,RDG,\n")).score()
    == refusal(1, "IRL 8 has redress in every race, so there's no other race to average")
}

test "a wrong command line exits with 2" with scenarios {
  example().on_machine(() => {
    expect run_command("entries x") == refusal(2, "\"x\": no such file or folder")
    expect run_command("entries times -p DNF=3 -p dnf=4")
      == refusal(2, "--penalty: DNF was given twice")
    for options in ["-d -1", "-d 1 -d 2", "-p DNF", "-p DNF=0", "-p RDG=3"] {
      expect run_command("entries times {options}")
        is CommandResult { exit_code: 2, stdout: "", .. }
    }
  })
}

test "a reader that goes away ends the tool with 141" with scenarios {
  example().on_machine(() => {
    process = start_command("entries times")
    process.close_output()
    expect process.wait_for_exit(1m) == 141
  })
}

// A plain reader, which calls none of the program's code. It's for files that were accepted, and
// one changed byte can't make a pair of quotes. Returns each line's cells by heading, in upper
// case.
fn plain_rows(bytes: [u8]) -> List<Map<Text, Text>> {
  lines = bytes.utf8_lossy()
    .upper_ascii()
    .lines()
    .filter(line => not line.replace(",", "").is_blank())
    .map(line => line.split(',').map(cell => copy unicode.trim(cell)))
  lines[1..].map(cells => Map.of_pairs(List.filled_by(cells.size, i => (lines[0][i], cells[i]))))
}

fn plain_seconds(time: Str) -> Int? {
  var seconds = 0
  for part in time.split(':') { seconds = 60 * seconds + try part.to_int() }
  seconds
}

fn plain_number(cell: Str) -> Int { cell.to_int() else panic("{cell} was taken for a number") }

// Returns a boat's code in a race, or else its seconds, its handicap and any added points.
fn plain_result(entry: Map<Text, Text>, time: Map<Text, Text>?, ruling: Map<Text, Text>?) -> Text {
  if ruling is some(given) and given["RULING"] != "SCP" { return given["RULING"] }
  line = time else return "DNC"
  finish = plain_seconds(line["FINISH"]) else return line["FINISH"]
  start = plain_seconds(line["START"]) else panic("a finish was taken without a start")
  added = if ruling is some(given) { " + {plain_decimal(given["POINTS"])}" } else { "" }
  "{finish - start} x {plain_decimal(entry["HANDICAP"])}{added}"
}

fn plain_decimal(cell: Str) -> F64 { cell.to_float() else panic("{cell} was taken for a number") }

// Returns a line for each boat in each race, such as "IRL 8 R1 3400 x 1.05" or "IRL 8 R3 DNE".
fn results_in_files(files: [List<u8>]) -> List<Text> {
  (entries, times, rulings) = (plain_rows(files[0]), plain_rows(files[1]), plain_rows(files[2]))
  var results = List<Text>(), used = 0
  for race in Set.of(times.map(line => plain_number(line["RACE"]))) {
    for entry in entries {
      time = find_line(times, race, entry["SAIL"])
      ruling = find_line(rulings, race, entry["SAIL"])
      used += Int(time is not none) + Int(ruling is not none)
      results.push("{entry["SAIL"]} R{race} {plain_result(entry, time, ruling)}")
    }
  }

  expect used == times.size + rulings.size
  results.sorted()
}

fn find_line(lines: [Map<Text, Text>], race: Int, sail: Str) -> Map<Text, Text>? {
  try lines.first_where(line => plain_number(line["RACE"]) == race and line["SAIL"] == sail)
}

// Returns the same lines, from the working that --explain printed.
fn results_in_working(stdout: Str) -> List<Text> {
  var results = List<Text>(), sail = ""
  for line in stdout.upper_ascii().lines() {
    words = line.replace(",", "").words().map(word => copy word)
    if line.contains(", RANK ") { sail = words[..2].join(" ") }
    if not line.starts_with("  R") { continue }
    reason = words[if words[2] == "MUST" { 4 } else { 3 }..]
    shown = if plain_seconds(reason[0]) is some(elapsed) {
      added = if reason.find("PLUS") is some(at) { " + {reason[at + 1]}" } else { "" }
      "{elapsed} x {reason[2]}{added}"
    } else {
      reason[0]
    }

    results.push("{sail} {words[0]} {shown}")
  }

  results.sorted()
}

// Runs the example with one of its files replaced. It's either refused, or else every
// line of the files is in the working, and nothing else is.
fn check_damage(file: File, damaged: [u8]) {
  var files = example()
  files.set(file, damaged)
  result = files.score("-d 1 --explain")
  if result.exit_code == 0 {
    expect result.stdout.contains("Total")
    expect results_in_working(result.stdout)
      == results_in_files(File.all.map(name => copy files.get(name)))
  } else {
    expect damaged != example().get(file)
    expect result.exit_code == if damaged.utf8() is none { 2 } else { 1 }
    expect result.stdout == "" and result.stderr.starts_with("regatta: ")
  }
}

// Changes one byte of one file, or truncates the file there.
test "damaged input is scored as it reads, or refused" (file: File, position: u16, new_byte: u8?)
    with scenarios {
  var damaged = copy example().get(file)
  index = Int(position) % damaged.size
  if new_byte is some(byte) { damaged[index] = byte } else { damaged.truncate(index) }
  check_damage(file, damaged)
}

// A drawn byte seldom leaves a file readable, but these often do.
test "a wrong digit or a short file is scored as it reads, or refused" with scenarios {
  file = each(File.all)
  intact = copy example().get(file)
  for index, byte in intact {
    check_damage(file, intact[..index])
    if not byte.is_digit() { continue }
    var damaged = copy intact
    damaged[index] = if byte == '9' { '0' } else { byte + 1 }
    check_damage(file, damaged)
  }
}
