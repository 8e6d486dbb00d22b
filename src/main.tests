// These tests run the real main on a simulated machine.
import server/scenarios { CommandResult, run_command, start_command, write_file }

const example_entries: [u8] = embed "../example/entries.csv"
const example_times: [u8] = embed "../example/times.csv"
const example_rulings: [u8] = embed "../example/rulings.csv"

// Runs a test's commands on a machine that has the example's files.
fn with_example(scene: fn()) {
  scenarios.run(main, autostart: false, () => {
    write_file("entries", example_entries)
    write_file("times", example_times)
    write_file("rulings", example_rulings)
    scene()
  })
}

fn refusal(exit_code: u8, message: Str) -> CommandResult {
  CommandResult { exit_code, stderr: "regatta: {message}\n" }
}

// These scores were worked out by hand.
const example_table = """
  5 boats, 4 races, 1 discard (in parentheses)

  Rank  Sail     Name        R1   R2       R3       R4     Gross  Total
  1     GBR 12   Tern        (2)  1.5      1        1        5.5    3.5
  2     GBR 47   Puffin      (3)  1.5      2.2 RDG  2        8.7    5.7
  3     IRL 8    Shearwater  1    (3)      6 DNE    3         13     10
  4     FRA 301  Mistral     4    (5 SCP)  2        4         15     10
  5     GBR 96   Dunlin      5    (6 DNF)  3        6 DNC     20     14

  GBR 47's redress is the average of 3 other races, before discards: 6.5 / 3 gives 2.2.
  IRL 8 beats FRA 301, also on 10, by counted scores from best to worst: 1, 3, 6 against 2, 4, 4.

  """

test "the example's standings" with scenarios {
  with_example(() => {
    expect run_command("entries times rulings --discards 1")
      == CommandResult { stdout: example_table }
  })
}

test "--explain adds each boat's working" with scenarios {
  with_example(() => {
    stdout = run_command("entries times rulings -d 1 --explain").stdout
    expect stdout.starts_with(example_table)
    expect stdout.contains("""
      IRL 8 Shearwater, rank 3
        R1  1  counts      0:56:40 x 1.05 = 0:59:30, place 1
        R2  3  discarded   0:55:30 x 1.05 = 0:58:17, place 3
        R3  6  must count  DNE, disqualified, and not excludable
        R4  3  counts      0:49:30 x 1.05 = 0:51:59, place 3
        Total: 1 + 6 + 3 = 10
      """)
    expect stdout.contains("R2  1.5  counts     1:00:00 x 0.95 = 0:57:00, shares places 1 to 2\n")
    expect stdout.contains("R3  2.2  counts     RDG, the average of the races without redress\n")
    expect stdout.contains("R2  5  discarded  1:08:20 x 0.9 = 1:01:30, place 4, plus 1 for SCP\n")
  })
}

test "the scorer gives penalties their values, and the rulings can be left out" with scenarios {
  with_example(() => {
    stdout = run_command("entries times -p dnf=7.5 --penalty DNC=9").stdout
    expect stdout.contains("Dunlin      5   7.5 DNF  4      9 DNC   25.5   25.5\n")
  })
}

test "a penalty that beats a finisher is used, with a warning" with scenarios {
  with_example(() => {
    expect run_command("entries times -p DNF=4").stderr == ""
    result = run_command("entries times -p DNF=3.9")
    expect result.exit_code == 0 and result.stdout.contains("3.9 DNF")
    expect result.stderr
      == "regatta: warning: in race 2, DNF scores better than a boat that finished\n"
  })
}

test "a mistake in a file is named, and no standings are printed" with scenarios {
  with_example(() => {
    write_file("typo", "race,sail,ruling,points\n1,GBR 21,DSQ,\n")
    expect run_command("entries times typo")
      == refusal(1, "typo: line 2: GBR 21 isn't in the entries")
    expect run_command("times entries")
      == refusal(1, "times: line 1: the heading has no column named handicap")
  })
}

test "a series that can't be scored is refused" with scenarios {
  with_example(() => {
    expect run_command("entries times -d 4")
      == refusal(1, "--discards 4 would leave no race to count, in a series of 4")
    write_file("first", "race,sail,elapsed\n1,IRL 8,DNF\n")
    write_file("redress", "race,sail,ruling,points\n1,IRL 8,RDG,\n")
    expect run_command("entries first redress")
      == refusal(1, "IRL 8 has redress in every race, so there's no other race to average")
  })
}

test "a wrong command line exits with 2" with scenarios {
  with_example(() => {
    expect run_command("entries x") == refusal(2, "\"x\": no such file or folder")
    expect run_command("entries times -p DNF=3 -p dnf=4")
      == refusal(2, "--penalty: DNF was given twice")
    for options in ["-d -1", "-d 1 -d 2", "-p DNF", "-p DNF=0", "-p RDG=3"] {
      expect run_command("entries times {options}")
        is CommandResult { exit_code: 2, stdout: "", .. }
    }
  })
}

test "a reader that goes away ends the tool with 141" with scenarios {
  with_example(() => {
    process = start_command("entries times")
    process.close_output()
    expect process.wait_for_exit(1m) == 141
  })
}

table ExampleFile | bytes: [u8] {
  entries         | example_entries
  times           | example_times
  rulings         | example_rulings
}

// Changes one byte of one file, or truncates the file there.
test "damaged input is scored or refused" (file: ExampleFile, position: u16, new_byte: u8?)
    with scenarios {
  var damaged = copy file.bytes
  index = Int(position) % damaged.size
  if new_byte is some(byte) { damaged[index] = byte } else { damaged.truncate(index) }
  with_example(() => {
    write_file(file.name, damaged)
    result = run_command("entries times rulings -d 1")
    if result.exit_code == 0 {
      expect result.stdout.contains("Total")
    } else {
      expect result.exit_code == if damaged.utf8() is none { 2 } else { 1 }
      expect result.stdout == "" and result.stderr.starts_with("regatta: ")
    }
  })
}
