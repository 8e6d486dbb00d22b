// Tests the command line, the exit codes, and how a message names its file.
import server/scenarios { CommandResult, run_command, start_command, write_file }
import ./support/command { Files, entries_file, example, refusal, rulings_file, times_file }

test "a mistake in a file is named, and no standings are printed" with scenarios {
  example().on_machine(() => {
    write_file("typo", "race,sail,ruling,points\n1,GBR 21,DSQ,\n")
    expect run_command("entries times typo")
      == refusal(1, "typo: line 2: GBR 21 isn't in the entries")
    expect run_command("times entries")
      == refusal(1, "times: line 1: the heading has no column named handicap")
  })
}

test "a short line that's hidden by dittos gets a warning" with scenarios {
  example().on_machine(() => {
    write_file("short", "race,sail,ruling,points,note\n1,IRL 8,DSQ,,\"\n1,GBR 12,DNE,\"\n")
    result = run_command("entries times short")
    expect result.exit_code == 0
    expect result.stderr == """
      regatta: warning: short: line 2: a quote here makes one row of 2 lines
      regatta: warning: short: line 2: DNE is in a column that's ignored, and isn't applied

      """
  })
}

test "a ruling that's typed beside a time gets a warning" with scenarios {
  example().on_machine(() => {
    write_file("marked", "race,sail,elapsed,ruling\n1,GBR 12,1:00:00,\n1,IRL 8,0:50:00,DNE\n")
    result = run_command("entries marked")
    expect result.exit_code == 0
    expect result.stderr
      == "regatta: warning: marked: line 3: DNE is in a column that's ignored, and isn't applied\n"
  })
}

test "a series that can't be scored is refused" with scenarios {
  expect example().without_rulings().score("-d 4")
    == refusal(1, "--discards 4 would leave no race to count, in a series of 4")

  var files = example()
  files.set(:times, times_file("1,IRL 8,DNF\n"))
  files.set(:rulings, rulings_file("1,IRL 8,RDG,\n"))
  expect files.score()
    == refusal(1, "IRL 8 has redress in every race, so there's no other race to average")
}

test "a wrong command line exits with 2" with scenarios {
  example().on_machine(() => {
    expect run_command("entries x") == refusal(2, "\"x\": no such file or folder")
    expect run_command("entries times -p DNF=3 -p dnf=4")
      == refusal(2, "--penalty: DNF was given twice")
    for options in ["-d -1", "-d 1 -d 2", "-p DNF", "-p DNF=0", "-p RDG=3"] {
      expect run_command("entries times {options}")
        is CommandResult { exit_code: 2, stdout: "", .. }
    }
  })
}

test "SCP can't be given a value, and the message lists the codes that can" with scenarios {
  known = "DNC, DNS, OCS, UFD, BFD, NSC, DNF, RET, DSQ, DNE"
  files = Files(entries_file("A,1\nB,1\n"), times_file("1,A,1:00:00\n1,B,1:01:00\n"))
  expect files.score("-p SCP=2") == refusal(2, "--penalty: \"SCP\" isn't one of {known}")
}

test "a reader that goes away ends the tool with 141" with scenarios {
  example().on_machine(() => {
    process = start_command("entries times")
    process.close_output()
    expect process.wait_for_exit(1m) == 141
  })
}
