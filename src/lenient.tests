// Runs the command on penalties that may beat a finisher.
import server/scenarios { CommandResult }
import ./support/command { Files, entries_file, example, rulings_file, times_file }

test "a penalty that beats a finisher is used, with a warning" with scenarios {
  expect example().without_rulings().score("-p DNF=4").stderr == ""
  result = example().without_rulings().score("-p DNF=3.9")
  expect result.exit_code == 0 and result.stdout.contains("3.9 DNF")
  expect result.stderr
    == "regatta: warning: in race 2, DNF scores better than a boat that finished\n"
}

test "each lenient code gets one warning, for the first race in which it beats a finisher"
    with scenarios {
  // The last finisher is 4th in races 1 and 2, and 3rd in races 3 and 4.
  var files = example()
  files.set(:rulings, rulings_file("4,IRL 8,DSQ,2.9\n3,IRL 8,DSQ,2.9\n1,IRL 8,OCS,4\n"))
  expect files.score("-p DNF=1").stderr == """
    regatta: warning: in race 2, DNF scores better than a boat that finished
    regatta: warning: in race 3, DSQ scores better than a boat that finished

    """
}

const four_boats = entries_file("A,1\nB,1\nC,1\nD,1\n")
const lenient_dnf = "regatta: warning: in race 1, DNF scores better than a boat that finished\n"

test "a penalty that beats a finisher with redress still gets its warning" with scenarios {
  times = times_file("1,A,1:00:00\n1,B,1:01:00\n1,C,1:02:00\n1,D,DNF\n2,C,1:00:00\n")
  result =
    Files(four_boats, times, rulings_file(each("", "1,C,RDG,3\n", "1,C,RDG,\n"))).score("-p DNF=2")
  expect result.exit_code == 0 and result.stderr == lenient_dnf
}

test "a penalty is compared with the finisher's place, and not its redress" with scenarios {
  times = times_file("1,A,1:00:00\n1,B,1:01:00\n1,C,1:02:00\n1,D,DNF\n")
  stdout = """
    4 boats, 1 race, 0 discards

    Rank  Sail  Name  R1       Gross  Total
    1     A           1            1      1
    2     C           1.5 RDG    1.5    1.5
    3     B           2            2      2
    4     D           2.5 DNF    2.5    2.5

    C's redress in race 1 was set at 1.5 by its ruling.

    """
  expect Files(four_boats, times, rulings_file("1,C,RDG,1.5\n")).score("-p DNF=2.5")
    == CommandResult { stdout, stderr: lenient_dnf }
  expect Files(four_boats, times, rulings_file("1,C,RDG,9\n")).score("-p DNF=3").stderr == ""
}
