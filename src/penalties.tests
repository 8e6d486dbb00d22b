// Runs the command on penalties, to see what each is worth, and above all a DNE.
import server/scenarios { CommandResult }
import ./support/command { Files, entries_file, example, rulings_file, times_file }

test "the scorer gives penalties their values, and the rulings can be left out" with scenarios {
  stdout = example().without_rulings().score("-p dnf=7.5 --penalty DNC=9").stdout
  expect stdout.contains("Dunlin      5   7.5 DNF  4      9 DNC   25.5   25.5\n")
}

// Boats A to E finish every race in that order.
fn five_boats(races: Int, ruling_lines: Str) -> Files {
  var lines = ""
  for race in 1..=races {
    for i, sail in ["A", "B", "C", "D", "E"] { lines.add("{race},{sail},1:0{i}:00\n") }
  }

  Files(entries_file("A,1\nB,1\nC,1\nD,1\nE,1\n"), times_file(lines), rulings_file(ruling_lines))
}

test "a value for DSQ is a DNE's too" with scenarios {
  stdout = """
    5 boats, 2 races, 0 discards

    Rank  Sail  Name  R1      R2  Gross  Total
    1     C           1       3       4      4
    2     D           2       4       6      6
    3     E           3       5       8      8
    4     A           10 DNE  1      11     11
    5     B           10 DSQ  2      12     12

    """
  expect five_boats(2, "1,A,DNE,\n1,B,DSQ,\n").score("-p DSQ=10") == CommandResult { stdout }
}

test "a DNE's own points come first, and then a value for DNE, in any order of options"
    with scenarios {
  options = each("-p DNE=12 -p DSQ=10", "-p DSQ=10 -p DNE=12")
  stdout = """
    5 boats, 1 race, 0 discards

    Rank  Sail  Name  R1       Gross  Total
    1     E           1            1      1
    2     D           6 DNF        6      6
    3     C           7.5 DNE    7.5    7.5
    4     B           10 DSQ      10     10
    5     A           12 DNE      12     12

    """
  expect five_boats(1, "1,A,DNE,\n1,B,DSQ,\n1,C,DNE,7.5\n1,D,DNF,\n").score(options)
    == CommandResult { stdout }
}

test "a value for DNE doesn't set DSQ" with scenarios {
  stdout = """
    5 boats, 1 race, 0 discards

    Rank  Sail  Name  R1      Gross  Total
    1     C           1           1      1
    2     D           2           2      2
    3     E           3           3      3
    4     B           6 DSQ       6      6
    5     A           12 DNE     12     12

    """
  expect five_boats(1, "1,A,DNE,\n1,B,DSQ,\n").score("-p DNE=12") == CommandResult { stdout }
}

test "a value for DNE is used as given, even below the one for DSQ" with scenarios {
  result = five_boats(1, "1,A,DNE,\n1,B,DSQ,\n").score("-p DSQ=10 -p DNE=7")
  expect result.exit_code == 0 and result.stderr == ""
  expect result.stdout.contains("A           7 DNE ")
  expect result.stdout.contains("B           10 DSQ ")
}

test "a DNE at the value for DSQ is kept and averaged, and takes no other ruling's points"
    with scenarios {
  stdout = """
    5 boats, 3 races, 1 discard (in parentheses)

    Rank  Sail  Name  R1        R2   R3         Gross  Total
    1     C           1         (3)  3              7      4
    2     B           (20 DSQ)  2    2             24      4
    3     D           2         (4)  4             10      6
    4     E           3         (5)  5             13      8
    5     A           10 DNE    1    (5.5 RDG)   16.5     11

    A's redress is the average of 2 other races, before discards: 11 / 2 gives 5.5.
    C beats B, also on 4, by counted scores from best to worst: 1, 3 against 2, 2.

    """
  expect five_boats(3, "1,A,DNE,\n1,B,DSQ,20\n3,A,RDG,\n").score("-d 1 -p DSQ=10")
    == CommandResult { stdout }
}

test "a low value for DSQ is a DNE's too, with a warning" with scenarios {
  stdout = """
    5 boats, 1 race, 0 discards

    Rank  Sail  Name  R1       Gross  Total
    1     B           1            1      1
    2     C           2            2      2
    3     A           2.5 DNE    2.5    2.5
    4     D           3            3      3
    5     E           4            4      4

    """
  stderr = "regatta: warning: in race 1, DNE scores better than a boat that finished\n"
  expect five_boats(1, "1,A,DNE,\n").score("-p DSQ=2.5") == CommandResult { stdout, stderr }
}

test "a boat with more discards than eligible scores still counts each DNE" with scenarios {
  times =
    times_file("1,A,1:00:00\n1,B,1:01:00\n2,A,1:00:00\n2,B,1:01:00\n3,A,1:00:00\n3,B,1:01:00\n")
  rulings = rulings_file("1,A,DNE,\n2,A,DNE,\n")
  stdout = """
    2 boats, 3 races, 2 discards (in parentheses)

    Rank  Sail  Name  R1     R2     R3   Gross  Total
    1     B           (1)    1      (2)      4      1
    2     A           3 DNE  3 DNE  (1)      7      6

    """
  expect Files(entries_file("A,1\nB,1\n"), times, rulings).score("-d 2") == CommandResult { stdout }
}

test "an SCP moves neither of two boats that are level overnight" with scenarios {
  entries = "sail,name,handicap\nA,Tern,0.5\nB,Gull,1\nC,Skua,1\n"
  times =
    "race,sail,start,finish\n1,A,23:00:00,25:00:01\n1,B,23:00:00,24:00:01\n1,C,23:00:00,23:59:00\n"
  stdout = """
    3 boats, 1 race, 0 discards

    Rank  Sail  Name  R1     Gross  Total
    1=    A     Tern  2.5      2.5    2.5
    1=    B     Gull  2.5      2.5    2.5
    3     C     Skua  3 SCP      3      3

    A and B share rank 1, since neither tie break separates them.

    A Tern, rank 1=
      R1  2.5  counts  2:00:01 x 0.5 = 1:00:01, shares places 2 to 3
      Total: 2.5 = 2.5

    B Gull, rank 1=
      R1  2.5  counts  1:00:01 x 1 = 1:00:01, shares places 2 to 3
      Total: 2.5 = 2.5

    C Skua, rank 3
      R1  3  counts  0:59:00 x 1 = 0:59:00, place 1, plus 2 for SCP
      Total: 3 = 3

    """
  expect Files(entries, times, rulings_file("1,C,SCP,2\n")).score("-e") == CommandResult { stdout }
}
