// Runs the command on rulings of redress that give their own points.
import server/scenarios { CommandResult }
import ./support/command { Files, entries_file, refusal, rulings_file, times_file }

const two_boats = entries_file("A,1\nB,1\n")
const three_boats = entries_file("A,1\nB,1\nC,1\n")

test "the boat scores its points and keeps its place, with no warning" with scenarios {
  times =
    times_file("1,A,1:00:00\n1,B,1:01:00\n1,C,1:02:00\n2,A,1:00:00\n2,B,1:20:00\n2,C,1:25:00\n")
  stdout = """
    3 boats, 2 races, 0 discards

    Rank  Sail  Name  R1  R2     Gross  Total
    1     A           1   1          2      2
    2     B           2   1 RDG      3      3
    3     C           3   3          6      6

    B's redress in race 2 was set at 1 by its ruling.

    """
  expect Files(three_boats, times, rulings_file("2,B,RDG,1\n")).score() == CommandResult { stdout }
}

test "the points replace a code or a missing line, and can be discarded" with scenarios {
  times = times_file(
    "1,A,1:00:00\n1,B,1:01:00\n1,C,DNF\n"
      + "2,A,1:00:00\n2,B,1:01:00\n2,C,0:59:00\n"
      + "10,A,1:00:00\n10,B,1:01:00\n"
  )
  stdout = """
    3 boats, 3 races, 1 discard (in parentheses)

    Rank  Sail  Name  R1       R2   R10        Gross  Total
    1     A           1        (2)  1              4      2
    2     C           1.5 RDG  1    (2.5 RDG)      5    2.5
    3     B           2        (3)  2              7      4

    C's redress in race 1 was set at 1.5 by its ruling.
    C's redress in race 10 was set at 2.5 by its ruling.

    """
  expect Files(three_boats, times, rulings_file("10,C,RDG,2.5\n1,C,RDG,1.5\n")).score("-d 1")
    == CommandResult { stdout }
}

test "the points need no other race, and the working gives their reason" with scenarios {
  times = times_file("1,A,1:00:00\n1,B,RET\n")
  stdout = """
    2 boats, 1 race, 0 discards

    Rank  Sail  Name  R1     Gross  Total
    1=    A           1          1      1
    1=    B           1 RDG      1      1

    B's redress in race 1 was set at 1 by its ruling.
    A and B share rank 1, since neither tie break separates them.

    A, rank 1=
      R1  1  counts  1:00:00 x 1 = 1:00:00, place 1
      Total: 1 = 1

    B, rank 1=
      R1  1  counts  RDG, set by its ruling
      Total: 1 = 1

    """
  expect Files(two_boats, times, rulings_file("1,B,RDG,1\n")).score("-e")
    == CommandResult { stdout }
}

test "the points replace a better finish, and count in a tie break" with scenarios {
  times = times_file("1,A,1:00:00\n1,B,1:01:00\n1,C,1:02:00\n2,A,1:00:00\n2,B,DNF\n2,C,1:02:00\n")
  stdout = """
    3 boats, 2 races, 0 discards

    Rank  Sail  Name  R1     R2     Gross  Total
    1     B           2      2 RDG      4      4
    2     A           4 RDG  1          5      5
    3     C           3      2          5      5

    B's redress is the average of 1 other race, before discards: 2 / 1 gives 2.
    A's redress in race 1 was set at 4 by its ruling.
    A beats C, also on 5, by counted scores from best to worst: 1, 4 against 2, 3.

    """
  expect Files(three_boats, times, rulings_file("1,A,RDG,4\n2,B,RDG,\n")).score()
    == CommandResult { stdout }
}

test "a boat's footnotes go by race, and its average leaves out redress with points"
    with scenarios {
  times = times_file("1,A,DNF\n2,A,DNF\n3,A,DNF\n4,A,DNF\n5,A,1:00:00\n")
  result =
    Files(two_boats, times, rulings_file("4,A,RDG,\n3,A,RDG,2\n2,A,RDG,\n1,A,RDG,7\n")).score()
  expect result.stdout.ends_with("""


    A's redress in race 1 was set at 7 by its ruling.
    A's redress is the average of 1 other race, before discards: 1 / 1 gives 1.
    A's redress in race 3 was set at 2 by its ruling.

    """)
}

test "an average's footnote is at its first race, even if that's ruled last" with scenarios {
  times = times_file([1, 2, 3, 4].map(race => "{race},A,1:00:00\n{race},B,1:01:00\n").join(""))
  rulings = rulings_file("4,B,RDG,\n2,B,RDG,7\n1,B,RDG,\n")
  stdout = """
    2 boats, 4 races, 0 discards

    Rank  Sail  Name  R1     R2     R3  R4     Gross  Total
    1     A           1      1      1   1          4      4
    2     B           2 RDG  7 RDG  2   2 RDG     13     13

    B's redress is the average of 1 other race, before discards: 2 / 1 gives 2.
    B's redress in race 2 was set at 7 by its ruling.

    """
  expect Files(two_boats, times, rulings).score() == CommandResult { stdout }
}

test "an average is refused if the only other race has redress with points" with scenarios {
  times = times_file("1,A,DNF\n2,A,DNF\n")
  expect Files(two_boats, times, rulings_file("1,A,RDG,2\n2,A,RDG,\n")).score()
    == refusal(1, "A has redress in every race, so there's no other race to average")
}

test "points outside the limits are refused by file and line" with scenarios {
  times = times_file("1,A,1:00:00\n1,B,1:01:00\n1,C,1:02:00\n")
  message = "rulings: line 3: the points \"2.25\" isn't a number above 0 and up to 1000000, "
    + "with at most 1 decimal"
  expect Files(three_boats, times, rulings_file("1,A,RDG,2\n1,B,RDG,2.25\n")).score()
    == refusal(1, message)
}
