// Runs the command on the examples that README.md shows.
import server/scenarios { CommandResult }
import ./support/command { Files, example }

// These scores were worked out by hand.
const example_table = """
  5 boats, 4 races, 1 discard (in parentheses)

  Rank  Sail     Name        R1   R2       R3       R4     Gross  Total
  1     GBR 12   Tern        (2)  1.5      1        1        5.5    3.5
  2     GBR 47   Puffin      (3)  1.5      2.2 RDG  2        8.7    5.7
  3     IRL 8    Shearwater  1    (3)      6 DNE    3         13     10
  4     FRA 301  Mistral     4    (5 SCP)  2        4         15     10
  5     GBR 96   Dunlin      5    (6 DNF)  3        6 DNC     20     14

  GBR 47's redress is the average of 3 other races, before discards: 6.5 / 3 gives 2.2.
  IRL 8 beats FRA 301, also on 10, by counted scores from best to worst: 1, 3, 6 against 2, 4, 4.

  """

test "the example's standings" with scenarios {
  expect example().score("--discards 1") == CommandResult { stdout: example_table }
}

test "--explain adds each boat's working" with scenarios {
  stdout = example().score("-d 1 --explain").stdout
  expect stdout.starts_with(example_table)
  expect stdout.contains("""
    IRL 8 Shearwater, rank 3
      R1  1  counts      0:56:40 x 1.05 = 0:59:30, place 1
      R2  3  discarded   0:55:30 x 1.05 = 0:58:17, place 3
      R3  6  must count  DNE, disqualified, and not excludable
      R4  3  counts      0:49:30 x 1.05 = 0:51:59, place 3
      Total: 1 + 6 + 3 = 10
    """)
  expect stdout.contains("R2  1.5  counts     1:00:00 x 0.95 = 0:57:00, shares places 1 to 2\n")
  expect stdout.contains("R3  2.2  counts     RDG, the average of the races without redress\n")
  expect stdout.contains("R2  5  discarded  1:08:20 x 0.9 = 1:01:30, place 4, plus 1 for SCP\n")
}

const divided_entries: [u8] = embed "../example/divisions/entries.csv"
const divided_times: [u8] = embed "../example/divisions/times.csv"

test "the standings of the example with divisions" with scenarios {
  stdout = """
    Cruisers: 2 boats, 2 races, 0 discards

    Rank  Sail    Name        R1  R3     Gross  Total
    1     GBR 12  Tern        1   1          2      2
    2     IRL 8   Shearwater  2   3 DNC      5      5

    Fast: 3 boats, 3 races, 1 discard (in parentheses)

    Rank  Sail  Name   R1   R2       R3   Gross  Total
    1     1402  Zip    (2)  1        1        4      2
    2     977   Flash  1    2        (3)      6      3
    3     215   Dart   3    (4 DNF)  2        9      5

    Juniors: 1 boat, no races yet

    """
  expect Files(divided_entries, divided_times).score("-d Fast=1") == CommandResult { stdout }
}
