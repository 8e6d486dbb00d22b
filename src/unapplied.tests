import random
import server/scenarios { CommandResult }
import ./support/drawn { Days, SomeRaces, everyone, number_of_race, sails, series_files }
import ./support/model { Values, race_cell }
import ./support/readers { read_entries, read_rows, read_times }
import ./support/command { File, Files, entries_file, ignored_warning, rulings_file, times_file }

test "a sail number or a longer word that starts like a code gets no warning" {
  fleet = read_entries("sail,handicap\nNSC 7,1\n")
  times = "race,sail,elapsed,note\n1,NSC 7,1:00:00,{each("Retrieved a mark", "Dnešní vítr")}\n"
  division = Division { name: none, fleet, races: read_times(times, fleet) }
  expect unapplied_in_times([read_rows(times, [])], [division]).is_empty()
}

const two_boats = entries_file("A,1\nB,1\n")
const one_race = times_file("1,A,1:00:00\n1,B,1:01:00\n")

test "a code that's further into a note gets a warning, and changes no score" with scenarios {
  note = each("protest upheld: DSQ", "(DSQ)", "(dsq)")
  stdout = """
    2 boats, 1 race, 0 discards

    Rank  Sail  Name  R1  Gross  Total
    1     A           1       1      1
    2     B           2       2      2

    """
  times = "race,sail,elapsed,note\n1,A,1:00:00,{note}\n1,B,1:01:00,helmed by Margaret\n"
  expect Files(two_boats, times).score()
    == CommandResult { stdout, stderr: ignored_warning(:times, 2, "DSQ") }
}

test "a code that the line has doesn't hide another in the same note" with scenarios {
  stdout = """
    2 boats, 1 race, 0 discards

    Rank  Sail  Name  R1     Gross  Total
    1     B           1          1      1
    2     A           3 DSQ      3      3

    """
  rulings = "race,sail,ruling,points,note\n1,A,DSQ,,DSQ at first (dne on appeal)\n"
  expect Files(two_boats, one_race, rulings).score()
    == CommandResult { stdout, stderr: ignored_warning(:rulings, 2, "DNE") }
}

test "a note that repeats a sail number gets no warning, even if that's a code" with scenarios {
  times = "race,sail,elapsed,note\n1,Ret,1:00:00,RET\n"
  rulings = "race,sail,ruling,points,note\n1,Ret,SCP,1,RET\n"
  expect Files(entries_file("Ret,1\n"), times, rulings).score()
    is CommandResult { exit_code: 0, stderr: "", .. }
}

type Word = dnc | dns | ocs | ufd | bfd | nsc | dnf | ret | dsq | dne | scp | rdg

// What else a note is made of. No run of these spells a code that the program scores.
table Filler | text: Str          | is_letters: Bool {
  space      | " "                | false
  wide_space | "\u{a0}"           | false
  bracket    | "("                | false
  slash      | "/"                | false
  underscore | "_"                | false
  dash       | "—"                | false
  digit      | "7"                | false
  emoji      | "\u{26a0}\u{fe0f}" | false
  letter     | "a"                | true
  accented   | "é"                | true
  decomposed | "e\u{301}"         | true
  greek      | "Σ"                | true
  unscored   | "ZFP"              | true
}

type Piece = word(Word, capitals: [Bool; 3]) | filler(Filler)

fn Piece.text(self) -> Text {
  match self {
    :word(word, capitals) => List
      .filled_by(3, i => {
        letter = word.name[i..i + 1]
        if capitals[i] { letter.upper_ascii() } else { copy letter }
      })
      .join("")
    :filler(filler) => filler.text
  }
}

fn is_letters(piece: Piece?) -> Bool {
  match piece {
    some(:word(_, _)) => true
    some(:filler(filler)) => filler.is_letters
    none => false
  }
}

test "each code in a note gets one warning if no letter touches it, and nothing else does" (
  pieces: List<Piece>,
  is_spaced: Bool,
) with scenarios {
  note = if is_spaced { pieces.flat_map(piece => [piece, :filler(:space)]) } else { pieces }
  var seen = List<Word>()
  for i, piece in note {
    :word(word, _) = piece else continue
    if not is_letters(note.get(i - 1)) and not is_letters(note.get(i + 1)) {
      seen.push_unique(word)
    }
  }

  cell = note.map(piece => piece.text()).join("")
  stderr = seen.map(word => ignored_warning(:times, 2, word.name.upper_ascii())).join("")
  expect Files(two_boats, "race,note,sail,elapsed\n1,{cell},A,1:00:00\n1,,B,1:01:00\n").score()
    == CommandResult { stdout: Files(two_boats, one_race).score().stdout, stderr }
}

const two_races = "{one_race}2,A,1:00:00\n2,B,1:01:00\n"

test "points that slip into the note get a warning, and aren't guessed at" with scenarios {
  (line, note) =
    each(("1,A,RDG,", "2"), ("1,A,RDG,", "RDG 2"), ("1,A,SCP,1", "SCP 2"), ("1,A,RDG,2", "5"))
  stdout = Files(two_boats, two_races, rulings_file("{line}\n")).score().stdout
  expect Files(two_boats, two_races, "race,sail,ruling,points,note\n{line},{note}\n").score()
    == CommandResult { stdout, stderr: ignored_warning(:rulings, 2, note) }
}

test "a ruling with points gets a warning in a column that's far from the points" with scenarios {
  stdout = """
    2 boats, 2 races, 0 discards

    Rank  Sail  Name  R1     R2  Gross  Total
    1     A           1 RDG  1       2      2
    2     B           2      2       4      4

    A's redress is the average of 1 other race, before discards: 1 / 1 gives 1.

    """
  expect Files(two_boats, two_races, "note,race,sail,ruling,points\nRDG 2,1,A,RDG,\n").score()
    == CommandResult { stdout, stderr: ignored_warning(:rulings, 2, "RDG 2") }
}

table Amount  | text: Str              | value: F64? {
  blank       | ""                     | none
  two         | "2"                    | 2.0
  padded      | "02.00"                | 2.0
  bare_point  | "2."                   | 2.0
  half        | ".5"                   | 0.5
  twenty      | "20"                   | 20.0
  too_precise | "2.04"                 | 2.04
  zero        | "0"                    | 0.0
  huge        | "99999999999999999999" | 1e20
  point       | "."                    | none
  date        | "6.1.27"               | none
  signed      | "-2"                   | none
  exponent    | "1e1"                  | none
  prose       | "3 boats"              | none
}

type Given = Amount where it is :blank | :two | :padded | :half
type Lead = nothing | own_ruling | other_code | prose
type Gap = Int where 0 <= it <= 2

data Note { lead: Lead, gap: Gap, amount: Amount }

fn Note.text(self, ruling: Word) -> Text {
  lead = match @lead {
    :nothing => ""
    :own_ruling => ruling.name
    :other_code => "OCS"
    :prose => "see {ruling.name}"[..]
  }

  "{lead}{" ".repeat(@gap)}{@amount.text}"
}

test "a number in the rulings gets a warning just if it may be the points, in any order of columns" (
  given: Given,
  notes: [Note; 2],
  has_headings: Bool,
  seed: u64,
) with scenarios {
  ruling = each(Word.rdg, Word.scp, Word.dne)
  points: Amount = if ruling is :scp and given is :blank { :two } else { given }
  var columns: List<(Text, Text, Note?)> = [
    ("race", "1", none),
    ("sail", "A", none),
    ("ruling", ruling.name.upper_ascii(), none),
    ("points", points.text, none),
  ]
  for i, note in notes {
    columns.push((if has_headings { "note {i}" } else { "" }, note.text(ruling), note))
  }

  var rng = random.new(seed)
  rng.shuffle(edit columns)

  var stderr = ""
  for i, (_, cell, drawn) in columns {
    note = drawn else continue
    if note.lead is :other_code { stderr.add(ignored_warning(:rulings, 2, "OCS")) }
    value = note.amount.value else continue
    if (note.lead is :nothing and i > 0 and columns[i - 1].0 == "points")
        or (note.lead is :own_ruling and points.value != value) {
      stderr.add(ignored_warning(:rulings, 2, cell.trim()))
    }
  }

  plain = Files(two_boats, two_races, rulings_file("1,A,{ruling.name},{points.text}\n")).score()
  rulings =
    "{columns.map(column => column.0).join(",")}\n{columns.map(column => column.1).join(",")}\n"
  expect Files(two_boats, two_races, rulings).score()
    == CommandResult { stdout: plain.stdout, stderr: stderr + plain.stderr }
}

test "a number in the times gets no warning, even under headings like the rulings'" with scenarios {
  times = "race,sail,elapsed,ruling,points,note\n1,A,1:00:00,,2,5\n1,B,1:01:00,,,\n"
  expect Files(two_boats, times).score() == Files(two_boats, one_race).score()
}

// What's typed in a column that the command doesn't read, and the rulings that a person sees in it.
table Remark  | text: Str               | rulings: Str {
  nothing     | ""                      | ""
  weather     | "returning wind"        | ""
  about_other | "hit by a DSQ"          | "DSQ"
  appeal      | "DSQ (dne) or else DSQ" | "DSQ DNE"
  dsq         | "DSQ"                   | "DSQ"
  dne         | " dne "                 | "DNE"
  dnf         | "DNF: no mast"          | "DNF"
  ocs         | "OCS"                   | "OCS"
  scp         | "SCP 2"                 | "SCP"
  rdg         | "Rdg"                   | "RDG"
}

// The boat's score in the race that a line is about has that code, or else the line itself has.
fn is_accounted_for(ruling: Str, line: Str, races: [Days]) -> Bool {
  cells = line.split(',').list()
  race = List.filled_by(races.size, i => "{number_of_race(i)}").find(cells[0])
    else panic("the line's race was drawn")
  boat = sails.find(cells[1]) else panic("the line's boat was entered")
  cells[2] == ruling
    or race_cell(races[race], everyone, [:scratch; 4], Values {}, boat).code.trim() == ruling
}

test "a ruling in an ignored column is either in the boat's score, or named in a warning" (
  races: SomeRaces,
  remarks: List<[Remark; 2]>,
  has_headings: Bool,
  seed: u64,
) with scenarios {
  file = each(File.times, File.rulings)
  var files = series_files(races, [:scratch; 4], seed)
  plain = files.score()

  var lines = files.lines(file), warnings = ""
  lines[0].add(if has_headings { ",status,note" } else { ",," })
  for i in 1..lines.size {
    for remark in remarks.get(i - 1) else [Remark.nothing; 2] {
      for ruling in remark.rulings.words() {
        if is_accounted_for(ruling, lines[i], races) { continue }
        warnings.add(ignored_warning(file, i + 1, ruling))
      }

      // The line's own SCP is always for 1.5.
      if remark is :scp and lines[i].split(',').get(2) == "SCP" {
        warnings.add(ignored_warning(file, i + 1, remark.text))
      }

      lines[i].add(",{remark.text}")
    }
  }

  files.set(file, lines.join("\n"))
  marked = files.score()
  expect marked.stderr == warnings + plain.stderr
  expect marked.stdout == plain.stdout and marked.exit_code == plain.exit_code
}

test "headings of only spaces are blank, and the cells under them are ignored" with scenarios {
  entries = "sail, handicap, , , name\nA, 1, , , Tern\nB, 1, , , Gull\n"
  times = "race, sail, , , elapsed\n1, A, OCS, , 1:01:00\n1, B, , , 1:00:00\n"
  rulings = "race, sail, ruling, points, , \n"
  stdout = """
    2 boats, 1 race, 0 discards

    Rank  Sail  Name  R1  Gross  Total
    1     B     Gull  1       1      1
    2     A     Tern  2       2      2

    """
  stderr = ignored_warning(:times, 2, "OCS")
  expect each(Files(entries, times), Files(entries, times, rulings)).score()
    == CommandResult { stdout, stderr }
}

test "with no divisions, a ruling in the division column gets a warning" with scenarios {
  times = "race,sail,elapsed,division\n1,A,1:00:00,Fast\n1,B,1:01:00,scp\n"
  stdout = """
    2 boats, 1 race, 0 discards

    Rank  Sail  Name  R1  Gross  Total
    1     A           1       1      1
    2     B           2       2      2

    """
  expect Files(two_boats, times).score()
    == CommandResult { stdout, stderr: ignored_warning(:times, 3, "SCP") }
}
