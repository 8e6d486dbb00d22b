// Runs the command on names that are typed in a different way each time they're used.
import random
import server/scenarios { CommandResult }
import ./support/command { Files, divided_entries_file, refusal, times_file }

test "a Turkish division has one table, and an option can name it in any case" with scenarios {
  entries = divided_entries_file("A,1,Yarış\nB,1,YARIŞ\nC,1,Gezgin\nD,1,GEZGİN\n")
  times =
    times_file("1,A,1:01:00\n1,B,1:00:00\n1,C,1:00:00\n1,D,1:01:00\n2,A,1:01:00\n2,B,1:00:00\n")
  stdout = """
    GEZGİN: 2 boats, 1 race, 0 discards

    Rank  Sail  Name  R1  Gross  Total
    1     C           1       1      1
    2     D           2       2      2

    YARIŞ: 2 boats, 2 races, 1 discard (in parentheses)

    Rank  Sail  Name  R1   R2  Gross  Total
    1     B           (1)  1       2      1
    2     A           (2)  2       4      2

    """
  expect Files(entries, times).score("-d yarış=1") == CommandResult { stdout }
}

test "Turkish capitals match in sail numbers and headings" with scenarios {
  entries = "SAİL,HANDİCAP,DİVİSİON\nKIŞ 1,1,Fast\nB,1,Fast\n"
  times = "race,sail,elapsed\n1,Kış 1,1:00:00\n1,B,1:01:00\n"
  stdout = """
    Fast: 2 boats, 1 race, 0 discards

    Rank  Sail   Name  R1  Gross  Total
    1     KIŞ 1        1       1      1
    2     B            2       2      2

    """
  expect Files(entries, times).score() == CommandResult { stdout }
}

// Each letter has all the ways to type it. They're in the order in which divisions are listed.
table Letter | spellings: Str {
  h          | "h H"
  i          | "i I ı İ I\u{307} i\u{307}"
  j          | "j J"
  i_acute    | "í Í i\u{301} ı\u{301} İ\u{301}"
  s_cedilla  | "ş Ş S\u{327}"
  z_dot      | "ż Ż z\u{307}"
  alpha_mark | "ά Ά"
  alpha      | "α Α"
  i_low_dot  | "ị Ị ı\u{323} İ\u{323}"
}

type Name = List<Letter> where 1 <= it.size <= 3

fn spell(name: [Letter], edit rng: random.Rng) -> Text {
  var text = ""
  for letter in name {
    ways = letter.spellings.words().list()
    text.add(ways[rng.below(ways.size)])
  }

  text
}

fn spell_heading(heading: Str, edit rng: random.Rng) -> Text {
  heading.replace("i", spell([:i], edit rng))
}

test "names with the same letters are one division, and others aren't" (drawn: [Name; 3], seed: u64)
    with scenarios {
  var rng = random.new(seed)
  names = [drawn[0], drawn[0], drawn[1], drawn[2]]
  typed = names.map(name => spell(name, edit rng))
  var entries = spell_heading("sail,handicap,division\n", edit rng)
  var times = spell_heading("race,sail,finish,division\n", edit rng)
  for boat, name in names {
    entries.add("{boat},1,{typed[boat]}\n")
    for race in [1, 2] { times.add("{race},{boat},DNF,{spell(name, edit rng)}\n") }
  }

  var titles = List<Text>()
  for name in Set.of(names).keys().sorted_by(name => name.map(letter => Int(letter))) {
    own = [0, 1, 2, 3].filter(boat => names[boat] == name).map(boat => typed[boat]).sorted()
    discards = if name == names[0] { "1 discard (in parentheses)" } else { "0 discards" }
    titles.push("{own[0]}: {own.size.with_noun("boat", "boats")}, 2 races, {discards}")
  }

  options = "-d {spell(names[0], edit rng)}=1 -p {spell(names[0], edit rng)}:DNF=77"
  result = Files(entries, times, "race,sail,ruling,points\n").score(options)
  expect result.exit_code == 0 and result.stderr == ""
  expect result.stdout.lines().filter(line => line.contains(" races, ")).map(line => copy line)
    == titles
  expect result.stdout.count("(77 DNF)") == names.count(name => name == names[0])
}

test "sail numbers with the same letters are one boat, and others aren't" (
  first: Name,
  other: Name?,
  seed: u64,
) with scenarios {
  var rng = random.new(seed)
  second = other else first
  division = each("", "Fast")
  (a, b) = (spell(first, edit rng), spell(second, edit rng))
  entries = "sail,handicap,division\n{a},1,{division}\n{b},1,{division}\n"
  result = Files(
    entries,
    "race,sail,elapsed\n1,{spell(first, edit rng)},1:00:00\n1,{spell(second, edit rng)},1:01:00\n",
    spell_heading("race,sail,ruling,points\n", edit rng) + "1,{spell(first, edit rng)},DSQ,\n",
  ).score()

  if first == second {
    expect result == refusal(1, "entries: line 3: {b} is already entered, on line 2")
  } else {
    times = "race,sail,elapsed\n1,{a},1:00:00\n1,{b},1:01:00\n"
    expect result.exit_code == 0
    expect result == Files(entries, times, "race,sail,ruling,points\n1,{a},DSQ,\n").score()
  }
}
