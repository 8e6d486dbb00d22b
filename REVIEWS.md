# Reviews

## 2027-01-06, at 4662917

I found two small bugs in reading the files, and none in the scoring. Both use these times:

    race,sail,elapsed
    1,A,1:01:00
    1,B,1:00:00

### Bugs

**1. A division with a Turkish name is split in two by case, and has two winners.** The entries are:

    sail,handicap,division
    A,1,Yarış
    B,1,YARIŞ

- Right: one division, with B first and A second. `YARIŞ` is `Yarış` in capitals. README.md says
  that a name is any text and that case doesn't matter in it, and NOTES.md agrees.
- Seen: `YARIŞ: 1 boat` and `Yarış: 1 boat`, each with its boat ranked 1. It exits with 0, and gives
  no warning. `Gezgin` and `GEZGİN` are split too, while `Große é` and `GROSSE É` are one division.

**2. Two blank headings are refused, if each is typed as a space.** The entries are:

    sail, handicap, , , name
    A, 1, , , Tern
    B, 1, , , Gull

- Right: standings, with B first. NOTES.md allows a repeated heading if it's blank. Spaces around
  other headings are ignored, and the file is accepted with one such column, or with the heading
  `sail, handicap,,, name`.
- Seen: `line 1: two columns have the same name`, and exit 1.

### For the owner to decide

I saw each of these. They follow the written rules, but could hurt a user. All but the last exit
with 0.

- **A ruling in a note can go unmentioned.** `DSQ` beside a time gets a warning, but `(DSQ)`,
  `protest upheld: DSQ`, `DGM` and `ZFP` get none, and the boat keeps its place.
- **Points that slip into the note column are ignored, with no warning.** Under
  `race,sail,ruling,points,note`, both `1,A,RDG,,2` and `1,A,RDG,,RDG 2` give an average, and
  `1,A,SCP,1,SCP 2` adds only 1. With a decimal comma, `1,A,RDG,2,5` scores 2.
- **Names that look the same can be different divisions.** `Class 1` with a no-break space or two
  spaces gets a table and a winner of its own, with no warning. Likewise `GBR 1` and `GBR1` can both
  be entered, which raises every default penalty by 1.
- **Divisions are merged if the entries call their column `fleet`.** There's no warning, even when
  the times have a `division` column that names several.
- **Only the first lenient penalty of each code is named.** `1,A,DSQ,1` and `2,A,DSQ,1` get one
  warning, for race 1, so one that's meant hides a later slip.
- **An unlikely time gets no warning.** A boat whose start is typed as 11:00:00, when the others'
  is 10:00:00, wins in two minutes. `58:10:00` for 58 minutes is taken as 58 hours.
- **A file that's cut short may be scored.** A lost last line of the times becomes DNC, and
  `1,A,RDG,2` without its last character becomes an average.
- **A lighter penalty can cost more than a graver one.** With three boats, `1,A,SCP,5` gives the
  winner 6 while a DNF scores 4. With `-p DNF=10` alone, a DNE still scores 4.
- **A real note of two lines can be refused,** as when its second is `Rules 10, 11, 14, 15, 18`.

Race 11 typed for 1, a DNE value below DSQ's, and a ruling that dittos hide with only a warning all
behave as NOTES.md says. The owner has already settled those.

### What else I tried

- About 5,000 drawn series against a model of my own in exact fractions, with divisions, many ties,
  both forms of redress, each division's own options, and shuffled lines and columns. The tables,
  the footnotes and which series are refused all agreed.
- 5,000 damaged or shortened copies of the example. None panicked, or printed standings and failed.
- The limits of points, times, handicaps and race numbers, odd options, byte-order marks, CR LF,
  other encodings, control characters, and a file that's doubled or given in the wrong place.
- A link, a pipe, a folder, the program's own output as input, and a full disk.
- 2,000 boats over 100 races took 0.2 to 1.3 s, and 20 boats over 10,000 races 1.8 s. 8,000 boats
  over 100 races took 1.3 s, or 13 s if all were level, which no real series would be.
