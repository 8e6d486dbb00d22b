# Reviews

## 2027-01-06, at 4662917

I found two small bugs in reading the files, and none in the scoring. Both use these times:

    race,sail,elapsed
    1,A,1:01:00
    1,B,1:00:00

### Bugs

**1. A division with a Turkish name is split in two by case, and has two winners.** The entries are:

    sail,handicap,division
    A,1,Yarış
    B,1,YARIŞ

- Right: one division, with B first and A second. `YARIŞ` is `Yarış` in capitals. README.md says
  that a name is any text and that case doesn't matter in it, and NOTES.md agrees.
- Seen: `YARIŞ: 1 boat` and `Yarış: 1 boat`, each with its boat ranked 1. It exits with 0, and gives
  no warning. `Gezgin` and `GEZGİN` are split too, while `Große é` and `GROSSE É` are one division.

**2. Two blank headings are refused, if each is typed as a space.** The entries are:

    sail, handicap, , , name
    A, 1, , , Tern
    B, 1, , , Gull

- Right: standings, with B first. NOTES.md allows a repeated heading if it's blank. Spaces around
  other headings are ignored, and the file is accepted with one such column, or with the heading
  `sail, handicap,,, name`.
- Seen: `line 1: two columns have the same name`, and exit 1.

### For the owner to decide

I saw each of these. They follow the written rules, but could hurt a user. All but the last exit
with 0.

- **A ruling in a note can go unmentioned.** `DSQ` beside a time gets a warning, but `(DSQ)`,
  `protest upheld: DSQ`, `DGM` and `ZFP` get none, and the boat keeps its place.
- **Points that slip into the note column are ignored, with no warning.** Under
  `race,sail,ruling,points,note`, both `1,A,RDG,,2` and `1,A,RDG,,RDG 2` give an average, and
  `1,A,SCP,1,SCP 2` adds only 1. With a decimal comma, `1,A,RDG,2,5` scores 2.
- **Names that look the same can be different divisions.** `Class 1` with a no-break space or two
  spaces gets a table and a winner of its own, with no warning. Likewise `GBR 1` and `GBR1` can both
  be entered, which raises every default penalty by 1.
- **Divisions are merged if the entries call their column `fleet`.** There's no warning, even when
  the times have a `division` column that names several.
- **Only the first lenient penalty of each code is named.** `1,A,DSQ,1` and `2,A,DSQ,1` get one
  warning, for race 1, so one that's meant hides a later slip.
- **An unlikely time gets no warning.** A boat whose start is typed as 11:00:00, when the others'
  is 10:00:00, wins in two minutes. `58:10:00` for 58 minutes is taken as 58 hours.
- **A file that's cut short may be scored.** A lost last line of the times becomes DNC, and
  `1,A,RDG,2` without its last character becomes an average.
- **A lighter penalty can cost more than a graver one.** With three boats, `1,A,SCP,5` gives the
  winner 6 while a DNF scores 4. With `-p DNF=10` alone, a DNE still scores 4.
- **A real note of two lines can be refused,** as when its second is `Rules 10, 11, 14, 15, 18`.

Race 11 typed for 1, a DNE value below DSQ's, and a ruling that dittos hide with only a warning all
behave as NOTES.md says. The owner has already settled those.

### What else I tried

- About 5,000 drawn series against a model of my own in exact fractions, with divisions, many ties,
  both forms of redress, each division's own options, and shuffled lines and columns. The tables,
  the footnotes and which series are refused all agreed.
- 5,000 damaged or shortened copies of the example. None panicked, or printed standings and failed.
- The limits of points, times, handicaps and race numbers, odd options, byte-order marks, CR LF,
  other encodings, control characters, and a file that's doubled or given in the wrong place.
- A link, a pipe, a folder, the program's own output as input, and a full disk.
- 2,000 boats over 100 races took 0.2 to 1.3 s, and 20 boats over 10,000 races 1.8 s. 8,000 boats
  over 100 races took 1.3 s, or 13 s if all were level, which no real series would be.

## 2027-01-06, a second look, at 00d6af1

The code is as it was for the review above, so I looked where that one didn't. I found one small
bug, a missing warning, and none in the scoring.

### Bug

**3. A lenient penalty gets no warning if the finishers that it beats all have redress.** A, B, C
and D are entered, each with a handicap of 1. The option is `-p DNF=2`, and the other files are:

    race,sail,elapsed
    1,A,1:00:00
    1,B,1:01:00
    1,C,1:02:00
    1,D,DNF

    race,sail,ruling,points
    1,C,RDG,3

- Right: the warning `in race 1, DNF scores better than a boat that finished`. NOTES.md promises it
  for a penalty that scores better than a finisher's place. C finished third, and a boat with
  redress still takes its place. Redress itself never gets the warning, but this one is for D's DNF.
- Seen: D's `2 DNF` ranks above C's `3 RDG`, with exit 0 and no warning. There's none with
  `1,C,RDG,` either, given a second race to average. It does come with no ruling, or `1,C,SCP,1`.

### For the owner to decide

I saw each of these. They follow the written rules, but could hurt a user. All but the last exit
with 0, and show no warning.

- **A mistyped sail number can change another division's winner.** Boats 11 and 12 are Fast, and 21
  and 22 are Slow. Slow sails only race 1, which 22 wins. If 21 is typed for 12 in race 2, Slow
  gains that race, 22 gets a DNC, and 21 wins. Nothing checks it unless the times name the division.
- **An unlikely handicap decides the race,** and the table doesn't show handicaps. `0.0953` typed
  for `0.953` turns last into first. Portsmouth numbers entered as 1.100, 0.940 and 1.365 reverse
  the race, as 1100, 940 and 1365 did before those were refused.
- **Boats on the same handicap can tie though one finished first.** On 0.733, both 1:00:01 and
  1:00:02 round to 0:44:00, so each boat scores 1.5. On a handicap of 1 they wouldn't tie.
- **A `points` or `handicap` column in the times is ignored.** With three boats, `1,A,DNF,10` under
  `race,sail,elapsed,points` scores 4. A handicap that's given for one race changes nothing.
- **A Hebrew or Arabic name can make its row's scores read backward.** The bytes are right. But laid
  out by Unicode's rules for text direction (I used FriBidi), the row `C  نورس  (3)  1  1  5  2` has
  its total first, and then the gross, R3, R2, R1 and the name. Also, an invisible direction mark in
  a name is printed as `�` in a division's title and in the working, though not in the table.
- **A Greek division is split by writing it in capitals,** which drop the accent. `Σκάφη` and
  `ΣΚΑΦΗ` each get a winner. To a user this is bug 1 again, but the names differ in more than case.
- **Lost warnings still exit with 0.** With `2>/dev/full`, the warning about a DSQ that wasn't
  applied is lost. Lost standings exit with 3.
- **Some ordinary files are refused with a message that's little help.** A line of only spaces has
  "a different number of cells than the header". A file with semicolons "has no column named sail".
  One `é` in Windows-1252 exits with 2, and names no line.

### What else I tried

- The working from `--explain`, and the warnings for lenient penalties, against a model of my own on
  3,000 drawn series of up to 12 boats and 12 races. They had every code, starts and finishes,
  overnight races and close ties. All of the working agreed, and the warnings differed only by bug 3.
- The line numbers in messages, on 2,000 drawn files with blank lines, CR LF and notes of several
  lines. All were right.
- All 1,940 ways to put up to four ditto marks in three rulings. None lost a ruling unrefused.
- 2,875 letters beyond ASCII in divisions' names, in each case and with accents typed both ways.
  Only the `ı` of bug 1 was split. Also wide, long and combined characters in boats' names.
- Numbers such as `.5`, `+1`, `1e0` and `"0,953"`, joined options, divisions named `-30ft` and `=x`,
  and a file name that isn't UTF-8.
- Input that stalls for 35 s, slow readers of both outputs, and closed standard streams.
- A million blank rows, 16,384 columns, an 8 MB note, 200,000 warnings, 2,000 divisions that each
  have their own options, and 2,000 boats over 100 races with `-e -d 99`. Each took under a second.
