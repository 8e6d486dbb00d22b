# Regatta series scorer

This command works out the standings of a sailing series, for a club's scorer. You give it the
boats, their times in each race and any rulings, and it prints who won and why. Each boat scores
points for its place in each race, and the lowest total wins. The command only reads the files that
you name, and changes none of them.

## Scoring a series

You need two or three CSV files, which any spreadsheet can save. The folder example/ has a series of
five boats and four races. The **entries** list the boats. A boat's handicap multiplies its time, so
that boats of different speeds can race each other.

    $ head -n 4 example/entries.csv
    sail,name,handicap
    GBR 12,Tern,1.000
    GBR 47,Puffin,0.950
    IRL 8,Shearwater,1.050

The **times** have a line for each boat in each race.

    $ head -n 4 example/times.csv
    race,sail,start,finish
    1,GBR 12,10:00:00,11:00:00
    1,GBR 47,10:00:00,11:04:10
    1,IRL 8,10:00:00,10:56:40

The **rulings** are decisions that override the times. Leave this file out if there are none.

    $ cat example/rulings.csv
    race,sail,ruling,points,note
    3,IRL 8,DNE,,rammed Puffin on purpose
    3,GBR 47,RDG,,lost her mast in that collision
    2,FRA 301,SCP,1,did not sign off

Build the command with `stet build`, which writes tmp/main. Then give it the files in that order.

    $ tmp/main example/entries.csv example/times.csv example/rulings.csv --discards 1
    5 boats, 4 races, 1 discard (in parentheses)

    Rank  Sail     Name        R1   R2       R3       R4     Gross  Total
    1     GBR 12   Tern        (2)  1.5      1        1        5.5    3.5
    2     GBR 47   Puffin      (3)  1.5      2.2 RDG  2        8.7    5.7
    3     IRL 8    Shearwater  1    (3)      6 DNE    3         13     10
    4     FRA 301  Mistral     4    (5 SCP)  2        4         15     10
    5     GBR 96   Dunlin      5    (6 DNF)  3        6 DNC     20     14

    GBR 47's redress is the average of 3 other races, before discards: 6.5 / 3 gives 2.2.
    IRL 8 beats FRA 301, also on 10, by counted scores from best to worst: 1, 3, 6 against 2, 4, 4.

R1 to R4 are the races. Gross is the sum of all of a boat's scores, and Total is the sum of those
that count. The table uses three other ideas:

- A **discard** is one of a boat's worst scores, which is left out of its total. You choose how many
  each boat gets, and they're shown in parentheses.
- **Redress**, shown as RDG, makes up for a race that was spoiled through no fault of the boat's
  own. The boat scores the average of its other races, or else the points that its ruling gives.
- A **penalty** is shown by its [code](#the-codes), such as DNF for a boat that did not finish.

Read any warnings on standard error before you publish, since one may name a ruling that wasn't
applied. If a file has a mistake, the command names its line and prints no standings.

### Options

| Option | Meaning |
|-|-|
| `-d`, `--discards N` | Each boat drops its N worst scores. N is 0 by default, and has to be fewer than the races. |
| `-p`, `--penalty CODE=POINTS` | This sets a penalty's value, as in `-p DNF=8 -p DSQ=10`. |
| `-d NAME=N`, `-p NAME:CODE=POINTS` | These do the same for one [division](#divisions), in place of the general number or value. |
| `-e`, `--explain` | This adds each boat's working: its times, places, discards and the sum of its total. |

The command exits with 1 for a mistake in a file, or a series that can't be scored. It exits with 2
for a wrong option or a file that can't be read, and with 3 if the standings couldn't be written.

## The codes

| Code | Meaning | Where it goes |
|-|-|-|
| DNC | The boat did not come to the start. | Times or rulings |
| DNS | It came, but did not start. | Times or rulings |
| OCS | It was on the course side of the line at the start. | Times or rulings |
| UFD | It was disqualified for starting early under the U flag. | Times or rulings |
| BFD | It was disqualified for starting early under the black flag. | Times or rulings |
| NSC | It did not sail the course. | Times or rulings |
| DNF | It did not finish. | Times or rulings |
| RET | It retired. | Times or rulings |
| DSQ | It was disqualified. | Rulings |
| DNE | It was disqualified, and the score is not excludable, so it can't be discarded. | Rulings |
| SCP | It took a scoring penalty, which adds points to its place. | Rulings |
| RDG | It was given redress. | Rulings |

Each of the first ten is a penalty that replaces the boat's place, so the boats behind it move up.
It scores its ruling's points, or else the value that you gave it with `-p`, or else the number of
entries plus 1. A DNE with no points or value of its own scores what a plain DSQ would. A penalty
that scores better than a finisher's place is called lenient. It's used, but it gets a warning.

SCP and RDG move no other boat, and `-p` can't give them a value.

## The scoring

1. Corrected time is elapsed time multiplied by handicap, to the nearest second. A half rounds up.
2. The lowest corrected time takes 1 point, the next 2, and so on. Boats with the same corrected
   time share the points of their places equally, so two that are level for first take 1.5 each.
3. Redress scores its ruling's points. If those are blank, it averages all of the boat's other
   races, penalties included, before discards and without redress of either form. The average is
   rounded to the nearest tenth, and 0.05 rounds up.
4. The worst scores other than DNE are discarded, the earliest first if they're equal. Redress of
   either form can be discarded.
5. The lowest total wins. A tie goes to the better counted scores, compared from best to worst, and
   then to all scores, discards included, from the last race backward. Boats that are still level
   share a rank, shown as `1=`.

## The files

Each file is CSV in UTF-8, with a heading line. Lines and columns can be in any order, other columns
are ignored, and case doesn't matter in headings, sail numbers or codes.

**The entries** have the columns `sail`, `handicap` and, if you like, `name` and `division`. The
handicap is a factor such as 0.953. It has to be above 0 and below 10, with at most 6 decimals, or
the entries are refused. For a Portsmouth number, enter 1000 divided by it. For a US Portsmouth
number, enter 100 divided by it.

**The times** have `race` (a number), `sail`, and either `elapsed` or `start` and `finish`. Times
are H:MM:SS, and 1:10 the next morning is 25:10:00. In place of an elapsed time or a finish, you can
write any of the first eight codes. A boat with no line in a race is scored DNC.

**The rulings** have `race`, `sail`, `ruling` and `points`. The ruling is any of the codes, and a
boat can have one in each race.

| Ruling | What goes in `points` |
|-|-|
| A penalty, such as DSQ | Leave it blank for the usual value, or give this ruling's own. |
| SCP | Give the points to add to the boat's place. |
| RDG | Leave it blank for an average, or give the exact points to score. |

So `3,GBR 47,RDG,` gives an average. `3,GBR 47,RDG,2` gives 2 points, even if the boat's own finish
was better, and even in a series of one race. The table shows that as `2 RDG`, with a footnote:

    GBR 47's redress in race 3 was set at 2 by its ruling.

## Divisions

To score several divisions from one set of files, give the entries a `division` column. Once any
boat names a division, every boat has to. A name is any text, and case doesn't matter in it. A sail
number is still entered only once.

    $ head -n 4 example/divisions/entries.csv
    sail,name,handicap,division
    GBR 12,Tern,0.95,Cruisers
    IRL 8,Shearwater,1.05,Cruisers
    1402,Zip,1.06,Fast

    $ head -n 4 example/divisions/times.csv
    race,sail,elapsed
    1,GBR 12,1:30:00
    1,IRL 8,1:25:00
    1,1402,0:40:00

    $ tmp/main example/divisions/entries.csv example/divisions/times.csv -d Fast=1
    Cruisers: 2 boats, 2 races, 0 discards

    Rank  Sail    Name        R1  R3     Gross  Total
    1     GBR 12  Tern        1   1          2      2
    2     IRL 8   Shearwater  2   3 DNC      5      5

    Fast: 3 boats, 3 races, 1 discard (in parentheses)

    Rank  Sail  Name   R1   R2       R3   Gross  Total
    1     1402  Zip    (2)  1        1        4      2
    2     977   Flash  1    2        (3)      6      3
    3     215   Dart   3    (4 DNF)  2        9      5

    Juniors: 1 boat, no races yet

Each division is a series of its own, with its own places, ties, redress, discards and ranks. Its
default penalty is its own entries plus 1. Its races are those in which one of its boats has a line
in the times, so the cruisers above have no race 2, and no DNC for it. A ruling for a race that the
boat's division didn't have is refused.

The times and the rulings need no `division` column. If they have one, each cell has to be blank or
name the boat's own division.

`-d N` and `-p CODE=POINTS` apply to every division. `-d NAME=N` and `-p NAME:CODE=POINTS` replace
them for one, whatever their order, as in `-d 1 -d Cruisers=0 -p 'PY<=1100:DNF=8'`. A division's
value for DSQ carries over to DNE only if neither it nor the general options give one for DNE.
Naming a division that no boat is in, or giving the same setting twice, exits with 2.

Divisions are listed by name. If any can't be scored, the message names it, and none is printed.

## Limits

- There's no warning for an unlikely time or handicap, or for a file that has lost its last lines.
- Nor is there one for a sail number that's mistyped as another division's boat. A `division` column
  in the times catches that.
- A `fleet` column in the entries is ignored, and so is `points` or `handicap` in the times.
- `GBR 1` and `GBR1` are two boats.
- The warning for a lenient penalty names only the first race in which each code is lenient.
- Rounding to the second can tie two boats on the same handicap, though one finished first.

## The fine print

### Spellings

In headings, sail numbers and divisions, I, İ, ı and i count as one letter, so `Kış 1` is `KIŞ 1`.
Other accents, and spaces inside a name, still count, so `Σκάφη` and `ΣΚΑΦΗ` are two divisions.

### Rulings in notes

A cell in an ignored column of the times or the rulings changes no score. But it gets a warning for
each different code in it, in capitals or not, that no letter touches. So `protest upheld: DSQ` and
`(dsq)` get one, and `Margaret` doesn't:

    regatta: warning: times.csv: line 2: DSQ is in a column that's ignored, and isn't applied

There's none for a code that the line, or the boat's score in that race, already has. Codes that the
program doesn't score, such as DGM and ZFP, get none either.

In the rulings, an ignored cell also gets that warning, with its text, if it's either:

- only a number, in the column right after `points`, as in `1,A,RDG,,2`, or `1,A,RDG,2,5` for 2.5
- only the line's own ruling and then a number, such as `RDG 2`, unless the line's points are that
  number

A number here is digits, with or without a decimal point. The points are never guessed at, so the
score stays as it is. Points that are written any other way, such as `RDG for 2 points`, or a number
alone in another column, get no warning.

## What's proved, and what's tested

In short, the scoring is proved for every series, and so is the way that the files' lines reach it.
What the text of a file or an option means, and all that's printed, are only tested.

### Proved of the scoring

- **Places.** Corrected times and places follow rules 1 and 2 of [the scoring](#the-scoring). A boat
  with a penalty other than SCP takes no place, and SCP adds its points to that boat alone.
- **Penalties.** Each has the value that's given under [the codes](#the-codes).
- **Redress.** It follows rule 3. Given in place of what the times say, it changes no other boat's
  places, scores, discards or total, though it can change their ranks.
- **Discards.** They follow rule 4, so a DNE always counts. A boat drops as many scores as it's
  allowed, or all that it can if those are fewer, and its total is the sum of the rest.
- **Ranks.** They follow rule 5. Each boat has one row, with its own scores, in order of rank.
- **Order.** Once the files are read, the order of the boats changes nothing in the standings, nor
  whether the series can be scored.
- **Refusals.** Scoring is refused only if the discards leave no race, or if a boat needs an average
  but has redress in every race.
- **Lenient penalties.** One is found just if it beats the place of a finisher, even one with
  redress. So redress for one boat never hides another's lenient penalty.

### Proved of files that are accepted

These proofs start once a file has been split into lines and cells.

- **Entries.** Each line is one boat, with its own sail number and a handicap below 10.
- **Times.** Each line gives its own boat's result in its own race, and a boat with no line is DNC.
  The races are those that the lines name, in order of number.
- **Rulings.** Each is applied to its own boat and race, with any points, and changes no other
  result. No boat has two rulings in a race, or two times.
- **Divisions.** Each boat is in just the division that its entry names, and each line goes to its
  boat's division. A division that has raced is scored, or refused, as it would be alone with its
  own settings, or else the general ones. One that hasn't raced is never refused.
- **The command.** It scores just what it read, with the rulings applied. It prints no standings
  until every file has been accepted and every division scored.

The proofs are about runs that the checks at run time don't stop. Those check indexes, the overflow
of sums, and a few facts such as that each race has a result for every boat.

### Only tested

- **Reading.** Tests cover splitting a file into cells, what a cell's text means, each boat's name,
  and which files and lines are accepted or refused. Random files have stray quotes, damaged bytes,
  and wrong or repeated lines. A damaged file that's accepted is compared with a second reader.
- **Order.** That the order of a file's lines changes nothing is tested by shuffling them.
- **Spellings.** Tests cover which spellings are the same sail number, division or heading. The
  proofs take that as given.
- **The command line.** Tests cover what each option means, which file is which, and the exit codes.
- **The output.** The tables, the footnotes, the working and the warnings about lenient penalties
  and notes are compared, apart from spacing, with a separate model on random series of four boats.
  Each division's table is also compared with a run of its own lines alone.
- **Size.** A script checks the scores of 2,000 boats over 100 races, in up to 2,000 divisions or
  with 200,000 rulings. Timed by hand, each run takes about a second. The time grows with the square
  of the largest division, to 3 seconds for 8,000 boats, or 13 if they're all level.

## Working on the program

Run `stet prove` to check the proofs, and `stet test --scripts` to run the tests. NOTES.md has the
rules that must always hold, and the small ones that this page leaves out.

Each module in src/ begins by saying what it holds, and src/proofs/ has the longer proofs. A file of
tests is named for its module or its subject. src/support/ has what the tests share: the helper that
runs the command, the random series, the model and the second reader. The scripts are in test/.
