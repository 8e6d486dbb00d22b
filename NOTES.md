# Notes

## Open questions

None.

## Rules that must always hold

1. A boat with a lower corrected time takes fewer points for its place, and boats with the same
   corrected time take the same points.
2. A boat drops its worst scores, and no more of them than the scorer allows. A DNE is never
   dropped: the worst eligible score goes in its place.
3. A DNE scores its ruling's points, or else the value for DNE, or else just what a plain DSQ would,
   however high or low each is. No other value carries over, to another code or to another ruling.
4. Redress replaces the boat's score, even if its own finish was better. With points, it scores
   exactly those. Without, it's the average of the boat's other races, before discards, and never
   includes redress of either form. It changes no other boat's score, and never removes the warning
   about another boat's lenient penalty.
5. A boat's total is the sum of the scores that it counts, and the lowest total wins. A tie goes to
   the better counted scores, best to worst, and then to all scores from the last race backward.
6. The order of the lines in the files never changes the standings.
7. No time or ruling is silently lost. A line that can't be understood, or that contradicts
   another, stops the command, and no standings are printed. What may be a time or a ruling, but
   reads as a note, always gets a warning as set out in README.md and below.
8. A warning never changes the standings or the exit code.
9. No standings are ever printed from entries that have a handicap of 10 or more.
10. Apart from its name, a division that has raced gets exactly the standings that its own lines and
    settings would give if they were run alone. Nothing about another division changes them.
11. When standings are printed, every boat in a division that has raced is in exactly one table.
12. Names that differ only in case, Turkish capitals included, are the same division, boat or
    column.

## Other rules

These are the rules that neither SPEC.md nor README.md gives.

### Files

- Two columns with the same heading are refused, even if they'd be ignored. But any number of
  headings may be blank or only spaces, and the cells under them are ignored like any other.
- A quoted cell may have several lines, but is refused if two of them have a whole row's commas,
  counting those before and after the cell. Ditto marks (") would otherwise hide a line. Any other
  row of several lines gets a warning, since a line that's short of cells looks like a note.
- Spaces at the ends of a name don't count, and nor does the way that an accented letter was typed.
- A handicap has to be within its limits even if the boat never raced. A penalty's value, or any
  ruling's points, is above 0 and up to 1,000,000, with up to 1 decimal. A time has whole seconds
  and is under 100,000 hours. Anything else is refused, and never rounded or converted.
- A times file with no lines is refused, with or without divisions. So is a second time for a boat
  in a race.
- A line that gives an elapsed time and a finish is refused unless they agree. A finish that isn't
  after its start is refused, and not taken for the next day.
- A start that's filled in has to be a time, or the same code as the line's result, even if the
  result doesn't need it.
- A time or a ruling for a boat that isn't entered is refused. So is a ruling for a race that isn't
  in the times, and SCP for a boat with no time.

### Scoring

- Any line in the times makes a race, even a DNC, so a race that nobody finished is still scored. To
  abandon a race, take out its lines.
- Races are in the order of their numbers, which may have gaps. So 11 typed for 1 gets a column of
  its own, and no warning.
- The score of an SCP isn't capped at a DNF's.
- To be lenient, a penalty has to beat a finisher in its own division. If that boat has redress, it
  has to beat the points of its place, and not of its redress. Redress itself is never lenient.
- Boats that share a rank are listed by sail number, as text, and the ranks that they cover are
  skipped.
- Each redress with points has a footnote, and a boat's averaged races share one, at the first of
  them. They're in the order of the table and then by race, before the footnotes for ties.
- If a boat has no race to average for its redress, the refusal names the boat.

### Divisions

- Of a division's spellings, the one that's first as text is shown.
- Divisions are listed by their names in lower case, as text, so `Class 10` is before `Class 2`.
  There, as in options, I, İ, ı and i all count as i.
- A division that hasn't raced may have any number of discards.
- With divisions, if several lines of a file are wrong, the one that's named may not be the first.
- If several divisions can't be scored, the message names the first that would have been listed.
- In an option, a division's name runs to the last `=` of `-d`, or the last `:` before the last `=`
  of `-p`. Giving the same setting twice is refused even if the two values agree.
- If the entries name no division, a `division` column in the other files is an ignored one.

### Rulings in notes

- A cell's warnings about codes are in the order of its text, and a code that's in two cells of a
  line gets two. A digit isn't a letter, so `DSQ2` gets one, but an accented letter is, however it
  was typed.
- In a note that may hold points, `.5` and `2.` are numbers, and `-2` isn't. `RDG2` needs no space,
  and `RDG 2.0` agrees with 2 points. A number alone right after the points gets its warning even
  if it equals them, since `2,2` may mean 2.2.
