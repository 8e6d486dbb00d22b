# Notes

## Open questions

None.

## Rules that must always hold

1. A boat with a lower corrected time takes fewer points for its place, and boats with the same
   corrected time take the same points.
2. A boat drops its worst scores, and no more of them than the scorer allows. A non-excludable
   disqualification is never dropped: the worst eligible score goes in its place.
3. Redress with blank points is the average of the boat's other races, before discards, and never
   includes another redress award, even one with points.
4. A boat's total is the sum of the scores that it counts, and the lowest total wins. A tie goes to
   the better counted scores, best to worst, and then to all scores from the last race backward.
5. The order of the lines in the files never changes the standings.
6. No time or ruling is silently lost. A line that can't be understood, or that contradicts
   another, stops the command, and no standings are printed. What may be a time or a ruling, but
   reads as a note, always gets a warning as set out in README.md and below.
7. Unless its ruling or a value for DNE says otherwise, a DNE scores just what a plain DSQ would,
   and it's still never discarded.
8. No standings are ever printed from entries that have a handicap of 10 or more.
9. Apart from its name, a division that has raced gets exactly the standings that its own lines and
   settings would give if they were run alone. Nothing about another division changes them.
10. When standings are printed, every boat in a division that has raced is in exactly one table.
11. A boat whose redress has points scores exactly those points in that race, and no other boat's
    score changes.
12. Redress with points changes nothing that's printed for a series that has no such ruling.
13. A warning never changes the standings or the exit code.
14. Names that differ only in case, Turkish capitals included, are the same division, boat or
    column.
15. Giving redress to a boat never removes the warning about another boat's lenient penalty.

## Other rules

- Each division is a series of its own, and entries that name no division are one series.
- A series' races are those in which one of its boats has a line in the times, even a DNC. They're
  in the order of their numbers, which may have gaps. To abandon a race, take out its lines. A race
  that nobody finished is still scored.
- A times file with no lines is refused, with or without divisions. So "no races yet" is only
  printed once some other division has raced.
- Two spellings name the same division if they differ only in case, in spaces at their ends, or in
  how an accented letter was typed, as with sail numbers. The one that's first as text is shown.
- Divisions are listed by their names in lower case, as text, so `Class 10` is before `Class 2`.
  There, as in options, I, İ, ı and i all count as i.
- With divisions, if several lines of a file are wrong, the one that's named may not be the first.
- If several divisions can't be scored, the message names the first that would have been listed.
- In an option, a division's name runs to the last `=` of `-d`, or the last `:` before the last `=`
  of `-p`. Giving the same setting twice is refused even if the two values agree.
- An unlikely race number, such as 11 typed for 1, gets no warning, since it shows in the table as a
  column of its own.
- Discards that would leave no race to count are refused, unless the division hasn't raced.
- A ruling for a boat that doesn't exist, or a race that its series didn't have, is refused. So is a
  second entry for a sail number, even in another division, or a second time for a boat in a race.
- A line that gives an elapsed time and a finish is refused unless they agree. A finish that isn't
  after its start is refused, and not taken for the next day.
- A start that's filled in has to be a time, or the same code as the line's result, even if the
  result doesn't need it.
- A quoted cell may have several lines, but is refused if two of them have a whole row's commas,
  counting those before and after the cell. Ditto marks (") would otherwise hide a line. Any other
  row of several lines gets a warning, since a line that's short of cells looks like a note.
- A cell's warnings about codes are in the order of its text, and a code that's in two cells of a
  line gets two. A digit isn't a letter, so `DSQ2` gets one, but an accented letter is, however it
  was typed. The `division` column is an ignored one only if the entries name no division.
- In a note that may hold points, `.5` and `2.` are numbers, and `-2` isn't. `RDG2` needs no space,
  and `RDG 2.0` agrees with 2 points. A number alone right after the points gets its warning even
  if it equals them, since `2,2` may mean 2.2.
- Redress of either form replaces the boat's score even if its own finish was better, and can be
  discarded. It never gets the warning about a lenient penalty.
- Redress with blank points is refused if the boat has redress, of either form, in every race, and
  the message names the boat. Redress with points needs no other race.
- Each redress with points has a footnote, and a boat's averaged races share one, at the first of
  them. They're in the order of the table and then by race, before the footnotes for ties.
- Penalty scores count toward a redress average, even a DNE or a DNC.
- SCP is refused for a boat with no time. Its score isn't capped at a DNF's.
- Only a value for DSQ carries over, and only to DNE, whether it's high or low. A value for DNE
  doesn't set DSQ, one for DNF sets only DNF, and one ruling's own points set no other's. A value
  for DNE is used as given, even if it's below the one for DSQ, or a division has its own for DSQ.
- Two columns with the same heading are refused, even if they'd be ignored, unless it's blank. A
  heading of only spaces is blank. A file may have any number of those, and cells under them are
  ignored cells like any other.
- A penalty that scores better than a finisher's place in its own division is used, with a warning
  on standard error. A boat that has a time and redress of either form is a finisher, and the
  penalty is compared with the points of its place, not of its redress.
- Boats that are level after both tie breaks share the rank. They're listed by sail number, as text,
  and the ranks that they cover are skipped.
- A handicap is above 0 and below 10, with up to 6 decimals, even for a boat that never raced. A
  penalty, or any ruling's points, is above 0 and up to 1,000,000, with up to 1 decimal. A time has
  whole seconds and is under 100,000 hours. Anything else is refused, and never rounded or
  converted.
