# Notes

## Open questions

- **What does redress give a boat that has no other race to average?** The spec doesn't say, and
  any figure would be invented. For now the command refuses, and names the boat and the race.
- **What if the discards would leave no race to count?** Every total would be 0, and the last race
  alone would decide the trophy. For now the command refuses.
- **Do penalty scores count toward a redress average?** The spec leaves out only other redress, so
  they do, even a non-excludable disqualification and a race that the boat didn't come to.
- **Who wins if both tie breaks leave boats level?** Nothing is left but the order of the input or
  the sail numbers, so they share the rank, and the club decides about the trophy.

## Rules that must always hold

1. A boat with a lower corrected time takes fewer points for its place, and boats with the same
   corrected time take the same points.
2. A boat drops its worst scores, and no more of them than the scorer allows. A non-excludable
   disqualification is never dropped: the worst eligible score goes in its place.
3. Redress is the average of the boat's other races, before discards, and never includes another
   redress award.
4. A boat's total is the sum of the scores that it counts, and the lowest total wins. A tie goes to
   the better counted scores, best to worst, and then to all scores from the last race backward.
5. The order of the lines in the files never changes the standings.
6. No time or ruling is silently lost. A line that can't be understood, or that contradicts
   another, stops the command, and no standings are printed.
