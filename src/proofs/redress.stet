// Proves what redress does to the boat that gets it, and that it harms no other. `standings` claims
// `is_row_of` for each row that it returns.
part of standings

// The boat scores just the points that its ruling gives, whatever it did in the race at position
// `r`, and that score can be discarded.
pub proof fn redress_scores_its_points(
  row: Standing,
  series: Series,
  entry: Int,
  r: Int,
  points: Points,
  scoring: Scoring,
) {
  require is_row_of(row, entry, series, scoring), 0 <= r < series.races.size
  require series.races[r].results.get(entry) is some(:redress(_, given)) and given == points
  claim row.card.scores[r].points == points and row.card.scores[r].is_excludable
}

// The two series differ only in that the boat at position `entry` was given redress, of either form
// and in any of the races. It keeps any time, as `ruled_result` claims.
pub spec fn is_redressed(before: Series, after: Series, entry: Int) -> Bool {
  before.boats == after.boats
    and before.races.size == after.races.size
    and every r, race in before.races {
      race.results.size == after.races[r].results.size and every i, sailed in race.results {
        ruled = after.races[r].results[i]
        ruled == sailed
          or (i == entry and ruled is :redress(elapsed, _) and elapsed == sailed.elapsed())
      }
    }
}

// Any other boat has the same places, scores, discards and total as it would have had.
pub proof fn redress_changes_no_other_score(
  row: Standing,
  before: Series,
  again: Standing,
  after: Series,
  redressed: Int,
  other: Int,
  scoring: Scoring,
) {
  require is_redressed(before, after, redressed), other != redressed
  require is_row_of(row, other, before, scoring), is_row_of(again, other, after, scoring)
  claim row.outcomes == again.outcomes and row.card == again.card

  prove every r, race in before.races {
    racing_times(race, before.boats) == racing_times(after.races[r], after.boats)
  }

  prove every r in 0..before.races.size { row.outcomes[r] == again.outcomes[r] }

  only_one_card(
    row.card,
    again.card,
    row.outcomes.map(outcome => outcome.award()),
    scoring.discards,
  )
}
