// Proves what a DNE scores, and that it always counts.
part of standings

import ../codes { Code }

// With no points or value of its own, a DNE scores just what a plain DSQ would in a fleet of that
// size, and it's never discarded. `standings` claims `is_row_of` for each row that it returns.
pub proof fn dne_scores_as_dsq_would(
  dne_row: Standing,
  with_dne: Series,
  dsq_row: Standing,
  with_dsq: Series,
  entry: Int,
  r: Int,
  scoring: Scoring,
) {
  require is_row_of(dne_row, entry, with_dne, scoring), is_row_of(dsq_row, entry, with_dsq, scoring)
  require has_plain_penalty(with_dne, entry, r, :dne), has_plain_penalty(with_dsq, entry, r, :dsq)
  require with_dne.boats.size == with_dsq.boats.size, not scoring.penalties.has(:dne)
  claim dne_row.card.scores[r].points == dsq_row.card.scores[r].points
  claim not dne_row.card.scores[r].is_discarded
}

// In the race at position `r`, the boat has that code, and its ruling gave no points.
spec fn has_plain_penalty(series: Series, entry: Int, r: Int, code: Code) -> Bool {
  series.races.get(r) is some(race)
    and race.results.size == series.boats.size
    and race.results.get(entry) is some(sailed)
    and sailed == :penalized(code, none)
}
