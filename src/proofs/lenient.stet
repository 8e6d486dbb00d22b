// Proves which penalties count as lenient, and that redress hides none.
part of lenient

import ../points { Points }
import ../race { Outcome, racing_times }
import ../series { Scoring, Series }
import ../standings { is_redressed, is_row_of }

spec fn beats_a_place(points: Points, times: [Int?]) -> Bool {
  any time in times { beats_time(points, time, times) }
}

// The points are fewer than the middle of the places that the time covers.
spec fn beats_time(points: Points, time: Int?, times: [Int?]) -> Bool {
  own = time else return false
  ahead = times.count(other => other is some(rival) and rival < own)
  level = times.count(other => other is some(rival) and rival == own)
  points.units < 5 * ((ahead + 1) + (ahead + level))
}

spec fn beats_a_row(points: Points, rows: [Standing], r: Int) -> Bool {
  any row in rows {
    row.outcomes.get(r) is some(outcome) and beats_its_place(points, outcome)
  }
}

spec fn beats_its_place(points: Points, outcome: Outcome) -> Bool {
  outcome.place() is some(place) and points.units < 10 * place.position + 5 * (place.sharing - 1)
}

// The rows are one for each boat, with its own scores, as `standings` claims.
spec fn are_rows_of(rows: [Standing], series: Series, scoring: Scoring) -> Bool {
  (every row in rows {
    any entry in 0..series.boats.size { is_row_of(row, entry, series, scoring) }
  })
    and every entry in 0..series.boats.size {
      any row in rows { is_row_of(row, entry, series, scoring) }
    }
}

// A code is lenient in the race at position `r` just if one of its penalties beats the place of a
// boat that has a time, with or without redress.
pub proof fn lenient_means_beating_a_place(
  rows: [Standing],
  series: Series,
  scoring: Scoring,
  r: Int,
  code: Code,
) {
  require are_rows_of(rows, series, scoring), 0 <= r < series.races.size
  claim beats_a_finisher(code, rows, r) == any row in rows {
    row.outcomes[r] is :penalized(given, points)
      and given == code
      and beats_a_place(points, racing_times(series.races[r], series.boats))
  }

  prove every points: Points {
    beats_a_row(points, rows, r)
      == beats_a_place(points, racing_times(series.races[r], series.boats))
  } by {
    rows_have_the_places(rows, series, scoring, r, points)
  }
}

proof fn rows_have_the_places(
  rows: [Standing],
  series: Series,
  scoring: Scoring,
  r: Int,
  points: Points,
) {
  require are_rows_of(rows, series, scoring), 0 <= r < series.races.size
  claim beats_a_row(points, rows, r)
    == beats_a_place(points, racing_times(series.races[r], series.boats))

  times = racing_times(series.races[r], series.boats)
  prove every entry in 0..series.boats.size {
    every row in rows {
      if is_row_of(row, entry, series, scoring) {
        entry < times.size
          and beats_its_place(points, row.outcomes[r]) == beats_time(points, times[entry], times)
      }
    }
  }
}

// A penalty that was lenient still is, whatever redress another boat is given.
pub proof fn redress_hides_no_lenient_penalty(
  row: Standing,
  before: Series,
  again: [Standing],
  after: Series,
  redressed: Int,
  other: Int,
  scoring: Scoring,
  r: Int,
) {
  require is_redressed(before, after, redressed), other != redressed, 0 <= r < before.races.size
  require is_row_of(row, other, before, scoring), are_rows_of(again, after, scoring)
  claim if row.outcomes[r] is :penalized(code, points)
      and beats_a_place(points, racing_times(before.races[r], before.boats)) {
    beats_a_finisher(code, again, r)
  }

  prove racing_times(before.races[r], before.boats) == racing_times(after.races[r], after.boats)

  if row.outcomes[r] is :penalized(code, _) {
    lenient_means_beating_a_place(again, after, scoring, r, code)
  }
}
