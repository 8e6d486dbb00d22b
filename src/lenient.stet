// Warns of a penalty that scores better than a finisher's place. Its value is the scorer's to
// choose, but that one is probably a slip.
part proofs/lenient

import ./codes { Code }
import ./series { Race }
import ./standings { Standing }

// Returns a warning for each lenient code, with the first race in which it's lenient.
pub fn lenient_penalties(rows: [Standing], races: [Race]) -> List<Text> {
  var warnings = List<Text>()
  for code in Code.all {
    for i, race in races {
      if not beats_a_finisher(code, rows, i) { continue }
      warnings.push("in race {race.number}, {code.label()} scores better than a boat that finished")
      break
    }
  }

  warnings
}

// `r` is the race's position. A boat with redress is a finisher if it took a place.
fn beats_a_finisher(code: Code, rows: [Standing], r: Int) -> Bool {
  require every row in rows { 0 <= r < row.outcomes.size }
  claim result == any row in rows {
    row.outcomes[r] is :penalized(given, points) and given == code and beats_a_row(points, rows, r)
  }

  race = rows.map(row => row.outcomes[r])
  last_place = race.filter_map(outcome => outcome.place()?.points()).max() else return false
  race.any(
    outcome => outcome is :penalized(given, points) and given == code and points < last_place
  )
}
