// Says how the scores and the ranks came about, so that a competitor can check them.
import printf
import unicode
import ./clock { show_time }
import ./points { Points, show_points }
import ./race { Outcome }
import ./ranking { merit }
import ./report { show_place }
import ./scorecard { Score }
import ./series { Boat, Race }
import ./standings { Standing }

// Returns the lines about each boat's redress, and then one for each tie. They follow the table.
pub fn footnotes(rows: [Standing], races: [Race]) -> Text {
  var notes = rows.flat_map(row => redress_notes(row, races))
  for i in 1..rows.size {
    if rows[i - 1].card.total == rows[i].card.total { notes.push(tie_note(rows[i - 1], rows[i])) }
  }

  if notes.is_empty() { return "" }
  "\n{notes.map(note => printf.replace_control_chars(note)).join("\n")}\n"
}

// They're in the order of the races. The averaged races share one note, at the first of them.
fn redress_notes(row: Standing, races: [Race]) -> List<Text> {
  first_averaged = row.outcomes.find_where(outcome => outcome is :redress(_, none))
  var notes = List<Text>()
  for i, outcome in row.outcomes {
    if outcome is :redress(_, some(points)) {
      notes.push(set_points_note(row.boat, races[i], points))
    } else if first_averaged == i {
      notes.push(average_note(row))
    }
  }

  notes
}

fn set_points_note(boat: Boat, race: Race, points: Points) -> Text {
  "{boat.sail}'s redress in race {race.number} was set at {show_points(points)} by its ruling."
}

fn average_note(row: Standing) -> Text {
  average = row.card.average
  others = average.races.with_noun("other race", "other races")
  "{row.boat.sail}'s redress is the average of {others}, before discards: "
    + "{show_points(average.sum)} / {average.races} gives {show_points(average.points())}."
}

// The two boats have the same total, and `upper` is listed just above `lower`.
fn tie_note(upper: Standing, lower: Standing) -> Text {
  (ours, theirs) = (merit(upper.card), merit(lower.card))
  if ours == theirs {
    return "{upper.boat.sail} and {lower.boat.sail} share rank {upper.rank.position}, "
      + "since neither tie break separates them."
  }

  reason = if ours.counted_best_first != theirs.counted_best_first {
    "counted scores from best to worst: {compare(ours.counted_best_first, theirs.counted_best_first)}"
  } else {
    "all scores from the last race backward: {compare(ours.all_last_first, theirs.all_last_first)}"
  }

  "{upper.boat.sail} beats {lower.boat.sail}, also on {show_points(ours.total)}, by {reason}."
}

fn compare(ours: [Points], theirs: [Points]) -> Text { "{list(ours)} against {list(theirs)}" }

fn list(scores: [Points]) -> Text { scores.map(points => show_points(points)).join(", ") }

// Returns one boat's races, each with its points and the reason for them, and then their sum.
pub fn working(row: Standing, races: [Race]) -> Text {
  var lines = List<List<Text>>()
  for i, score in row.card.scores {
    lines.push([
      "  R{races[i].number}",
      show_points(score.points),
      treatment(score),
      reason_for(row.outcomes[i], row.boat),
    ])
  }

  counted = row.card.scores.filter(score => not score.is_discarded)
  sum = counted.map(score => show_points(score.points)).join(" + ")
  title = printf.replace_control_chars("{row.boat.sail} {row.boat.name}".trim_end())
  "{title}, rank {show_place(row.rank)}\n{unicode.format_table(lines, [:left, :right])}"
    + "  Total: {sum} = {show_points(row.card.total)}\n"
}

fn treatment(score: Score) -> Str {
  if score.is_discarded {
    "discarded"
  } else if score.is_excludable {
    "counts"
  } else {
    "must count"
  }
}

fn reason_for(outcome: Outcome, boat: Boat) -> Text {
  match outcome {
    :placed(finish, scp) => {
      factor = boat.handicap.text().without_trailing_zeros()
      var reason = "{show_time(finish.elapsed)} x {factor} = {show_time(finish.corrected)}, "
      place = finish.place
      reason.add(
        if place.sharing == 1 {
          "place {place.position}"
        } else {
          "shares places {place.position} to {place.position + place.sharing - 1}"
        }
      )
      if scp is some(added) { reason.add(", plus {show_points(added)} for SCP") }
      reason
    }
    :penalized(code, _) => "{code.label()}, {code.meaning}"
    :redress(_, some(_)) => "RDG, set by its ruling"
    :redress(_, none) => "RDG, the average of the races without redress"
  }
}
