// Says how the scores and the ranks came about, so that a competitor can check them.
import printf
import ./points { Points, show_points }
import ./ranking { merit }
import ./standings { Standing }

// Returns a line for each boat with redress, and for each tie. They follow the table.
pub fn footnotes(rows: [Standing]) -> Text {
  var notes = rows.filter_map(row => redress_note(row))
  for i in 1..rows.size {
    if rows[i - 1].card.total == rows[i].card.total { notes.push(tie_note(rows[i - 1], rows[i])) }
  }

  if notes.is_empty() { return "" }
  "\n{notes.map(note => printf.replace_control_chars(note)).join("\n")}\n"
}

fn redress_note(row: Standing) -> Text? {
  if not row.outcomes.has(:redress) { return none }
  average = row.card.average
  others = average.races.with_noun("other race", "other races")
  "{row.boat.sail}'s redress is the average of {others}, before discards: "
    + "{show_points(average.sum)} / {average.races} gives {show_points(average.points())}."
}

// The two boats have the same total, and `upper` is listed just above `lower`.
fn tie_note(upper: Standing, lower: Standing) -> Text {
  (ours, theirs) = (merit(upper.card), merit(lower.card))
  if ours == theirs {
    return "{upper.boat.sail} and {lower.boat.sail} share rank {upper.rank.position}, "
      + "since neither tie break separates them."
  }

  reason = if ours.counted_best_first != theirs.counted_best_first {
    "counted scores from best to worst: {compare(ours.counted_best_first, theirs.counted_best_first)}"
  } else {
    "all scores from the last race backward: {compare(ours.all_last_first, theirs.all_last_first)}"
  }

  "{upper.boat.sail} beats {lower.boat.sail}, also on {show_points(ours.total)}, by {reason}."
}

fn compare(ours: [Points], theirs: [Points]) -> Text { "{list(ours)} against {list(theirs)}" }

fn list(scores: [Points]) -> Text { scores.map(points => show_points(points)).join(", ") }
