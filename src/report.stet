// Writes the standings as a table, in which a boat's scores can be added up by eye.
import unicode { Align }
import ./points { Points, show_points }
import ./race { Outcome, Place }
import ./scorecard { Score }
import ./series { Race }
import ./standings { Standing }

pub fn standings_table(rows: [Standing], races: [Race], discards: Int) -> Text {
  title = "{rows.size.with_noun("boat", "boats")}, {races.size.with_noun("race", "races")}, "
    + discards.with_noun("discard", "discards")
  legend = if discards > 0 { " (in parentheses)" } else { "" }

  var heading: List<Text> = ["Rank", "Sail", "Name"]
  heading.append(races.map(race => "R{race.number}"))
  heading.append(["Gross", "Total"])

  var lines: List<List<Text>> = [heading]
  lines.append(rows.map(row => table_line(row)))
  alignments =
    List.filled_by(races.size + 5, i => if i < races.size + 3 { Align.left } else { Align.right })
  "{title}{legend}\n\n{unicode.format_table(lines, alignments)}"
}

fn table_line(row: Standing) -> List<Text> {
  var cells: List<Text> = [show_place(row.rank), row.boat.sail, row.boat.name]
  for i, score in row.card.scores { cells.push(show_score(score, row.outcomes[i])) }
  cells.push(show_points(row.card.scores.sum(score => score.points)))
  cells.push(show_points(row.card.total))
  cells
}

// A place that's shared is marked, as in 2=.
pub fn show_place(place: Place) -> Text {
  if place.sharing > 1 { "{place.position}=" } else { "{place.position}" }
}

fn show_score(score: Score, outcome: Outcome) -> Text {
  var text = show_points(score.points)
  if outcome.ruling() is some(ruling) { text.add(" {ruling.label()}") }
  if score.is_discarded { "({text})" } else { text }
}
