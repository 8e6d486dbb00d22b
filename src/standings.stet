// Scores a whole series, and keeps the working so that a report can explain each total.
part proofs/dne, proofs/entry_order, proofs/redress

import ./points { Points }
import ./race { Outcome, Place, is_outcome_of, racing_times, score_race }
import ./ranking { Merit, merit }
import ./scorecard { Scorecard, is_card_of, only_one_card }
import ./series { Boat, Race, Scoring, Series }

// `outcomes` and the card's scores are in the order of the races.
pub data Standing { rank: Place, boat: Boat, outcomes: List<Outcome>, card: Scorecard }

pub type Unscorable = too_many_discards(discards: Int, races: Int) | nothing_to_average(sail: Text)

// Returns the standings, with the winner first.
pub fn standings(series: Series, scoring: Scoring) -> List<Standing> {
  claim fails
    == (scoring.discards >= series.races.size
      or any entry in 0..series.boats.size { has_nothing_to_average(series, entry) })

  // There's one row for each boat, and it has that boat's own scores.
  claim if succeeds { is_permutation(result.map(row => row.boat), series.boats) }
  claim if succeeds {
    every row in result {
      any entry in 0..series.boats.size { is_row_of(row, entry, series, scoring) }
    }
  }

  claim if succeeds {
    every entry in 0..series.boats.size {
      any row in result { is_row_of(row, entry, series, scoring) }
    }
  }

  claim if succeeds {
    every row in result { has_right_rank(row, result) }
  }

  claim if succeeds { is_in_rank_order(result) }

  // Nobody is listed below a boat with a higher total.
  claim if succeeds {
    every i in 1..result.size { result[i - 1].card.total <= result[i].card.total }
  }

  if scoring.discards >= series.races.size {
    fail Unscorable.too_many_discards(scoring.discards, series.races.size)
  }

  var rows = rows_as_entered(series, scoring)
  spec entered = rows

  // The sail number only orders the lines of boats that share a rank.
  rows.sort_by(row => (row.rank.position, row.boat.sail[..]))

  // The prover finds this by itself, but only after a long search.
  prove every row in rows { has_right_rank(row, rows) } by {
    reordering_keeps_rank(row, entered, rows)
  }

  prove every i in 1..rows.size { rows[i - 1].card.total <= rows[i].card.total } by {
    lower_total_ranks_higher(rows[i], rows[i - 1], rows)
  }

  rows
}

// The boat needs an average, but has redress in every race.
spec fn has_nothing_to_average(series: Series, entry: Int) -> Bool {
  (any race in series.races { race.results.get(entry) is some(:redress(_, none)) })
    and every race in series.races { race.results.get(entry) is some(:redress(_, _)) }
}

// The row shows the boat at position `entry`, its own outcome in each race, and the card for those.
pub spec fn is_row_of(row: Standing, entry: Int, series: Series, scoring: Scoring) -> Bool {
  series.boats.get(entry) == row.boat
    and row.outcomes.size == series.races.size
    and (every r, race in series.races {
      race.results.get(entry) is some(sailed)
        and is_outcome_of(
          row.outcomes[r],
          row.boat,
          sailed,
          racing_times(race, series.boats),
          scoring,
        )
    })
    and is_card_of(row.card, row.outcomes.map(outcome => outcome.award()), scoring.discards)
}

// A rank is 1 plus the number of boats that beat this one, and is shared with those that are level.
spec fn has_right_rank(row: Standing, rows: [Standing]) -> Bool {
  row.rank.position == 1 + rows.count(other => merit(other.card).beats(merit(row.card)))
    and row.rank.sharing == rows.count(other => merit(other.card) == merit(row.card))
}

// Boats that share a rank are in the order of their sail numbers.
spec fn is_in_rank_order(rows: [Standing]) -> Bool {
  every below, lower in rows {
    every upper in rows[..below] {
      upper.rank.position < lower.rank.position
        or (upper.rank.position == lower.rank.position and upper.boat.sail <= lower.boat.sail)
    }
  }
}

// Returns a row for every boat, in the order of the series' boats.
fn rows_as_entered(series: Series, scoring: Scoring) -> List<Standing> {
  proved require series.races.size > 0
  claim fails == any entry in 0..series.boats.size { has_nothing_to_average(series, entry) }
  claim if succeeds { result.size == series.boats.size }
  claim if succeeds {
    every entry, row in result { is_row_of(row, entry, series, scoring) }
  }

  claim if succeeds {
    every row in result { has_right_rank(row, result) }
  }

  by_race = series.races.map(race => score_race(race, series.boats, scoring))
  var cards = List<Scorecard>()
  for i, boat in series.boats {
    invariant cards.size == i
    invariant every entry in 0..i { not has_nothing_to_average(series, entry) }
    invariant every entry, card in cards {
      is_card_of(card, by_race.map(outcomes => outcomes[entry].award()), scoring.discards)
    }

    card = Scorecard(by_race.map(outcomes => outcomes[i].award()), scoring.discards) catch _ {
      fail Unscorable.nothing_to_average(boat.sail)
    }

    cards.push(card)
  }

  merits = cards.map(card => merit(card))
  spec all_cards = cards
  var rows = List<Standing>()
  for i, card in take cards {
    invariant rows.size == i
    invariant every entry, row in rows { is_row_of(row, entry, series, scoring) }
    invariant every entry, row in rows {
      row.card == all_cards[entry] and row.rank == merits[entry].rank_in(merits)
    }

    rows.push(Standing {
      rank: merits[i].rank_in(merits),
      boat: series.boats[i],
      outcomes: by_race.map(outcomes => outcomes[i]),
      card,
    })
  }

  prove every row in rows { has_right_rank(row, rows) } by { ranks_by_merit(row, rows, merits) }
  rows
}

proof fn ranks_by_merit(row: Standing, rows: [Standing], merits: [Merit]) {
  require merits.size == rows.size, every i, other in rows { merits[i] == merit(other.card) }
  require row.rank == merit(row.card).rank_in(merits)
  claim has_right_rank(row, rows)

  prove merits == rows.map(other => merit(other.card))
}

proof fn reordering_keeps_rank(row: Standing, before: [Standing], after: [Standing]) {
  require is_permutation(before, after), has_right_rank(row, before)
  claim has_right_rank(row, after)
}

proof fn lower_total_ranks_higher(a: Standing, b: Standing, rows: [Standing]) {
  require rows.has(a), has_right_rank(a, rows), has_right_rank(b, rows)
  claim if a.card.total < b.card.total { a.rank.position < b.rank.position }
}
