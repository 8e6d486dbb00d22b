// Proves that the order in which the boats were entered changes nothing in the standings.
part of standings

// `order` has each position of `listed` once, and `relisted` has the items at those positions.
pub spec fn is_relisting<T: Exact>(listed: [T], relisted: [T], order: [Int]) -> Bool {
  is_permutation(order, range_list(0, listed.size))
    and relisted.size == order.size
    and every at, from in order {
      0 <= from < listed.size and identical(relisted[at], listed[from])
    }
}

// The two series differ only in the order of their boats.
pub spec fn is_same_series(listed: Series, relisted: Series, order: [Int]) -> Bool {
  is_relisting(listed.boats, relisted.boats, order)
    and listed.races.size == relisted.races.size
    and every r, race in listed.races {
      is_relisting(race.results, relisted.races[r].results, order)
    }
}

// The standings are the same, row for row, and a row has the boat's rank and its outcome in each
// race. `fleet_from` refuses a repeated sail number.
pub proof fn entry_order_changes_no_row(
  listed: Series,
  relisted: Series,
  order: [Int],
  scoring: Scoring,
) {
  require is_same_series(listed, relisted, order)
  require listed.boats.all_distinct(boat => boat.sail)
  claim if standings(listed, scoring) returns rows and standings(relisted, scoring) returns again {
    rows == again
  }

  if standings(listed, scoring) returns rows and standings(relisted, scoring) returns again {
    if rows_as_entered(listed, scoring) returns entered
        and rows_as_entered(relisted, scoring) returns reentered {
      same_rows(entered, reentered, listed, relisted, order, scoring)
      relisting_is_permutation(entered, reentered, order)
      prove is_permutation(rows, entered)
      prove is_permutation(again, reentered)
      prove entered.all_distinct(row => row.boat.sail)
      permutation_distinct(entered, reentered, row => row.boat.sail)
      permutation_distinct(again, reentered, row => row.boat.sail)
      only_one_order(rows, again)
    }
  }
}

// The proof above is only about a series that's scored in both orders. This one adds that the order
// never decides whether it can be scored.
pub proof fn entry_order_causes_no_refusal(
  listed: Series,
  relisted: Series,
  order: [Int],
  scoring: Scoring,
) {
  require is_same_series(listed, relisted, order)
  claim if standings(listed, scoring) returns _ { not (standings(relisted, scoring) fails) }

  prove every at, from in order {
    if has_nothing_to_average(relisted, at) { has_nothing_to_average(listed, from) }
  }
}

proof fn same_rows(
  rows: [Standing],
  again: [Standing],
  listed: Series,
  relisted: Series,
  order: [Int],
  scoring: Scoring,
) {
  require is_same_series(listed, relisted, order)
  require rows.size == listed.boats.size, again.size == relisted.boats.size
  require every entry, row in rows {
    is_row_of(row, entry, listed, scoring) and has_right_rank(row, rows)
  }

  require every entry, row in again {
    is_row_of(row, entry, relisted, scoring) and has_right_rank(row, again)
  }

  claim is_relisting(rows, again, order)

  prove every at, from in order {
    again[at].outcomes == rows[from].outcomes and again[at].card == rows[from].card
  } by {
    same_scores(rows[from], again[at], at, listed, relisted, order, scoring)
  }

  relisting_is_permutation(rows.map(row => row.card), again.map(row => row.card), order)
  prove every at, from in order { again[at].rank == rows[from].rank } by {
    same_rank(rows[from], again[at], rows, again)
  }
}

proof fn same_scores(
  a: Standing,
  b: Standing,
  at: Int,
  listed: Series,
  relisted: Series,
  order: [Int],
  scoring: Scoring,
) {
  require is_same_series(listed, relisted, order), 0 <= at < order.size
  require is_row_of(a, order[at], listed, scoring), is_row_of(b, at, relisted, scoring)
  claim a.outcomes == b.outcomes and a.card == b.card

  prove every r, race in listed.races { a.outcomes[r] == b.outcomes[r] } by {
    same_racing_times(race, listed.boats, relisted.races[r], relisted.boats, order)
  }

  only_one_card(a.card, b.card, a.outcomes.map(outcome => outcome.award()), scoring.discards)
}

proof fn same_rank(a: Standing, b: Standing, rows: [Standing], again: [Standing]) {
  require is_permutation(rows.map(row => row.card), again.map(row => row.card))
  require a.card == b.card, has_right_rank(a, rows), has_right_rank(b, again)
  claim a.rank == b.rank

  cards = rows.map(row => row.card)
  relisted = again.map(row => row.card)
  own = merit(a.card)
  prove a.rank.position == 1 + cards.count(card => merit(card).beats(own))
  prove b.rank.position == 1 + relisted.count(card => merit(card).beats(own))
  prove a.rank.sharing == cards.count(card => merit(card) == own)
  prove b.rank.sharing == relisted.count(card => merit(card) == own)
}

proof fn only_one_order(rows: [Standing], again: [Standing]) {
  require is_permutation(rows, again), again.all_distinct(row => row.boat.sail)
  require is_in_rank_order(rows), is_in_rank_order(again)
  claim rows == again

  permutation_sorted(
    rows,
    again,
    (a, b) => (a.rank.position, a.boat.sail[..]) < (b.rank.position, b.boat.sail[..]),
  )
}

proof fn relisting_is_permutation<T: Exact>(listed: [T], relisted: [T], order: [Int]) {
  require is_relisting(listed, relisted, order)
  claim is_permutation(listed, relisted)

  if listed.size > 0 {
    prove identical(relisted, order.map(i => listed.get(i) else listed[0]))
    prove identical(listed, range_list(0, listed.size).map(i => listed.get(i) else listed[0]))
  }
}

proof fn same_racing_times(
  race: Race,
  boats: [Boat],
  relisted_race: Race,
  relisted_boats: [Boat],
  order: [Int],
) {
  require race.results.size == boats.size
  require is_relisting(boats, relisted_boats, order)
  require is_relisting(race.results, relisted_race.results, order)
  claim is_permutation(racing_times(race, boats), racing_times(relisted_race, relisted_boats))

  relisting_is_permutation(
    racing_times(race, boats),
    racing_times(relisted_race, relisted_boats),
    order,
  )
}
