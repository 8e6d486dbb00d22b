// Proves that the order in which the boats were entered changes nothing in the standings.
part of standings

// `order` has each position of `listed` once, and `relisted` has the items at those positions.
pub spec fn is_relisting<T: Exact>(listed: [T], relisted: [T], order: [Int]) -> Bool {
  is_permutation(order, range_list(0, listed.size))
    and relisted.size == order.size
    and every at, from in order {
      0 <= from < listed.size and identical(relisted[at], listed[from])
    }
}

// In a race of any size, a boat has the same place and points wherever it was entered.
pub proof fn entry_order_changes_no_outcome(
  race: Race,
  boats: [Boat],
  relisted_race: Race,
  relisted_boats: [Boat],
  order: [Int],
  scoring: Scoring,
) {
  require race.results.size == boats.size
  require is_relisting(boats, relisted_boats, order)
  require is_relisting(race.results, relisted_race.results, order)
  claim if score_race(race, boats, scoring) returns outcomes
      and score_race(relisted_race, relisted_boats, scoring) returns relisted {
    is_relisting(outcomes, relisted, order)
  }

  same_racing_times(race, boats, relisted_race, relisted_boats, order)
  if score_race(race, boats, scoring) returns outcomes
      and score_race(relisted_race, relisted_boats, scoring) returns relisted {
    prove every at, from in order { relisted[at] == outcomes[from] } by {
      only_one_outcome(
        outcomes[from],
        relisted[at],
        boats[from],
        race.results[from],
        racing_times(race, boats),
        racing_times(relisted_race, relisted_boats),
        scoring,
      )
    }
  }
}

proof fn relisting_is_permutation<T: Exact>(listed: [T], relisted: [T], order: [Int]) {
  require is_relisting(listed, relisted, order)
  claim is_permutation(listed, relisted)

  if listed.size > 0 {
    permutation_map(order, range_list(0, listed.size), i => listed.get(i) else listed[0])
    prove identical(relisted, order.map(i => listed.get(i) else listed[0]))
    prove identical(listed, range_list(0, listed.size).map(i => listed.get(i) else listed[0]))
  }
}

proof fn same_racing_times(
  race: Race,
  boats: [Boat],
  relisted_race: Race,
  relisted_boats: [Boat],
  order: [Int],
) {
  require race.results.size == boats.size
  require is_relisting(boats, relisted_boats, order)
  require is_relisting(race.results, relisted_race.results, order)
  claim is_permutation(racing_times(race, boats), racing_times(relisted_race, relisted_boats))

  relisting_is_permutation(
    racing_times(race, boats),
    racing_times(relisted_race, relisted_boats),
    order,
  )
}

proof fn only_one_outcome(
  a: Outcome,
  b: Outcome,
  boat: Boat,
  sailed: Result,
  times: [Int?],
  relisted_times: [Int?],
  scoring: Scoring,
) {
  require is_permutation(times, relisted_times)
  require is_outcome_of(a, boat, sailed, times, scoring)
  require is_outcome_of(b, boat, sailed, relisted_times, scoring)
  claim a == b
}
