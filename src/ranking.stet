// Ranks the boats of a series, and settles their ties.
import ./points { Points }
import ./race { Place }
import ./scorecard { Scorecard }

// All that decides a boat's rank. Nothing here says which boat it is, or where it was listed.
pub data Merit { total: Points, counted_best_first: List<Points>, all_last_first: List<Points> }

pub fn merit(card: Scorecard) -> Merit {
  claim result.total == card.total
  claim result.counted_best_first.is_sorted()
  claim is_permutation(
    result.counted_best_first,
    card.scores.filter(score => not score.is_discarded).map(score => score.points),
  )
  claim result.all_last_first.size == card.scores.size
  claim every i, points in result.all_last_first {
    points == card.scores[card.scores.size - 1 - i].points
  }

  counted = card.scores.filter(score => not score.is_discarded).map(score => score.points)
  Merit {
    total: card.total,
    counted_best_first: counted.sorted(),
    all_last_first: card.scores.map(score => score.points).reversed(),
  }
}

// The first score that differs is lower in `a`. If none differs, `a` ends first.
spec fn is_better_list(a: [Points], b: [Points]) -> Bool {
  (any i in 0..min(a.size, b.size) { a[..i] == b[..i] and a[i] < b[i] })
    or (a.size < b.size and a == b[..a.size])
}

pub fn Merit.beats(self, other: Merit) -> Bool {
  claim if @total != other.total { result == (@total < other.total) }
  claim if @total == other.total and @counted_best_first != other.counted_best_first {
    result == is_better_list(@counted_best_first, other.counted_best_first)
  }

  claim if @total == other.total and @counted_best_first == other.counted_best_first {
    result == is_better_list(@all_last_first, other.all_last_first)
  }

  if @total != other.total { return @total < other.total }
  if @counted_best_first != other.counted_best_first {
    return @counted_best_first < other.counted_best_first
  }

  @all_last_first < other.all_last_first
}

// Boats that no tie break separates share a rank.
pub fn Merit.rank_in(self, fleet: [Merit]) -> Place {
  // The first rank goes to exactly those that nobody beats.
  claim (result.position == 1) == every other in fleet { not other.beats(self) }

  Place {
    position: 1 + fleet.count(other => other.beats(self)),
    sharing: fleet.count(other => other == self),
  }
}

pub proof fn better_merit_ranks_higher(fleet: [Merit], a: Merit, b: Merit) {
  require fleet.has(a), a.beats(b)
  claim a.rank_in(fleet).position < b.rank_in(fleet).position
}

// No trophy is shared by boats whose scores differ.
pub proof fn only_level_boats_share_a_rank(fleet: [Merit], a: Merit, b: Merit) {
  require fleet.has(a), fleet.has(b), a != b
  claim a.rank_in(fleet).position != b.rank_in(fleet).position
}
