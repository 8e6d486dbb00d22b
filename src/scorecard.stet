// One boat's scores across the series, from the first race to the last.
import ./points { Points }

// What a boat earned in one race. Redress with no points is the average of its other races.
pub type Award = excludable(Points) | non_excludable(Points) | redress(Points?)

pub data Score { points: Points, is_excludable: Bool, is_discarded: Bool = false }

// The scores that a redress award averages. Discards play no part, since awards don't have them.
pub data Average { sum: Points, races: Int }

pub type Scorecard {
  pub readonly scores: List<Score>,
  pub readonly average: Average,
  pub readonly total: Points,
}
  claim @total.units
    == @scores.sum(score => if score.is_discarded { 0 } else { score.points.units })
  claim only_worst_are_discarded(@scores)

// The boat needs an average, but has redress in every race.
pub data NothingToAverage {}

// The card has a score for each award, and the right ones are discarded.
pub spec fn is_card_of(card: Scorecard, awards: [Award], discards: Int) -> Bool {
  card.scores.size == awards.size
    and has_right_discards(card.scores, discards)
    and earliest_are_discarded(card.scores)
    and card.average.sum.units == earned_tenths(awards)
    and card.average.races == awards.count(award => award is not :redress(_))
    and every i, score in card.scores {
      match awards[i] {
        :excludable(points) => score.is_excludable and score.points == points
        :non_excludable(points) =>
          not score.is_excludable and not score.is_discarded and score.points == points
        :redress(some(points)) => score.is_excludable and score.points == points
        :redress(none) => score.is_excludable and is_average_of(awards, score.points)
      }
    }
}

pub fn Scorecard.new(awards: [Award], discards: Size) -> Scorecard {
  claim fails == (awards.has(:redress(none)) and every award in awards { award is :redress(_) })
  claim if succeeds { is_card_of(result, awards, discards) }

  average = Average {
    sum: awards.sum(award => award.averaged_points()),
    races: awards.count(award => award is not :redress(_)),
  }

  if average.races == 0 and awards.has(:redress(none)) { fail NothingToAverage {} }

  var scores = awards.map(award => match award {
    :excludable(points) => Score { points, is_excludable: true }
    :non_excludable(points) => Score { points, is_excludable: false }
    :redress(points) => Score { points: points else average.points(), is_excludable: true }
  })

  discard_worst(edit scores, discards)

  total = scores.sum(score => score.counted_points())
  Scorecard { scores, average, total }
}

// Redress

// Redress is never part of an average, even if its ruling gave it points.
fn Award.averaged_points(self) -> Points {
  match self {
    :excludable(points) | :non_excludable(points) => points
    :redress(_) => 0
  }
}

pub fn Average.points(self) -> Points {
  require @races > 0

  Points.units((2 * @sum.units + @races).floor_div(2 * @races))
}

// `points` is the average of the awards that aren't redress, to the nearest tenth. 0.05 rounds up.
pub spec fn is_average_of(awards: [Award], points: Points) -> Bool {
  races = awards.count(award => award is not :redress(_))
  -races < 2 * (points.units * races - earned_tenths(awards)) <= races
}

pub spec fn earned_tenths(awards: [Award]) -> Int {
  awards.sum(award => match award {
    :excludable(earned) | :non_excludable(earned) => earned.units
    :redress(_) => 0
  })
}

// Discards

fn Score.counted_points(self) -> Points {
  if @is_discarded { 0 } else { @points }
}

fn Score.can_be_discarded(self) -> Bool { @is_excludable and not @is_discarded }

// Returns the worst score that's left to discard, and the earliest of those that are equally bad.
fn find_worst(scores: [Score]) -> Int? {
  claim (result is none) == not scores.any(score => score.can_be_discarded())
  claim if result is some(worst) {
    0 <= worst < scores.size and scores[worst].can_be_discarded() and every i, score in scores {
      if score.can_be_discarded() {
        score.points < scores[worst].points or (score.points == scores[worst].points and worst <= i)
      }
    }
  }

  var worst: Int? = none
  for i, score in scores {
    if not score.can_be_discarded() { continue }
    if worst is some(at) and scores[at].points >= score.points { continue }
    worst = i
  }

  worst
}

// The boat drops as many scores as it's allowed, or all that it may if those are fewer. None of
// them is non-excludable, and no score that it could have dropped instead is worse.
pub spec fn has_right_discards(scores: [Score], allowed: Int) -> Bool {
  scores.count(score => score.is_discarded)
      == min(allowed, scores.count(score => score.is_excludable))
    and only_worst_are_discarded(scores)
}

pub spec fn only_worst_are_discarded(scores: [Score]) -> Bool {
  every dropped in scores {
    if dropped.is_discarded {
      dropped.is_excludable and every kept in scores {
        if kept.is_excludable and not kept.is_discarded { kept.points <= dropped.points }
      }
    }
  }
}

// Of equal scores that could be dropped, none is kept in an earlier race than one that's dropped.
pub spec fn earliest_are_discarded(scores: [Score]) -> Bool {
  every later, dropped in scores {
    every earlier in 0..later {
      score = scores[earlier]
      if dropped.is_discarded and score.is_excludable and score.points == dropped.points {
        score.is_discarded
      }
    }
  }
}

fn discard_worst(edit scores: List<Score>, allowed: Size) {
  proved require every score in scores { not score.is_discarded }
  claim has_right_discards(scores, allowed)
  claim earliest_are_discarded(scores)
  claim scores.size == old scores.size
  claim every i, score in scores {
    score.points == (old scores)[i].points and score.is_excludable == (old scores)[i].is_excludable
  }

  for done in 0..allowed {
    invariant scores.count(score => score.is_discarded) == done

    // Each turn drops the worst and earliest score that's left, which keeps both of these true.
    invariant only_worst_are_discarded(scores)
    invariant earliest_are_discarded(scores)

    worst = find_worst(scores) else return
    scores[worst].is_discarded = true
  }
}

// The rules leave nothing to choose: the same awards always make the same card.
pub proof fn only_one_card(a: Scorecard, b: Scorecard, awards: [Award], discards: Int) {
  require is_card_of(a, awards, discards), is_card_of(b, awards, discards)
  claim a == b

  prove every i, score in a.scores { score.points == b.scores[i].points }

  // With the same points, the cards could differ only in their discards.
  prove every i in 0..awards.size { a.scores[i] == b.scores[i] } by {
    same_discard(a.scores, b.scores, discards, i)
    same_discard(b.scores, a.scores, discards, i)
  }
}

// If only `a` dropped this score, it would also drop all that `b` does, and so one too many.
proof fn same_discard(a: [Score], b: [Score], allowed: Int, at: Int) {
  require a.size == b.size, 0 <= at < a.size
  require every i, score in a {
    score.points == b[i].points and score.is_excludable == b[i].is_excludable
  }

  require has_right_discards(a, allowed), earliest_are_discarded(a)
  require has_right_discards(b, allowed), earliest_are_discarded(b)
  claim if a[at].is_discarded { b[at].is_discarded }

  if a[at].is_discarded and not b[at].is_discarded {
    prove every i, score in b {
      if score.is_discarded { a[i].is_discarded }
    }

    prove a.count(score => score.is_excludable) == b.count(score => score.is_excludable)
    prove b.count(score => score.is_discarded) < a.count(score => score.is_discarded)
  }
}
