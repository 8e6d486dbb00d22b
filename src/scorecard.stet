// One boat's scores across the series, from the first race to the last.
import ./points { Points }

pub data Score { points: Points, is_excludable: Bool, is_discarded: Bool = false }

fn Score.can_be_discarded(self) -> Bool { @is_excludable and not @is_discarded }

// Returns the worst score that's left to discard, and the earliest of those that are equally bad.
fn find_worst(scores: [Score]) -> Int? {
  claim (result is none) == not scores.any(score => score.can_be_discarded())
  claim if result is some(worst) {
    0 <= worst < scores.size and scores[worst].can_be_discarded() and every i, score in scores {
      if score.can_be_discarded() {
        score.points < scores[worst].points or (score.points == scores[worst].points and worst <= i)
      }
    }
  }

  var worst: Int? = none
  for i, score in scores {
    if not score.can_be_discarded() { continue }
    if worst is some(at) and scores[at].points >= score.points { continue }
    worst = i
  }

  worst
}

// The boat drops as many scores as it's allowed, or all that it may if those are fewer. None of
// them is non-excludable, and no score that it could have dropped instead is worse.
pub spec fn has_right_discards(scores: [Score], allowed: Int) -> Bool {
  scores.count(score => score.is_discarded)
      == min(allowed, scores.count(score => score.is_excludable))
    and only_worst_are_discarded(scores)
}

pub spec fn only_worst_are_discarded(scores: [Score]) -> Bool {
  every dropped in scores {
    if dropped.is_discarded {
      dropped.is_excludable and every kept in scores {
        if kept.is_excludable and not kept.is_discarded { kept.points <= dropped.points }
      }
    }
  }
}

fn discard_worst(edit scores: List<Score>, allowed: Size) {
  proved require every score in scores { not score.is_discarded }
  claim has_right_discards(scores, allowed)
  claim scores.size == old scores.size
  claim every i, score in scores {
    score.points == (old scores)[i].points and score.is_excludable == (old scores)[i].is_excludable
  }

  for done in 0..allowed {
    invariant scores.count(score => score.is_discarded) == done
    invariant only_worst_are_discarded(scores)

    worst = find_worst(scores) else return
    scores[worst].is_discarded = true
  }
}
