// Scores one race: corrected times decide the places, and places and rulings decide the points.
import ./clock { Elapsed }
import ./codes { Code, Ruling }
import ./handicap { corrected_time }
import ./points { Points }
import ./scorecard { Award }
import ./series { Boat, Race, Result, Scoring }

// Places

// `sharing` boats, including this one, are level at `position`.
pub data Place { position: Int, sharing: Int }

// Boats that are level share the points of the places that they cover equally.
pub fn Place.points(self) -> Points {
  // It's midway between the first of those places and the last.
  claim 2 * result.units == 10 * (@position + (@position + @sharing - 1))

  Points.units(10 * @position + 5 * (@sharing - 1))
}

// Returns the place that each key takes, in the order of `keys`. The lowest comes first.
pub fn places(keys: [Int]) -> List<Place> {
  claim result.size == keys.size
  claim every i, key in keys {
    result[i].position == 1 + keys.count(other => other < key)
      and result[i].sharing == keys.count(other => other == key)
  }

  sorted = keys.sorted()
  keys.map(key => place_among(sorted, key))
}

fn place_among(sorted: [Int], key: Int) -> Place {
  proved require sorted.is_sorted()
  claim result.position == 1 + sorted.count(other => other < key)
  claim result.sharing == sorted.count(other => other == key)

  ahead = sorted.partition_point(other => other < key)
  ahead_or_level = sorted.partition_point(other => other <= key)

  // Without these steps, it takes a long search to prove `sharing`.
  prove ahead == sorted.count(other => other < key)
  prove ahead_or_level == sorted.count(other => other <= key)
  prove sorted.count(other => other <= key)
    == sorted.count(other => other < key) + sorted.count(other => other == key)
  Place { position: ahead + 1, sharing: ahead_or_level - ahead }
}

pub proof fn faster_scores_better(times: [Int], a: Int, b: Int) {
  require 0 <= a < times.size, 0 <= b < times.size
  claim if times[a] < times[b] { places(times)[a].points() < places(times)[b].points() }
  claim if times[a] == times[b] { places(times)[a].points() == places(times)[b].points() }
}

// Outcomes

pub data Finish { elapsed: Elapsed, corrected: Int, place: Place }

// How one boat was scored in one race. Redress with no points is an average, and a boat with
// redress has a finish if it had a time.
pub type Outcome =
  | placed(finish: Finish, scp: Points?)
  | penalized(code: Code, points: Points)
  | redress(finish: Finish?, points: Points?)

// Returns none if the boat took no place.
pub fn Outcome.place(self) -> Place? {
  match self {
    :placed(finish, _) => finish.place
    :penalized(_, _) => none
    :redress(finish, _) => finish?.place
  }
}

// Returns none for a plain place.
pub fn Outcome.ruling(self) -> Ruling? {
  match self {
    :placed(_, none) => none
    :placed(_, some(_)) => :scp
    :penalized(code, _) => :penalty(code)
    :redress(_, _) => :rdg
  }
}

// The corrected time with which a boat takes a place. A penalized boat takes none.
spec fn racing_time(boat: Boat, sailed: Result) -> Int? {
  match sailed {
    :finished(elapsed, _) | :redress(some(elapsed), _) => corrected_time(elapsed, boat.handicap)
    :penalized(_, _) | :redress(none, _) => none
  }
}

pub spec fn racing_times(race: Race, boats: [Boat]) -> [Int?] {
  range_list(0, min(boats.size, race.results.size)).map(i => racing_time(boats[i], race.results[i]))
}

// `times` has every boat's racing time, including this one's.
spec fn is_finish_of(finish: Finish, elapsed: Elapsed, boat: Boat, times: [Int?]) -> Bool {
  finish.elapsed == elapsed
    and finish.corrected == corrected_time(elapsed, boat.handicap)
    and finish.place.position
      == 1 + times.count(other => other is some(time) and time < finish.corrected)
    and finish.place.sharing
      == times.count(other => other is some(time) and time == finish.corrected)
}

// A penalty's value comes from its ruling, or else from the scorer, or else is the entries plus 1.
// Only a DNE can take the value that the scorer gave another code, and only the one for DSQ.
// Redress has its ruling's points, if there are any, and the place of any time.
pub spec fn is_outcome_of(
  outcome: Outcome,
  boat: Boat,
  sailed: Result,
  times: [Int?],
  scoring: Scoring,
) -> Bool {
  match sailed {
    :finished(elapsed, ruled) => outcome is :placed(finish, scp)
      and is_finish_of(finish, elapsed, boat, times)
      and scp == ruled
    :penalized(code, some(ruled)) => outcome == :penalized(code, ruled)
    :penalized(code, none) => outcome is :penalized(given, points)
      and given == code
      and points.units
        == if scoring.penalties.get(code) is some(value) {
          value.units
        } else if code is :dne and scoring.penalties.get(:dsq) is some(value) {
          value.units
        } else {
          10 * (times.size + 1)
        }
    :redress(none, ruled) => outcome == :redress(none, ruled)
    :redress(some(elapsed), ruled) => outcome is :redress(some(finish), points)
      and is_finish_of(finish, elapsed, boat, times)
      and points == ruled
  }
}

// Returns an outcome for every boat, in the order of `boats`.
pub fn score_race(race: Race, boats: [Boat], scoring: Scoring) -> List<Outcome> {
  require race.results.size == boats.size
  claim result.size == boats.size
  claim every i, boat in boats {
    is_outcome_of(result[i], boat, race.results[i], racing_times(race, boats), scoring)
  }

  finishes = place_finishers(race, boats)
  List.filled_by(boats.size, i => match race.results[i] {
    :finished(_, scp) => Outcome.placed(finishes[i] else panic("a finisher has a place"), scp)
    :penalized(code, points) =>
      Outcome.penalized(code, points else scoring.penalty(code, boats.size))
    :redress(_, points) => Outcome.redress(finishes[i], points)
  })
}

// Returns each boat's finish, in the order of `boats`, or none for a boat that takes no place.
fn place_finishers(race: Race, boats: [Boat]) -> List<Finish?> {
  proved require race.results.size == boats.size
  claim result.size == boats.size
  claim every i, boat in boats {
    match race.results[i].elapsed() {
      some(elapsed) =>
        result[i] is some(finish) and is_finish_of(finish, elapsed, boat, racing_times(race, boats))
      none => result[i] is none
    }
  }

  spec all_times = racing_times(race, boats)
  var finishers = List<(Int, Elapsed)>(), times = List<Int>()
  for i, sailed in race.results {
    invariant finishers.size == times.size
    invariant every at, (boat, elapsed) in finishers {
      0 <= boat < i
        and race.results[boat].elapsed() == elapsed
        and times[at] == corrected_time(elapsed, boats[boat].handicap)
    }

    invariant every boat in 0..i {
      race.results[boat].elapsed() is none or any finisher in finishers { finisher.0 == boat }
    }

    invariant every own: Int {
      times.count(time => time < own)
        == all_times[..i].count(other => other is some(time) and time < own)
    }

    invariant every own: Int {
      times.count(time => time == own)
        == all_times[..i].count(other => other is some(time) and time == own)
    }

    elapsed = sailed.elapsed() else continue
    finishers.push((i, elapsed))
    times.push(corrected_time(elapsed, boats[i].handicap))
  }

  var finishes = List<Finish?>.filled(boats.size, none)
  for at, place in places(times) {
    invariant every finisher in finishers[..at] { finishes[finisher.0] is not none }

    (i, elapsed) = finishers[at]
    finishes[i] = Finish { elapsed, corrected: times[at], place }
  }

  finishes
}

// A finisher earns the middle of the places that it shares, plus any SCP. A penalty earns
// its value, and only a DNE has to count. Redress, and nothing else, is left out of an average.
spec fn is_award_for(award: Award, outcome: Outcome) -> Bool {
  match outcome {
    :placed(finish, scp) => {
      first = finish.place.position
      last = first + finish.place.sharing - 1
      award is :excludable(points) and points.units == 5 * (first + last) + (scp?.units else 0)
    }
    :penalized(:dne, points) => award == :non_excludable(points)
    :penalized(_, points) => award == :excludable(points)
    :redress(_, points) => award == :redress(points)
  }
}

pub fn Outcome.award(self) -> Award {
  claim (result is :non_excludable(_)) == (self is :penalized(:dne, _))
  claim is_award_for(result, self)

  match self {
    :placed(finish, scp) => :excludable(finish.place.points() + (scp else 0))
    :penalized(:dne, points) => :non_excludable(points)
    :penalized(_, points) => :excludable(points)
    :redress(_, points) => :redress(points)
  }
}
