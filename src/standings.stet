// Scores a whole series, and keeps the working so that a report can explain each total.
import ./points { Points }
import ./race { Elapsed, Place, corrected_time, places }
import ./ranking { merit }
import ./scorecard { Award, Scorecard }
import ./series { Boat, Code, Race, Scoring, Series }

pub data Finish { elapsed: Elapsed, corrected: Int, place: Place }

// How one boat was scored in one race.
pub type Outcome =
  | placed(finish: Finish, added: Points)
  | penalized(code: Code, points: Points)
  | redress

// `outcomes` and the card's scores are in the order of the races.
pub data Standing { rank: Place, boat: Boat, outcomes: List<Outcome>, card: Scorecard }

pub type Unscorable = too_many_discards(discards: Int, races: Int) | nothing_to_average(sail: Text)

// Returns the standings, with the winner first.
pub fn standings(series: Series, scoring: Scoring) -> List<Standing> {
  if scoring.discards >= series.races.size {
    fail Unscorable.too_many_discards(scoring.discards, series.races.size)
  }

  by_race = series.races.map(race => score_race(race, series.boats, scoring))
  var cards = List<Scorecard>()
  for i, boat in series.boats {
    card = Scorecard(by_race.map(outcomes => outcomes[i].award()), scoring.discards) catch _ {
      fail Unscorable.nothing_to_average(boat.sail)
    }

    cards.push(card)
  }

  merits = cards.map(card => merit(card))
  var rows = List<Standing>()
  for i, card in take cards {
    rows.push(Standing {
      rank: merits[i].rank_in(merits),
      boat: series.boats[i],
      outcomes: by_race.map(outcomes => outcomes[i]),
      card,
    })
  }

  // The sail number only orders the lines of boats that share a rank.
  rows.sort_by(row => (row.rank.position, row.boat.sail[..]))
  rows
}

// Returns an outcome for every boat, in the order of `boats`.
fn score_race(race: Race, boats: [Boat], scoring: Scoring) -> List<Outcome> {
  require race.results.size == boats.size

  finishes = place_finishers(race, boats)
  List.filled_by(boats.size, i => match race.results[i] {
    :finished(_, added) => Outcome.placed(finishes[i] else panic("a finisher has a place"), added)
    :penalized(code, points) =>
      Outcome.penalized(code, points else scoring.penalty(code, boats.size))
    :redress(_) => Outcome.redress
  })
}

// Returns each boat's finish, in the order of `boats`, or none for a boat that takes no place.
fn place_finishers(race: Race, boats: [Boat]) -> List<Finish?> {
  var finishers = List<(Int, Elapsed)>(), times = List<Int>()
  for i, result in race.results {
    elapsed = result.elapsed() else continue
    finishers.push((i, elapsed))
    times.push(corrected_time(elapsed, boats[i].handicap))
  }

  var finishes = List<Finish?>.filled(boats.size, none)
  for at, place in places(times) {
    (i, elapsed) = finishers[at]
    finishes[i] = Finish { elapsed, corrected: times[at], place }
  }

  finishes
}

// A finisher earns the middle of the places that it shares, plus what was added. A penalty earns
// its value, and only a DNE has to count. Redress, and nothing else, is left to be averaged.
spec fn is_award_for(award: Award, outcome: Outcome) -> Bool {
  match outcome {
    :placed(finish, added) => {
      first = finish.place.position
      last = first + finish.place.sharing - 1
      award is :excludable(points) and points.units == 5 * (first + last) + added.units
    }
    :penalized(:dne, points) => award == :non_excludable(points)
    :penalized(_, points) => award == :excludable(points)
    :redress => award is :redress
  }
}

fn Outcome.award(self) -> Award {
  claim (result is :non_excludable(_)) == (self is :penalized(:dne, _))
  claim is_award_for(result, self)

  match self {
    :placed(finish, added) => :excludable(finish.place.points() + added)
    :penalized(:dne, points) => :non_excludable(points)
    :penalized(_, points) => :excludable(points)
    :redress => :redress
  }
}
