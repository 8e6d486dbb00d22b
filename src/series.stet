// What the scorer supplies: the boats, what happened in each race, and how the series is scored.
import ./clock { Elapsed }
import ./codes { Code, Ruling }
import ./handicap { Handicap }
import ./points { Points }

pub data Boat { sail: Text, name: Text, handicap: Handicap }

// What one boat did in one race, after any ruling. A penalty or redress has points if its ruling
// gave some, and `scp` is the points that an SCP adds to the boat's place.
pub type Result =
  | finished(elapsed: Elapsed, scp: Points?)
  | penalized(code: Code, points: Points?)
  | redress(elapsed: Elapsed?, points: Points?)

// Returns the time with which the boat takes a place. A boat with redress still takes its place, so
// that redress changes no other boat's score.
pub fn Result.elapsed(self) -> Elapsed? {
  match self {
    :finished(elapsed, _) => elapsed
    :penalized(_, _) => none
    :redress(elapsed, _) => elapsed
  }
}

// Returns none for a plain finish.
pub fn Result.ruling(self) -> Ruling? {
  match self {
    :finished(_, none) => none
    :finished(_, some(_)) => :scp
    :penalized(code, _) => :penalty(code)
    :redress(_, _) => :rdg
  }
}

// There's a result for every boat, in the order of the series' boats.
pub data Race { number: Int, results: List<Result> }

// The races are in the order of their numbers.
pub data Series { boats: List<Boat>, races: List<Race> }

pub data Scoring { discards: Size = 0, penalties: Map<Code, Points> = Map() }

// A penalty that the scorer gave no value is worth one more than the number of entries. But a DNE
// is a disqualification, so with no value of its own it's worth what a DSQ is.
pub fn Scoring.penalty(self, code: Code, entries: Size) -> Points {
  valued_as: Code = if code is :dne and not @penalties.has(:dne) { :dsq } else { code }
  @penalties.get(valued_as) else Points.units(10 * (entries + 1))
}
