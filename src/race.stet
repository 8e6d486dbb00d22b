// Scores one race: handicaps turn elapsed times into corrected times, and those into places.
import ./points { Points }

// This limit is far beyond any race. It keeps a time multiplied by a handicap within an Int.
pub const max_hours = 99_999
pub type Elapsed = Int where 1 <= it < (max_hours + 1) * 3600  // in seconds
pub type Factor = Decimal(6)

// No real factor is as large as 10. A Portsmouth number is, but it divides the time, so as a factor
// it would turn a race upside down.
pub type Handicap = Factor where 0 < it < 10

const million = 1_000_000

// Returns the corrected time in seconds.
pub fn corrected_time(elapsed: Elapsed, handicap: Handicap) -> Int {
  // It's the nearest second to the exact product, and half a second rounds up.
  claim -500_000 < result * 1_000_000 - elapsed * handicap.units <= 500_000

  (elapsed * handicap.units + million / 2) / million
}

// Of two boats that take the same time, the one that's rated slower is never put behind. Nor does a
// boat ever gain by taking longer.
pub proof fn slower_never_gains(short: Elapsed, long: Elapsed, low: Handicap, high: Handicap) {
  require short <= long, low <= high
  claim corrected_time(short, low) <= corrected_time(long, high)
}

// `sharing` boats, including this one, are level at `position`.
pub data Place { position: Int, sharing: Int }

// Boats that are level share the points of the places that they cover equally.
pub fn Place.points(self) -> Points {
  // It's midway between the first of those places and the last.
  claim 2 * result.units == 10 * (@position + (@position + @sharing - 1))

  Points.units(10 * @position + 5 * (@sharing - 1))
}

// Returns the place that each key takes, in the order of `keys`. The lowest comes first.
pub fn places(keys: [Int]) -> List<Place> {
  claim result.size == keys.size
  claim every i, key in keys {
    result[i].position == 1 + keys.count(other => other < key)
      and result[i].sharing == keys.count(other => other == key)
  }

  sorted = keys.sorted()
  keys.map(key => place_among(sorted, key))
}

fn place_among(sorted: [Int], key: Int) -> Place {
  proved require sorted.is_sorted()
  claim result.position == 1 + sorted.count(other => other < key)
  claim result.sharing == sorted.count(other => other == key)

  ahead = sorted.partition_point(other => other < key)
  ahead_or_level = sorted.partition_point(other => other <= key)

  // Without these steps, it takes a long search to prove `sharing`.
  prove ahead == sorted.count(other => other < key)
  prove ahead_or_level == sorted.count(other => other <= key)
  prove sorted.count(other => other <= key)
    == sorted.count(other => other < key) + sorted.count(other => other == key)
  Place { position: ahead + 1, sharing: ahead_or_level - ahead }
}

pub proof fn faster_scores_better(times: [Int], a: Int, b: Int) {
  require 0 <= a < times.size, 0 <= b < times.size
  claim if times[a] < times[b] { places(times)[a].points() < places(times)[b].points() }
  claim if times[a] == times[b] { places(times)[a].points() == places(times)[b].points() }
}
