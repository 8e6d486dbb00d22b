// A boat's handicap turns its elapsed time into the corrected time that decides its place.
import ./clock { Elapsed }

pub type Factor = Decimal(6)

// No real factor is as large as 10. A Portsmouth number is, but it divides the time, so as a factor
// it would turn a race upside down.
pub type Handicap = Factor where 0 < it < 10

const million = 1_000_000

// Returns the corrected time in seconds.
pub fn corrected_time(elapsed: Elapsed, handicap: Handicap) -> Int {
  // It's the nearest second to the exact product, and half a second rounds up.
  claim -500_000 < result * 1_000_000 - elapsed * handicap.units <= 500_000

  (elapsed * handicap.units + million / 2) / million
}

// Of two boats that take the same time, the one that's rated slower is never put behind. Nor does a
// boat ever gain by taking longer.
pub proof fn slower_never_gains(short: Elapsed, long: Elapsed, low: Handicap, high: Handicap) {
  require short <= long, low <= high
  claim corrected_time(short, low) <= corrected_time(long, high)
}
