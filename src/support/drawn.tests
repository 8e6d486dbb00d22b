// A series of four boats that a test can draw, and the files that a scorer would write for it.
import random
import ./command { Files }

// There are few times and handicaps, so that boats often tie.
pub table Time | seconds: Int | text: Str {
  fast         | 3000         | "0:50:00"
  close        | 3001         | "0:50:01"
  slow         | 6001         | "1:40:01"
}

pub table Rating | hundredths: Int | text: Str {
  scratch        | 100             | "1"
  half           | 50              | "0.5"
}

pub type Sailed = timed(Time) | did_not_finish | absent

pub type Ruling =
  | nothing
  | dsq
  | dne
  | dsq_for_seven
  | dne_for_eight
  | scp
  | rdg
  | rdg_for_two
  | rdg_for_nine

pub data Day { sailed: Sailed, ruling: Ruling }

const fleet_size = 4
pub const sails: [Str; 4] = ["A", "B", "C", "D"]
pub const everyone: List<Int> = [0, 1, 2, 3]
pub type Ratings = [Rating; 4]
pub type Days = [Day; 4]
pub type SomeRaces = List<Days> where 1 <= it.size <= 5

// The command refuses SCP for a boat with no time, which rulings.tests checks.
pub fn Day.effective_ruling(self) -> Ruling {
  if @ruling is :scp and @sailed is not :timed(_) { :nothing } else { @ruling }
}

// The race numbers have gaps, and pass from one digit to two.
pub fn number_of_race(index: Int) -> Int { 3 * index + 5 }

// The files

pub fn shuffled_file(heading: Str, take lines: List<Text>, edit rng: random.Rng) -> Text {
  rng.shuffle(edit lines)
  "{heading}\n{lines.join("\n")}"
}

// Returns the lines of the times and of the rulings.
fn series_lines(races: [Days]) -> (List<Text>, List<Text>) {
  var times = List<Text>(), rulings = List<Text>()
  for i, days in races {
    for boat, day in days {
      key = "{number_of_race(i)},{sails[boat]}"
      match day.sailed {
        :timed(time) => times.push("{key},{time.text}")
        :did_not_finish => times.push("{key},DNF")
        :absent => if boat == 0 { times.push("{key},DNC") }  // A race needs at least one line.
      }

      match day.effective_ruling() {
        :nothing => {}
        :dsq_for_seven => rulings.push("{key},DSQ,7")
        :dne_for_eight => rulings.push("{key},DNE,8")
        :rdg_for_two => rulings.push("{key},RDG,2")
        :rdg_for_nine => rulings.push("{key},RDG,9")
        :scp => rulings.push("{key},SCP,1.5")
        :dsq | :dne | :rdg => rulings.push("{key},{day.ruling.name},")
      }
    }
  }

  (times, rulings)
}

// The seed decides the order of the lines.
pub fn series_files(races: [Days], ratings: Ratings, seed: u64) -> Files {
  (times, rulings) = series_lines(races)
  var rng = random.new(seed)
  entries = List.filled_by(fleet_size, boat => "{sails[boat]},{ratings[boat].text}")
  Files(
    shuffled_file("sail,handicap", entries, edit rng),
    shuffled_file("race,sail,elapsed", times, edit rng),
    shuffled_file("race,sail,ruling,points", rulings, edit rng),
  )
}
