// A second reader of the example's files, which calls none of the program's code. It's for files
// that were accepted, and it needn't know about quotes, since one changed byte can't make a pair.
import unicode
import ./command { Files }

// Returns each line's cells by heading, in upper case.
fn plain_rows(bytes: [u8]) -> List<Map<Text, Text>> {
  lines = bytes.utf8_lossy()
    .upper_ascii()
    .lines()
    .filter(line => not line.replace(",", "").is_blank())
    .map(line => line.split(',').map(cell => copy unicode.trim(cell)))
  lines[1..].map(cells => Map.of_pairs(List.filled_by(cells.size, i => (lines[0][i], cells[i]))))
}

fn plain_seconds(time: Str) -> Int? {
  var seconds = 0
  for part in time.split(':') { seconds = 60 * seconds + try part.to_int() }
  seconds
}

fn plain_number(cell: Str) -> Int { cell.to_int() else panic("{cell} was taken for a number") }

// Returns a boat's code in a race, or else its seconds, its handicap and any added points.
fn plain_result(entry: Map<Text, Text>, time: Map<Text, Text>?, ruling: Map<Text, Text>?) -> Text {
  if ruling is some(given) and given["RULING"] != "SCP" { return given["RULING"] }
  line = time else return "DNC"
  finish = plain_seconds(line["FINISH"]) else return line["FINISH"]
  start = plain_seconds(line["START"]) else panic("a finish was taken without a start")
  added = if ruling is some(given) { " + {plain_decimal(given["POINTS"])}" } else { "" }
  "{finish - start} x {plain_decimal(entry["HANDICAP"])}{added}"
}

fn plain_decimal(cell: Str) -> F64 { cell.to_float() else panic("{cell} was taken for a number") }

// Returns a line for each boat in each race, such as "IRL 8 R1 3400 x 1.05" or "IRL 8 R3 DNE".
pub fn results_in_files(files: Files) -> List<Text> {
  entries = plain_rows(files.get(:entries))
  times = plain_rows(files.get(:times))
  rulings = plain_rows(files.get(:rulings))
  var results = List<Text>(), used = 0
  for race in Set.of(times.map(line => plain_number(line["RACE"]))) {
    for entry in entries {
      time = find_line(times, race, entry["SAIL"])
      ruling = find_line(rulings, race, entry["SAIL"])
      used += Int(time is not none) + Int(ruling is not none)
      results.push("{entry["SAIL"]} R{race} {plain_result(entry, time, ruling)}")
    }
  }

  expect used == times.size + rulings.size
  results.sorted()
}

fn find_line(lines: [Map<Text, Text>], race: Int, sail: Str) -> Map<Text, Text>? {
  try lines.first_where(line => plain_number(line["RACE"]) == race and line["SAIL"] == sail)
}

// Returns the same lines, from the working that --explain printed.
pub fn results_in_working(stdout: Str) -> List<Text> {
  var results = List<Text>(), sail = ""
  for line in stdout.upper_ascii().lines() {
    words = line.replace(",", "").words().map(word => copy word)
    if line.contains(", RANK ") { sail = words[..2].join(" ") }
    if not line.starts_with("  R") { continue }
    reason = words[if words[2] == "MUST" { 4 } else { 3 }..]
    shown = if plain_seconds(reason[0]) is some(elapsed) {
      added = if reason.find("PLUS") is some(at) { " + {reason[at + 1]}" } else { "" }
      "{elapsed} x {reason[2]}{added}"
    } else {
      reason[0]
    }

    results.push("{sail} {words[0]} {shown}")
  }

  results.sorted()
}
