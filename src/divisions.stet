// Sorts the files' lines into divisions, so that each can be read as a series of its own.
import printf
import unicode
import ./entries { Fleet, fleet_from }
import ./rulings { apply_rulings }
import ./series { Race, Series }
import ./sheet { BadLine, Row }
import ./times { races_from }

// Entries that name no division make one, which has no name.
pub data Division { name: Text?, fleet: Fleet, races: List<Race> = [] }

pub fn Division.series(self) -> Series { Series { boats: @fleet.boats, races: @races } }

// Starts a title or a message with the division's name, if it has one.
pub fn Division.label(self, text: Str) -> Text {
  if @name is some(name) { "{printf.replace_control_chars(name)}: {text}" } else { text }
}

// Returns the divisions in the order of their names, ignoring case.
pub fn divisions_from(entries: [Row]) -> List<Division> {
  // Reading them all together first refuses a sail number that's entered in two divisions.
  everyone = fleet_from(entries)
  if entries.all(row => row.optional("division") is none) {
    return [Division { name: none, fleet: everyone }]
  }

  groups = entries.group_by(row => unicode.name_key(row.required("division")))
  groups.keys().sorted().map(key => Division {
    name: groups[key].map(row => copy row.required("division")).min(),
    fleet: fleet_from(groups[key]),
  })
}

// Returns each division's lines of the times or the rulings, in the order of `divisions`.
pub fn lines_by_division(take rows: List<Row>, divisions: [Division]) -> List<List<Row>> {
  if divisions is [only] and only.name is none { return [rows] }

  var division_by_sail = Map<Text, Size>()
  for i, division in divisions {
    for boat in division.fleet.boats { division_by_sail[unicode.name_key(boat.sail)] = i }
  }

  var lines = List.filled(divisions.size, List<Row>())
  for row in take rows {
    sail = row.required("sail")
    i = division_by_sail.get(unicode.name_key(sail))
      else fail row.problem("{sail} isn't in the entries")
    check_division(row, divisions[i])
    lines[i].push(row)
  }

  lines
}

// A line needn't name its boat's division, but it can't name another.
fn check_division(row: Row, division: Division) {
  named = row.optional("division") else return
  own = division.name else return
  if unicode.name_key(named) != unicode.name_key(own) {
    fail row.misfit("division", "{row.required("sail")}'s, which is {own}")
  }
}

// Gives each division the races that its own lines of the times make, which may be none.
pub fn add_races(times: [List<Row>], edit divisions: List<Division>) {
  require times.size == divisions.size

  if times.all(own => own.is_empty()) {
    fail BadLine { line: 1, message: "no times follow the heading" }
  }

  for i, edit division in divisions { division.races = races_from(times[i], division.fleet) }
}

pub fn add_rulings(rulings: [List<Row>], edit divisions: List<Division>) {
  require rulings.size == divisions.size

  for i, edit division in divisions {
    apply_rulings(rulings[i], division.fleet, edit division.races, division.name)
  }
}
