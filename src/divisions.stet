// Sorts the files' lines into divisions, so that each can be read as a series of its own.
import printf
import ./entries { Fleet, fleet_from, is_entry_for, not_entered }
import ./names { name_key }
import ./rulings { apply_rulings, are_applied }
import ./series { Race, Series }
import ./sheet { BadLine, Row }
import ./times { races_from }

// Entries that name no division make one, which has no name.
pub data Division { name: Text?, fleet: Fleet, races: List<Race> = [] }

// The entries name no division, so a `division` column in the other files is an ignored one.
// In any other series, every division has a name.
pub fn is_undivided(divisions: [Division]) -> Bool { divisions is [only] and only.name is none }

pub fn Division.series(self) -> Series { Series { boats: @fleet.boats, races: @races } }

// Starts a title or a message with the division's name, if it has one.
pub fn Division.label(self, text: Str) -> Text {
  if @name is some(name) { "{printf.replace_control_chars(name)}: {text}" } else { text }
}

fn spelling(entry: Row) -> Str { entry.optional("division") else "" }

// All the spellings of a division have the same key.
spec fn Division.key(self) -> Text { name_key(@name else "") }

spec fn is_entered_in(entry: Row, division: Division) -> Bool {
  name_key(spelling(entry)) == division.key()
}

// The division's fleet is what its own lines of the entries would give alone.
spec fn is_read_alone(division: Division, entries: [Row]) -> Bool {
  fleet_from(entries.filter(row => is_entered_in(row, division))) returns alone
    and identical(alone, division.fleet)
}

// Its boats are those whose entries name it.
spec fn has_own_boats(division: Division, entries: [Row]) -> Bool {
  (every row in entries {
    if is_entered_in(row, division) { has_entry(division, row) }
  })
    and every boat in division.fleet.boats {
      any row in entries { is_entered_in(row, division) and is_entry_for(row, boat) }
    }
}

spec fn has_entry(division: Division, entry: Row) -> Bool {
  any boat in division.fleet.boats { is_entry_for(entry, boat) }
}

spec fn has_key(division: Division, sail_key: Str) -> Bool {
  any boat in division.fleet.boats { name_key(boat.sail) == sail_key }
}

// No sail number is in two divisions, in any spelling.
pub spec fn are_apart(divisions: [Division]) -> Bool {
  every i, division in divisions {
    every j, other in divisions {
      i == j or every boat in division.fleet.boats { not has_key(other, name_key(boat.sail)) }
    }
  }
}

// Returns the divisions in the order of their names, ignoring case.
pub fn divisions_from(entries: [Row]) -> List<Division> {
  claim if succeeds {
    every division in result {
      is_read_alone(division, entries) and has_own_boats(division, entries)
    }
  }

  // No boat is left out, and none is in two divisions.
  claim if succeeds {
    every row in entries {
      any division in result { has_entry(division, row) }
    }
  }

  claim if succeeds { are_apart(result) }

  // Reading them all together first refuses a sail number that's entered in two divisions.
  everyone = fleet_from(entries)
  if entries.any(row => row.optional("division") is not none) {
    for row in entries { _ = row.required("division") }
  }

  groups = entries.group_by(row => name_key(spelling(row)))
  keys = groups.keys().sorted()
  var divisions = List<Division>()
  for at, key in keys {
    invariant divisions.size == at
    invariant every i, division in divisions { division.key() == keys[i] }
    invariant every division in divisions { is_read_alone(division, entries) }
    invariant every division in divisions { has_own_boats(division, entries) }

    own = groups[key]
    prove identical(own, entries.filter(row => name_key(spelling(row)) == key))
    division = division_from(own)
    prove division.key() == key
    prove identical(own, entries.filter(row => is_entered_in(row, division)))
    prove has_own_boats(division, entries)
    divisions.push(division)
  }

  prove keys.all_distinct(key => key)
  prove every row in entries { keys.has(name_key(spelling(row))) }
  prove every row in entries {
    any division in divisions { is_entered_in(row, division) }
  }

  proof share_no_boat(divisions, entries, everyone)
  divisions
}

// The lines are all of one division, which takes the spelling that's first as text.
fn division_from(entries: [Row]) -> Division {
  claim if succeeds {
    fleet_from(entries) returns alone and identical(alone, result.fleet)
  }

  claim if succeeds {
    any row in entries { is_entered_in(row, result) }
  }

  claim if succeeds {
    every row in entries { has_entry(result, row) }
  }

  claim if succeeds {
    every boat in result.fleet.boats {
      any row in entries { is_entry_for(row, boat) }
    }
  }

  fleet = fleet_from(entries)
  first = entries.min_by(row => spelling(row)) else panic("a fleet has a boat")
  Division { name: copy first.optional("division"), fleet }
}

// A boat in two divisions would have two entries, and so be twice in the fleet of `everyone`.
proof fn share_no_boat(divisions: [Division], entries: [Row], everyone: Fleet) {
  require everyone.boats.size == entries.size,
    every i, boat in everyone.boats { is_entry_for(entries[i], boat) }
  require divisions.all_distinct(division => division.key())
  require every division in divisions { has_own_boats(division, entries) }
  claim are_apart(divisions)

  prove everyone.boats.all_distinct(boat => name_key(boat.sail))
  prove entries.all_distinct(row => name_key(row.optional("sail") else ""))
}

spec fn is_about(row: Row, division: Division) -> Bool {
  row.optional("sail") is some(sail) and has_key(division, name_key(sail))
}

// Returns each division's lines of the times or the rulings, in the order of `divisions`.
pub fn lines_by_division(take rows: List<Row>, divisions: [Division]) -> List<List<Row>> {
  proved require are_apart(divisions)
  claim if succeeds { result.size == divisions.size }
  claim if is_undivided(divisions) { succeeds and result[0] == rows }

  // A division gets all the lines that are about its own boats, and no others. No line is lost.
  claim if succeeds and not is_undivided(divisions) {
    (every i, division in divisions { result[i] == rows.filter(row => is_about(row, division)) })
      and every row in rows {
        any division in divisions { is_about(row, division) }
      }
  }

  // This decides which wrong line is named. The loop below refuses an unknown boat before any time
  // or ruling is read, so an earlier mistake would be passed over. With no divisions there's
  // nothing to sort, so every check is left to the file's reader, which names the first wrong line.
  if is_undivided(divisions) { return [rows] }

  var division_by_sail = Map<Text, Size>()
  for i, division in divisions {
    invariant every key, found in division_by_sail { found < i and has_key(divisions[found], key) }

    for boat in division.fleet.boats { division_by_sail[name_key(boat.sail)] = i }
  }

  var lines = List.filled(divisions.size, List<Row>())
  spec all_rows = rows
  for at, row in take rows {
    invariant lines.size == divisions.size
    invariant every i, division in divisions {
      lines[i] == all_rows[..at].filter(done => is_about(done, division))
    }

    invariant every done in all_rows[..at] {
      any division in divisions { is_about(done, division) }
    }

    sail = row.required("sail")
    i = division_by_sail.get(name_key(sail)) else fail not_entered(row, sail)
    check_division(row, divisions[i])

    // Without this step, it takes a long search to show that no other division gets the line.
    prove every j, division in divisions { is_about(row, division) == (j == i) }
    lines[i].push(row)
  }

  lines
}

// A line needn't name its boat's division, but it can't name another.
fn check_division(row: Row, division: Division) {
  named = row.optional("division") else return
  own = division.name else panic("a series with divisions names them all")
  if name_key(named) != name_key(own) {
    fail row.misfit("division", "{row.required("sail")}'s, which is {own}")
  }
}

pub spec fn have_same_boats(before: [Division], after: [Division]) -> Bool {
  after.size == before.size and every i, division in after {
    division.name == before[i].name and identical(division.fleet, before[i].fleet)
  }
}

// Gives each division the races that its own lines of the times make, which may be none.
pub fn add_races(times: [List<Row>], edit divisions: List<Division>) {
  require times.size == divisions.size
  claim have_same_boats(old divisions, divisions)
  claim succeeds
    == ((any own in times { own.size > 0 })
      and every i, division in old divisions { races_from(times[i], division.fleet) succeeds })
  claim if succeeds {
    every i, division in divisions {
      races_from(times[i], division.fleet) returns alone and alone == division.races
    }
  }

  if times.all(own => own.is_empty()) {
    fail BadLine { line: 1, message: "no times follow the heading" }
  }

  for i, edit division in divisions { division.races = races_from(times[i], division.fleet) }
}

pub fn add_rulings(rulings: [List<Row>], edit divisions: List<Division>) {
  require rulings.size == divisions.size
  claim have_same_boats(old divisions, divisions)
  claim if succeeds {
    every i, division in divisions {
      are_applied(rulings[i], division.fleet, (old divisions)[i].races, division.races)
    }
  }

  for i, edit division in divisions {
    apply_rulings(rulings[i], division.fleet, edit division.races, division.name)
  }
}
