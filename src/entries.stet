// Reads the entries file, which has a line for each boat.
import ./handicap { Factor, Handicap }
import ./names { name_key }
import ./series { Boat }
import ./sheet { BadLine, Row }

pub type Fleet { pub readonly boats: List<Boat>, index_by_sail: Map<Text, Size> }
  // A sail number leads to its own boat, and so no two boats have the same one.
  claim every i, boat in @boats { @index_by_sail.get(name_key(boat.sail)) == i }
  claim every key, i in @index_by_sail { i < @boats.size and name_key(@boats[i].sail) == key }
  claim @boats.all_distinct(boat => boat.sail)

pub const entry_columns: List<Text> = ["sail", "handicap"]

const handicap_format = "a factor below 10 that multiplies the elapsed time "
  + "(above 0, with up to 6 decimals). For a Portsmouth number, enter 1000 divided by it. "
  + "For a US Portsmouth number, enter 100 divided by it"

pub fn fleet_from(rows: [Row]) -> Fleet {
  // Each line is a boat, with that line's sail number and handicap.
  claim if succeeds {
    result.boats.size == rows.size and every i, boat in result.boats { is_entry_for(rows[i], boat) }
  }

  // A handicap of 10 or more, as it's written, is refused, and never converted or clamped.
  claim if succeeds {
    every row in rows {
      row.optional("handicap") is some(cell) and Factor.read(cell) is some(factor) and factor < 10
    }
  }

  if rows.is_empty() {
    fail BadLine { line: 1, message: "no boats follow the heading" }
  }

  var fleet = Fleet { boats: [], index_by_sail: Map() }
  for at, row in rows {
    invariant fleet.boats.size == at
      and every i, boat in fleet.boats { is_entry_for(rows[i], boat) }

    sail = row.required("sail")
    key = name_key(sail)
    if fleet.index_by_sail.get(key) is some(earlier) {
      fail row.problem("{sail} is already entered, on line {rows[earlier].line}")
    }

    handicap =
      parse_handicap(row.required("handicap")) else fail row.misfit("handicap", handicap_format)
    fleet.index_by_sail[key] = fleet.boats.size
    fleet.boats.push(Boat { sail, name: row.optional("name") else "", handicap })
  }

  fleet
}

pub spec fn is_entry_for(row: Row, boat: Boat) -> Bool {
  row.optional("sail") == boat.sail[..]
    and row.optional("handicap") is some(cell)
    and parse_handicap(cell) == boat.handicap
}

fn parse_handicap(text: Str) -> Handicap? { Handicap.of(try Factor.read(text)) }

// Returns the position in `boats` of the boat that a row of another file is about.
pub fn Fleet.find(self, row: Row) -> Size {
  claim if succeeds {
    result < @boats.size and name_key(@boats[result].sail) == name_key(row.required("sail"))
  }

  claim if row.optional("sail") is some(sail) {
    every boat in @boats {
      if name_key(boat.sail) == name_key(sail) { succeeds }
    }
  }

  sail = row.required("sail")
  @index_by_sail.get(name_key(sail)) else fail not_entered(row, sail)
}

pub fn not_entered(row: Row, sail: Str) -> BadLine { row.problem("{sail} isn't in the entries") }
