// Reads the entries file, which has a line for each boat.
import unicode
import ./race { Factor, Handicap }
import ./series { Boat }
import ./sheet { BadLine, Row, read_rows }

pub type Fleet { pub readonly boats: List<Boat>, index_by_sail: Map<Text, Size> }

pub fn read_entries(text: Str) -> Fleet {
  rows = read_rows(text, ["sail", "handicap"])
  if rows.is_empty() {
    fail BadLine { line: 1, message: "no boats follow the heading" }
  }

  var fleet = Fleet { boats: [], index_by_sail: Map() }
  for row in rows {
    sail = row.required("sail")
    key = unicode.name_key(sail)
    if fleet.index_by_sail.get(key) is some(earlier) {
      fail row.problem("{sail} is already entered, on line {rows[earlier].line}")
    }

    handicap = parse_handicap(row.required("handicap"))
      else fail row.misfit("handicap", "a factor above 0 and below 10000, with up to 6 decimals")
    fleet.index_by_sail[key] = fleet.boats.size
    fleet.boats.push(Boat { sail, name: row.optional("name") else "", handicap })
  }

  fleet
}

fn parse_handicap(text: Str) -> Handicap? { Handicap.of(try Factor.read(text)) }

// Returns the position in `boats` of the boat that a row of another file is about.
pub fn Fleet.find(self, row: Row) -> Size {
  sail = row.required("sail")
  @index_by_sail.get(unicode.name_key(sail)) else fail row.problem("{sail} isn't in the entries")
}
