// Reads a file's text as the command does, for the tests of other modules.
import ../entries { Fleet, entry_columns, fleet_from }
import ../series { Race }
import ../sheet { Row, read_sheet }
import ../times { races_from, time_columns }

pub fn read_rows(text: Str, required: [Text]) -> List<Row> { read_sheet(text, required).rows }

pub fn read_entries(text: Str) -> Fleet { fleet_from(read_rows(text, entry_columns)) }

pub fn read_times(text: Str, fleet: Fleet) -> List<Race> {
  races_from(read_rows(text, time_columns), fleet)
}
