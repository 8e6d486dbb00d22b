// regatta ENTRIES TIMES [RULINGS] [--discards N] [--penalty CODE=POINTS]... [--explain]
//
// Reads the command line and the files, and prints the standings. No other module uses a port.
import cli
import io
import system
import ./entries { entry_columns, fleet_from }
import ./points { Points, parse_penalty_points, penalty_format }
import ./explanation { footnotes, lenient_penalties, working }
import ./report { standings_table }
import ./rulings { apply_rulings, ruling_columns }
import ./series { Code, Scoring, Series, parse_code }
import ./sheet { BadLine, Row, read_sheet }
import ./standings { standings }
import ./times { optional_time_columns, races_from, time_columns }
import ./unapplied { unapplied_rulings }

// Prints the standings of a sailing series. The files are CSV, with a heading line.
data Options {
  entries: cli.File,              // columns sail, handicap and perhaps name
  times: cli.File,                // columns race, sail, and either elapsed or start and finish
  rulings: cli.File?,             // columns race, sail, ruling and points
  discards: Size = 0,             // how many worst scores each boat drops
  penalties: List<(Text, Text)>,  // a penalty, as in DNF=12 (default: entries + 1; DSQ's for DNE)
  explain: Bool,                  // show the working for every boat and race
}

Options is cli.Cli {
  entries as "ENTRIES",
  times as "TIMES",
  rulings as "RULINGS",
  discards as "-d --discards N",
  penalties as "-p --penalty CODE=POINTS",
  explain as "-e --explain"
}

table Fault   | exit_code: u8 {
  bad_input   | 1
  bad_command | 2
  lost_output | 3
}

data Failure { fault: Fault, message: Text }

fn read_scoring(options: Options) -> Scoring {
  var penalties = Map<Code, Points>()
  for (name, value) in options.penalties {
    code = parse_code(name) else {
      codes = Code.all.map(code => code.label()).join(", ")
      fail bad_command("--penalty: \"{name}\" isn't one of {codes}")
    }

    if penalties.has(code) {
      fail bad_command("--penalty: {code.label()} was given twice")
    }

    penalties[code] = parse_penalty_points(value)
      else fail bad_command("--penalty: \"{value}\" isn't {penalty_format}")
  }

  Scoring { discards: options.discards, penalties }
}

fn bad_command(message: Str) -> Failure { Failure { fault: :bad_command, message } }
fn bad_input(message: Str) -> Failure { Failure { fault: :bad_input, message } }

fn locate(file: cli.File, problem: BadLine) -> Text {
  "{file.text()}: line {problem.line}: {problem.message}"
}

fn warn(message: Str) { io.print_error("regatta: warning: {message}") }

fn warn_about(file: cli.File, problems: [BadLine]) {
  for problem in problems { warn(locate(file, problem)) }
}

// Names the file in the failure for a line that's refused.
fn in_file<T: Owned>(file: cli.File, step: fn() -> T fails BadLine) -> T {
  step() catch e { fail bad_input(locate(file, e)) }
}

fn read_file(file: cli.File, columns: [Text]) -> List<Row> {
  text = io.read_text(file.path()) catch e { fail bad_command("{e}") }
  sheet = in_file(file, () => read_sheet(text, columns))
  warn_about(file, sheet.warnings)
  sheet.rows
}

fn read_series(options: Options) -> Series {
  // A file that's refused stops the command, and the rulings are never passed over.
  claim if succeeds { fleet_from returned _ and races_from returned _ }
  claim if succeeds and options.rulings is not none { apply_rulings returned _ }
  claim if succeeds { result.boats.all_distinct(boat => boat.sail) }

  // Each reader gets all the rows of the file that was just read.
  claim before fleet_from(rows) { last read_file returned split and split == rows }
  claim before races_from(rows, _) { last read_file returned split and split == rows }
  claim before apply_rulings(rows, _, _) { last read_file returned split and split == rows }

  // The series is the fleet and the races that they made, with the rulings applied.
  claim if succeeds { last fleet_from returned made and made.boats == result.boats }
  claim if succeeds and options.rulings is none {
    last races_from returned sailed and sailed == result.races
  }

  claim before apply_rulings(_, _, unruled) {
    last races_from returned sailed and sailed == unruled
  }

  claim if succeeds {
    every apply_rulings(_, _, ruled) returned _ { ruled == result.races }
  }

  entries = read_file(options.entries, entry_columns)
  fleet = in_file(options.entries, () => fleet_from(entries))
  times = read_file(options.times, time_columns)
  var races = in_file(options.times, () => races_from(times, fleet))
  if options.rulings is some(file) {
    rulings = read_file(file, ruling_columns)
    in_file(file, () => apply_rulings(rulings, fleet, edit races))
    warn_about(file, unapplied_rulings(rulings, ruling_columns, fleet, races))
  }

  columns = time_columns + optional_time_columns
  warn_about(options.times, unapplied_rulings(times, columns, fleet, races))
  Series { boats: fleet.boats, races }
}

fn run(options: Options) {
  // What's scored is what was read, and the table is made from those standings.
  claim before standings(scored, used) {
    (last read_series returned series and series == scored)
      and (last read_scoring returned scoring and scoring == used)
  }

  claim before standings_table(shown, _, _) { last standings returned rows and rows == shown }

  // Nothing goes to standard output until the whole series has been read and scored.
  claim before io.with_stdout(_) { standings_table returned _ }
  claim never uses Stdout except [io.with_stdout]

  scoring = read_scoring(options)
  series = read_series(options)
  rows = standings(series, scoring) catch e {
    fail bad_input(match e {
      :too_many_discards(discards, races) =>
        "--discards {discards} would leave no race to count, in a series of {races}"
      :nothing_to_average(sail) =>
        "{sail} has redress in every race, so there's no other race to average"
    })
  }

  for warning in lenient_penalties(rows, series.races) { warn(warning) }

  var output = standings_table(rows, series.races, scoring.discards) + footnotes(rows)
  if options.explain {
    for row in rows { output.add("\n{working(row, series.races)}") }
  }

  io.with_stdout(print => print(output)) catch e {
    fail Failure { fault: :lost_output, message: "the output is incomplete: {e.text()}" }
  }
}

fn main() -> u8 {
  options = cli.read<Options>("regatta", reject_repeats: true) catch e { return cli.report(e) }
  run(options) catch failure {
    return io.report(failure.fault.exit_code, "regatta: {system.unquoted_line(failure.message)}")
  }

  0
}
