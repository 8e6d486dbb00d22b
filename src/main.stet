// regatta ENTRIES TIMES [RULINGS] [-d [NAME=]N]... [-p [NAME:]CODE=POINTS]... [--explain]
//
// Reads the command line and the files, and prints the standings. No other module uses a port.
import cli
import io
import system
import ./divisions {
  Division, add_races, add_rulings, are_apart, divisions_from, have_same_boats, lines_by_division,
}
import ./entries { entry_columns }
import ./explanation { footnotes, working }
import ./lenient { lenient_penalties }
import ./report { standings_table }
import ./rulings { ruling_columns }
import ./series { Boat, Scoring }
import ./settings { Settings, settings_from }
import ./sheet { BadLine, Row, read_sheet }
import ./standings { Standing, standings }
import ./times { time_columns }
import ./unapplied { unapplied_in_rulings, unapplied_in_times }

// Prints the standings of a sailing series. The files are CSV, with a heading line.
// -d NAME=N and -p NAME:CODE=POINTS are for the division NAME, in place of -d N and -p CODE=POINTS.
data Options {
  entries: cli.File,             // columns sail, handicap and perhaps name and division
  times: cli.File,               // columns race, sail, and either elapsed or start and finish
  rulings: cli.File?,            // columns race, sail, ruling and points
  discards: List<cli.AnyText>,   // how many worst scores each boat drops (0 by default)
  penalties: List<cli.AnyText>,  // a penalty, as in DNF=12 (default: entries + 1; DSQ's for DNE)
  explain: Bool,                 // show the working for every boat and race
}

Options is cli.Cli {
  entries as "ENTRIES",
  times as "TIMES",
  rulings as "RULINGS",
  discards as "-d --discards [NAME=]N",
  penalties as "-p --penalty [NAME:]CODE=POINTS",
  explain as "-e --explain"
}

table Fault   | exit_code: u8 {
  bad_input   | 1
  bad_command | 2
  lost_output | 3
}

data Failure { fault: Fault, message: Text }

fn read_settings(options: Options) -> Settings {
  discards = options.discards.map(option => option.text())
  penalties = options.penalties.map(option => option.text())
  settings_from(discards, penalties) catch e { fail bad_command(e.message) }
}

fn bad_command(message: Str) -> Failure { Failure { fault: :bad_command, message } }
fn bad_input(message: Str) -> Failure { Failure { fault: :bad_input, message } }

fn locate(file: cli.File, problem: BadLine) -> Text {
  "{file.text()}: line {problem.line}: {problem.message}"
}

fn warn(message: Str) { io.print_error("regatta: warning: {message}") }

fn warn_about(file: cli.File, problems: [BadLine]) {
  for problem in problems { warn(locate(file, problem)) }
}

// Names the file in the failure for a line that's refused.
fn in_file<T: Owned>(file: cli.File, step: fn() -> T fails BadLine) -> T {
  step() catch e { fail bad_input(locate(file, e)) }
}

fn read_file(file: cli.File, columns: [Text]) -> List<Row> {
  text = io.read_text(file.path()) catch e { fail bad_command("{e}") }
  sheet = in_file(file, () => read_sheet(text, columns))
  warn_about(file, sheet.warnings)
  sheet.rows
}

// Returns each division's lines of the times or the rulings.
fn read_lines(file: cli.File, columns: [Text], divisions: [Division]) -> List<List<Row>> {
  proved require are_apart(divisions)
  claim if succeeds { result.size == divisions.size }

  // All the rows of the file are sorted into these divisions.
  claim before lines_by_division(rows, among) {
    among == divisions and last read_file returned split and split == rows
  }

  claim if succeeds { last lines_by_division returned lines and lines == result }

  rows = read_file(file, columns)
  lines_by_division(rows, divisions) catch e { fail bad_input(locate(file, e)) }
}

fn read_divisions(options: Options) -> List<Division> {
  // A file that's refused stops the command, and the rulings are never passed over.
  claim if succeeds { divisions_from returned _ and add_races returned _ }
  claim if succeeds and options.rulings is not none { add_rulings returned _ }
  claim if succeeds { are_apart(result) }

  // Each reader gets all the rows of the file that was just read.
  claim before divisions_from(rows) { last read_file returned split and split == rows }
  claim before add_races(lines, _) { last read_lines returned split and split == lines }
  claim before add_rulings(lines, _) { last read_lines returned split and split == lines }

  // The divisions are those of the entries, with their races added and then the rulings applied.
  claim before read_lines(_, _, among) {
    last divisions_from returned made and have_same_boats(made, among)
  }

  claim before add_races(_, unraced) { last divisions_from returned made and made == unraced }
  claim if succeeds and options.rulings is none {
    every add_races(_, raced) returned _ { raced == result }
  }

  claim before add_rulings(_, unruled) {
    every add_races(_, raced) returned _ { raced == unruled }
  }

  claim if succeeds {
    every add_rulings(_, ruled) returned _ { ruled == result }
  }

  entries = read_file(options.entries, entry_columns)
  var divisions = in_file(options.entries, () => divisions_from(entries))
  times = read_lines(options.times, time_columns, divisions)
  in_file(options.times, () => add_races(times, edit divisions))
  if options.rulings is some(file) {
    rulings = read_lines(file, ruling_columns, divisions)
    in_file(file, () => add_rulings(rulings, edit divisions))
    warn_about(file, unapplied_in_rulings(rulings, divisions))
  }

  warn_about(options.times, in_file(options.times, () => unapplied_in_times(times, divisions)))
  divisions
}

// A division that hasn't raced has no rows.
data Scored { division: Division, discards: Size, rows: List<Standing> }

// The rows are the standings of the division's own series, with its own settings.
spec fn is_scored_alone(scored: Scored, division: Division, scoring: Scoring) -> Bool {
  scored.division == division
    and if division.races.is_empty() {
      scored.rows.is_empty()
    } else {
      standings(division.series(), scoring) returns alone
        and alone == scored.rows
        and scored.discards == scoring.discards
    }
}

fn score_all(divisions: [Division], settings: Settings) -> List<Scored> {
  proved require are_apart(divisions)
  claim if succeeds {
    result.size == divisions.size and every i, division in divisions {
      is_scored_alone(result[i], division, settings.scoring_for(division.name))
    }
  }

  // A boat in a division that has raced has one row there, and none in any other division.
  claim if succeeds {
    every i, division in divisions {
      every boat in division.fleet.boats {
        every j, scored in result {
          scored.rows.count(row => row.boat == boat)
            == if i == j and division.races.size > 0 { 1 } else { 0 }
        }
      }
    }
  }

  divisions.map(division => score(division, settings.scoring_for(division.name)))
}

fn score(division: Division, scoring: Scoring) -> Scored {
  claim if succeeds { is_scored_alone(result, division, scoring) }
  claim if succeeds {
    every boat: Boat {
      result.rows.count(row => row.boat == boat)
        == if division.races.size > 0 and division.fleet.boats.has(boat) { 1 } else { 0 }
    }
  }

  // A division that hasn't raced is never refused, and no other is unless it would be alone.
  claim fails == (division.races.size > 0 and standings(division.series(), scoring) fails)

  if division.races.is_empty() { return Scored { division, discards: 0, rows: [] } }

  rows = standings(division.series(), scoring) catch e {
    fail bad_input(division.label(match e {
      :too_many_discards(discards, races) =>
        "--discards {discards} would leave no race to count, in a series of {races}"
      :nothing_to_average(sail) =>
        "{sail} has redress in every race, so there's no other race to average"
    }))
  }

  Scored { division, discards: scoring.discards, rows }
}

// Returns all that's printed for one division.
fn section(scored: Scored, explain: Bool) -> Text {
  Scored { division, discards, rows } = scored
  if division.races.is_empty() {
    return division.label("{division.fleet.boats.size.with_noun("boat", "boats")}, no races yet\n")
  }

  var text = division.label(standings_table(rows, division.races, discards))
  text.add(footnotes(rows, division.races))
  if explain {
    for row in rows { text.add("\n{working(row, division.races)}") }
  }

  text
}

fn run(options: Options) {
  // What's scored is what was read, and each table is made from those standings.
  claim before score_all(scored, used) {
    (last read_divisions returned divisions and divisions == scored)
      and (last read_settings returned settings and settings == used)
  }

  claim before standings_table(shown, _, _) {
    last score_all returned results and any scored in results { scored.rows == shown }
  }

  // Nothing goes to standard output until every division has been read and scored.
  claim before io.with_stdout(_) { score_all returned _ }
  claim never uses Stdout except [io.with_stdout]

  settings = read_settings(options)
  divisions = read_divisions(options)
  if settings.unknown_name(divisions.filter_map(division => copy division.name)) is some(name) {
    fail bad_command("an option names the division \"{name}\", but no boat is in it")
  }

  results = score_all(divisions, settings)
  for Scored { division, rows, .. } in results {
    for warning in lenient_penalties(rows, division.races) { warn(division.label(warning)) }
  }

  output = results.map(scored => section(scored, options.explain)).join("\n")
  io.with_stdout(print => print(output)) catch e {
    fail Failure { fault: :lost_output, message: "the output is incomplete: {e.text()}" }
  }
}

fn main() -> u8 {
  options = cli.read<Options>("regatta", reject_repeats: true) catch e { return cli.report(e) }
  run(options) catch failure {
    return io.report(failure.fault.exit_code, "regatta: {system.unquoted_line(failure.message)}")
  }

  0
}
