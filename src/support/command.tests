// Runs the real command on a simulated machine.
import server/scenarios { CommandResult, run_command, write_file }
import ../main as regatta

pub type File = entries | times | rulings

// Each file is whole, with its heading. On the machine, it's named "entries", "times" or "rulings".
pub type Files { contents: Map<File, List<u8>> }

pub fn Files.new(entries: [u8], times: [u8], rulings: [u8]? = none) -> Files {
  var files = Files { contents: Map() }
  files.set(:entries, entries)
  files.set(:times, times)
  if rulings is some(given) { files.set(:rulings, given) }
  files
}

pub fn Files.get(self, file: File) -> [u8] { @contents[file] }
pub fn Files.set(edit self, file: File, contents: [u8]) { @contents[file] = copy contents }

pub fn Files.lines(self, file: File) -> List<Text> {
  @get(file).utf8_lossy().lines().map(line => copy line)
}

pub fn Files.without_rulings(self) -> Files { Files(@get(:entries), @get(:times)) }

// Runs the command on the files, with these options.
pub fn Files.score(self, options: Str = "") -> CommandResult {
  names = @contents.map((file, _) => file.name).join(" ")
  var result = CommandResult {}
  @on_machine(() => { result = run_command("{names} {options}") })
  result
}

// This is for a test that has to write its own command line.
pub fn Files.on_machine(self, scene: fn()) {
  scenarios.run(regatta.main, autostart: false, () => {
    for file, contents in @contents { write_file(file.name, contents) }
    scene()
  })
}

const example_entries: [u8] = embed "../../example/entries.csv"
const example_times: [u8] = embed "../../example/times.csv"
const example_rulings: [u8] = embed "../../example/rulings.csv"

// The series in example/, which README.md shows.
pub fn example() -> Files { Files(example_entries, example_times, example_rulings) }

// These put the usual heading above a file's lines.
pub fn entries_file(lines: Str) -> Text { "sail,handicap\n{lines}" }
pub fn divided_entries_file(lines: Str) -> Text { "sail,handicap,division\n{lines}" }
pub fn times_file(lines: Str) -> Text { "race,sail,elapsed\n{lines}" }
pub fn rulings_file(lines: Str) -> Text { "race,sail,ruling,points\n{lines}" }

pub fn refusal(exit_code: u8, message: Str) -> CommandResult {
  CommandResult { exit_code, stderr: "regatta: {message}\n" }
}

pub fn ignored_warning(file: File, line: Int, text: Str) -> Text {
  "regatta: warning: {file.name}: line {line}: "
    + "{text} is in a column that's ignored, and isn't applied\n"
}
