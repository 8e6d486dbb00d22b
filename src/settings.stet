// Reads the scorer's discards and penalty values, which are for every division or for one.
import ./codes { Code, code_list, parse_code }
import ./names { name_key }
import ./points { Points, parse_points, points_format }
import ./series { Scoring }

// A setting's scope is the key of a division's name, or none if it's for every division.
type Scope = Text?

pub type Settings {
  discards: Map<Scope, Size> = Map(),
  penalties: Map<(Scope, Code), Points> = Map(),
  names: List<Text> = [],  // each division that a setting names, as it was typed
}

pub data BadSetting { message: Text }

pub fn settings_from(discards: [Text], penalties: [Text]) -> Settings {
  var settings = Settings {}
  for option in discards { settings.add_discards(option) }
  for option in penalties { settings.add_penalty(option) }
  settings
}

// Reads N or NAME=N.
fn Settings.add_discards(edit self, option: Str) {
  (name, value) = cut_name(option, '=')
  key = scope_of(name)
  if @discards.has(key) {
    fail BadSetting { message: "--discards was given twice{whose(name)}" }
  }

  @discards[key] = parse_discards(value)
    else fail BadSetting { message: "--discards: \"{value}\" isn't a whole number from 0 up" }
  if name is some(typed) { @names.push(typed) }
}

fn parse_discards(text: Str) -> Size? { Size.of(try text.to_int()) }

// Reads CODE=POINTS or NAME:CODE=POINTS.
fn Settings.add_penalty(edit self, option: Str) {
  (subject, some(value)) = option.cut_last('=')
    else fail BadSetting { message: "--penalty takes CODE=POINTS or NAME:CODE=POINTS" }
  (name, word) = cut_name(subject, ':')
  code = parse_code(word)
    else fail BadSetting { message: "--penalty: \"{word}\" isn't one of {code_list}" }

  key = (scope_of(name), code)
  if @penalties.has(key) {
    fail BadSetting { message: "--penalty: {code.label()} was given twice{whose(name)}" }
  }

  @penalties[key] = parse_points(value)
    else fail BadSetting { message: "--penalty: \"{value}\" isn't {points_format}" }
  if name is some(typed) { @names.push(typed) }
}

// Returns any name, and the rest. A name may contain the separator, so it runs to the last one.
fn cut_name(text: Str, separator: Ascii) -> (Str?, Str) {
  (before, after) = text.cut_last(separator)
  if after is some(rest) { (before, rest) } else { (none, text) }
}

fn scope_of(name: Str?) -> Scope { name_key(try name) }

fn whose(name: Str?) -> Text {
  if name is some(typed) { " for {typed}" } else { "" }
}

// Returns the first name in a setting that isn't one of these divisions'.
pub fn Settings.unknown_name(self, divisions: [Text]) -> Text? {
  known = Set.of(divisions.map(name => name_key(name)))
  copy try @names.first_where(name => not known.has(name_key(name)))
}

// A division's own settings replace the general ones, each by itself.
pub fn Settings.scoring_for(self, division: Str?) -> Scoring {
  // It has the division's own settings, and the general ones where it has none, and nothing else.
  claim result.discards == (@discards.get(scope_of(division)) else @discards.get(none) else 0)
  claim every code: Code {
    result.penalties.get(code)
      == (@penalties.get((scope_of(division), code)) else @penalties.get((none, code)))
  }

  own = scope_of(division)
  var penalties = Map<Code, Points>()
  for at, code in Code.all {
    invariant every done: Code {
      penalties.get(done)
        == if Int(done) < at {
          @penalties.get((own, done)) else @penalties.get((none, done))
        } else {
          none
        }
    }

    penalties[code] = @penalties.get((own, code)) else @penalties.get((none, code)) else continue
  }

  Scoring { discards: @discards.get(own) else @discards.get(none) else 0, penalties }
}
