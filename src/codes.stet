// The words for penalties and other rulings, as the scorer types them and the standings show them.

// The penalties that replace a boat's place. The race officer's can stand in for a finish time.
pub table Code | meaning: Str                        | is_from_race_officer: Bool {
  dnc          | "did not come"                      | true
  dns          | "did not start"                     | true
  ocs          | "on the course side at the start"   | true
  ufd          | "disqualified under the U flag"     | true
  bfd          | "disqualified under the black flag" | true
  nsc          | "did not sail the course"           | true
  dnf          | "did not finish"                    | true
  ret          | "retired"                           | true
  dsq          | "disqualified"                      | false
  dne          | "disqualified, and not excludable"  | false
}

pub fn Code.label(self) -> Text { @name.upper_ascii() }

pub fn parse_code(text: Str) -> Code? { Code.from_name(text.lower_ascii()) }

// SCP adds points to a boat's place, and RDG gives it redress.
pub type Ruling = penalty(Code) | scp | rdg

const scp_label = "SCP"
const rdg_label = "RDG"

pub fn Ruling.label(self) -> Text {
  match self {
    :penalty(code) => code.label()
    :scp => scp_label
    :rdg => rdg_label
  }
}

pub fn parse_ruling(text: Str) -> Ruling? {
  if parse_code(text) is some(code) { return :penalty(code) }
  if text.equals_no_case_ascii(scp_label) { return :scp }
  if text.equals_no_case_ascii(rdg_label) { return :rdg }
  none
}

// These are for a message about a word that isn't one of them.
pub const code_list = Code.all.map(code => code.label()).join(", ")
pub const ruling_list = "{code_list}, {scp_label} or {rdg_label}"
