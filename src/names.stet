// Decides which spellings are the same division, sail number or heading.
import unicode

const dot_above: Char = '\u{307}'

// Two names have the same key if they differ only in case, in spaces at their ends, or in how an
// accented letter was typed.
pub fn name_key(name: Str) -> Text { with_one_i(unicode.name_key(name)) }

// Turkish pairs I with ı and İ with i, so all four count as i.
fn with_one_i(take key: Text) -> Text {
  if not key.contains("ı") and not key.contains("\u{307}") { return key }

  // İ has become an i and a dot, which may have other accents between them.
  var plain = "", is_on_i = false
  for c in unicode.nfd(key).replace("ı", "i").chars {
    if unicode.category(c) is not :nonspacing_mark | :spacing_mark { is_on_i = c == 'i' }
    if not (is_on_i and c == dot_above) { plain.push_char(c) }
  }

  unicode.nfc(plain)
}

expect name_key("Σκάφη") != name_key("ΣΚΑΦΗ")
expect name_key("Class 1") != name_key("Class  1")
expect name_key("Große é") == name_key(" GROSSE É ")
expect name_key("İ\u{1715}") == name_key("i\u{1715}")  // This spacing mark sorts before the dot.

test "the four are one letter in any name" (before: Text, after: Text) {
  expect name_key("{before}{each("I", "İ", "ı")}{after}") == name_key("{before}i{after}")
}
