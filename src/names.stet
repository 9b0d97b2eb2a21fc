// Says which names are the same, for projects and builders alike.
import unicode

const first_mark: Char = '\u{300}'  // Unicode has no combining mark below this.
const dot_above: Char = '\u{307}'

pub fn is_blank(name: Str) -> Bool { unicode.trim(name).is_empty() }

// Two names are the same just when their keys are. Show a name as it was entered, never by its key.
pub fn name_key(name: Str) -> Text {
  with_plain_i(unicode.words(unicode.name_key(name)).join(" "))
}

// Writes each form of i as a plain one. With its case folded, İ is an i and a separate dot.
fn with_plain_i(take folded: Text) -> Text {
  if folded.is_ascii() { return folded }

  var plain = "", is_on_i = false
  plain.reserve(folded.size)
  for char in unicode.nfd(folded).chars {
    if is_on_i and char == dot_above { continue }
    is_on_i = char is 'i' | 'ı' or (is_on_i and goes_before_dot(char))
    plain.push_char(if char == 'ı' { 'i' } else { char })
  }

  plain
}

// Whether NFD puts this mark between a letter and its dot, as it does one that's written below.
fn goes_before_dot(char: Char) -> Bool {
  char >= first_mark and unicode.nfd("{dot_above}{char}").starts_with("{char}")
}
