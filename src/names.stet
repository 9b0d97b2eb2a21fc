// Says which names are the same, for projects and builders alike.
import unicode

// Two names are the same just when their keys are, and a blank name has an empty key. Show a name
// as it was entered, and never by its key.
pub fn name_key(name: Str) -> Text { unicode.words(unicode.name_key(name)).join(" ") }
