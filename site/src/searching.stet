// The one way that the page's own searches compare a name with what's typed.
import text_search
import unicode
import ../../share/person_name { without_direction_controls }

pub fn matches(name: Str, typed: Str) -> Bool {
  text_search.contains(words_of(name), words_of(typed))
}

// A phone's keyboard adds a space after a word, and a name that's shown or copied from the page may
// have invisible marks around it. Neither should count.
fn words_of(text: Str) -> Text { unicode.words(without_direction_controls(text)).join(" ") }
