// The one way that the page's own searches compare a name with what's typed.
import text_search
import unicode

// A phone's keyboard adds a space after a word, so only the spaces between words count.
pub fn matches(name: Str, typed: Str) -> Bool {
  text_search.contains(unicode.words(name).join(" "), unicode.words(typed).join(" "))
}
