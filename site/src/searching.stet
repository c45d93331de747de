// The one way that the page's own searches compare a name with what's typed.
import text_search

pub fn matches(name: Str, typed: Str) -> Bool { text_search.contains(name, typed) }
