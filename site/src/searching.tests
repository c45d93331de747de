// No word is part of another, so a search can only find whole words.
type Word = maize | flour | oil
type Space = plain | no_break | wide | tab

table Space.text(self) -> Str {
  :plain    => " "
  :no_break => "\u{a0}"
  :wide     => "\u{3000}"
  :tab      => "\t"
}

// Each word has one or more spaces after it, apart from the last, which has any number.
data Phrase { before: List<Space>, words: List<(Word, Space, List<Space>)>, is_last_spaced: Bool }

fn Phrase.text(self) -> Text {
  var text = @before.map(it => it.text()).join("")
  for at, (word, space, more) in @words {
    text.add(word.name)
    if at < @words.size - 1 or @is_last_spaced {
      text.add(([space] + more).map(it => it.text()).join(""))
    }
  }

  text
}

test "a name is found just if it has the typed words in a row, however either is spaced" (
  name: Phrase,
  typed: Phrase,
) {
  (has, wanted) = (name.words.map(it => it.0), typed.words.map(it => it.0))
  is_in_name = any at in 0..=has.size - wanted.size { has[at..at + wanted.size] == wanted }
  expect matches(name.text(), typed.text()) == is_in_name
}
