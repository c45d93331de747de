// The classes of Unicode's bidirectional algorithm (UAX 9) that can reach past a name, with every
// control and a letter of each right-to-left block.
const embeddings = "\u{202a}\u{202b}\u{202c}\u{202d}\u{202e}"
const isolate_starts = "\u{2066}\u{2067}\u{2068}"
const isolate_end = '\u{2069}'
const paragraph_ends = "\n\r\u{1c}\u{1d}\u{1e}\u{85}\u{2029}"
const right_to_left = "שم٣ހࢠ\u{61c}\u{200f}\u{fb1d}\u{fefb}\u{10800}\u{1e900}"
const others = "Eũ’7 (\u{200c}"

fn chars_of(text: Str) -> List<Char> {
  var chars = List<Char>()
  for c in text.chars { chars.push(c) }
  chars
}

// Whether the text after this is laid out as if this were a word in English.
fn keeps_to_itself(text: Str) -> Bool {
  var depth = 0
  for c in text.chars {
    if chars_of(isolate_starts).has(c) { depth += 1 }
    if c == isolate_end { depth -= 1 }
    if depth < 0 or chars_of(paragraph_ends).has(c) { return false }
    if depth == 0 and chars_of("{embeddings}{right_to_left}").has(c) { return false }
  }

  depth == 0
}

test "no name reaches into the text around it, or loses a letter" {
  all = chars_of("{embeddings}{isolate_starts}{isolate_end}{paragraph_ends}{right_to_left}{others}")
  letters = chars_of("{right_to_left}{others}").filter(c => c != ' ')
  for first in all {
    for second in all {
      for third in all {
        shown = "{PersonName("{first}{second}{third}")}"
        expect keeps_to_itself(shown)
        expect chars_of(shown).filter(c => letters.has(c))
          == [first, second, third].filter(c => letters.has(c))
      }
    }
  }
}

expect "{PersonName("Ng'ang'a Wanjirũ")}" == "Ng'ang'a Wanjirũ"
