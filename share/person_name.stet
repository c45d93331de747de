// A person's name, as the page is sent it. Anyone who joins chooses their own, so its text is
// private here, and a screen can only show it by putting it in a string or in markup.
pub type PersonName { typed: Text }

pub fn PersonName.new(typed: Str) -> PersonName { PersonName { typed } }

// Right-to-left letters would pull the digits and punctuation that follow into the name, so they go
// between Unicode's isolating marks. Unlike a <bdi>, those also work in a dialog's question and in
// a title.
pub PersonName is Shown {
  fn text(self) -> Text {
    name = without_direction_controls(@typed)
    if name.chars.any(may_be_right_to_left) { "\u{2068}{name}\u{2069}" } else { name }
  }
}

// It's sent as it was typed. That's also what a data table has, so draw a name's cell yourself.
pub PersonName is StandIn {
  is_lossless = true
  fn stand_in(self) -> Text { @typed }
  fn from_stand_in(take typed: Text) -> PersonName? { PersonName { typed } }
}

// An override would reverse what follows it, and an isolating mark or the end of a paragraph would
// get out of the marks around a name.
pub fn without_direction_controls(text: Str) -> Text {
  var kept = ""
  for c in text.chars {
    match c {
      '\u{202a}'..='\u{202e}' | '\u{2066}'..='\u{2069}' => {}
      '\n' | '\r' | '\u{1c}'..='\u{1e}' | '\u{85}' | '\u{2029}' => kept.push(' ')
      else => kept.push_char(c)
    }
  }

  kept
}

// The blocks that Unicode keeps for right-to-left scripts, and the right-to-left mark.
fn may_be_right_to_left(c: Char) -> Bool {
  c is '\u{590}'..='\u{8ff}' | '\u{200f}' | '\u{fb1d}'..='\u{fdff}' | '\u{fe70}'..='\u{feff}'
    or c is '\u{10800}'..='\u{10fff}' | '\u{1e800}'..='\u{1efff}'
}
