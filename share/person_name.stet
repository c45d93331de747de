// A person's name, as the page is sent it. Anyone who joins chooses their own, so its text is
// private here, and a screen can only show it by putting it in a string or in markup.
pub type PersonName { typed: Text }

pub fn PersonName.new(typed: Str) -> PersonName { PersonName { typed } }

pub PersonName is Shown {
  fn text(self) -> Text { @typed }
}

// It's sent, and sorted in a table, as it was typed.
pub PersonName is StandIn {
  is_lossless = true
  fn stand_in(self) -> Text { @typed }
  fn from_stand_in(take typed: Text) -> PersonName? { PersonName { typed } }
}
