// What the page and the server both tell someone who can't join by themselves.
pub const ask_for_invitation: Literal = "Ask at the counter for an invitation."
