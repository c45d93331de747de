// These tests break each rule in `State.rules` on purpose. The mutations never do, so nothing else
// would notice if a rule were weakened or removed.
import ../share/staples { Label, Pack }

fn flour() -> Staple {
  Staple {
    label: Label { name: "Flour", picture: :flour },
    measure: :weight,
    packs: [Pack { size: 1000, price: 90 }, Pack { size: 2000, price: 170 }],
  }
}

fn stocked() -> State {
  var state = State {}
  state.staples.insert("flour", flour())
  state
}

// Juma is a shopkeeper, and everyone else is a customer.
fn is_allowed(before: State, user_id: Str, make_edit: fn(edit State)) -> Bool {
  role: Role = if user_id == "juma" { :shopkeeper } else { :customer }
  var after = copy before, tx = saved_state.fake_tx(user_id, Moment.epoch(), role.rank())
  make_edit(edit after)
  saved_state.run_rules(before, after, edit tx)
  tx.broken_rule is none
}

test "only a shopkeeper can set someone else's name" {
  expect is_allowed(stocked(), each("amina", "juma"), state => state.names.put("amina", "Amina"))
  expect not is_allowed(stocked(), "baraka", state => state.names.put("amina", "Amina"))
}

test "only a shopkeeper can change the shelf" {
  (id, cheap) = (each("flour", "new"), Staple { ..flour(), packs: [Pack { size: 1000, price: 1 }] })
  expect is_allowed(stocked(), "juma", state => state.staples.put(id, cheap))
  expect not is_allowed(stocked(), "amina", state => state.staples.put(id, cheap))
}

test "a staple is never erased, and keeps its measure" {
  poured = Staple { ..flour(), measure: :volume }
  expect not is_allowed(stocked(), "juma", state => state.staples.put("flour", poured))
  expect not is_allowed(stocked(), "juma", state => state.staples.remove("flour"))
}
