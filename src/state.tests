// These tests break each rule in `State.rules` on purpose. The mutations never do, so nothing else
// would notice if a rule were weakened or removed.
import ../share/basket { Basket, ShoppingList, Want }
import ../share/filling { Limit }
import ../share/staples { Label, Pack }
import ./order { Status }

fn flour() -> Staple {
  Staple {
    label: Label { name: "Flour", picture: :flour },
    measure: :weight,
    packs: [Pack { size: 1000, price: 90 }, Pack { size: 2000, price: 170 }],
  }
}

fn stocked() -> State {
  var state = State { shop: Shop { bag_price: 20 } }
  state.staples.insert("flour", flour())
  state
}

table role_of(user_id: Str) -> Role {
  "njeri" => :owner
  "juma"  => :shopkeeper
  else    => :customer
}

fn is_allowed(before: State, user_id: Str, make_edit: fn(edit State)) -> Bool {
  var after = copy before
  var tx = saved_state.fake_tx(user_id, Moment.epoch(), role_of(user_id).rank())
  make_edit(edit after)
  saved_state.run_rules(before, after, edit tx)
  tx.broken_rule is none
}

test "only a shopkeeper can set someone else's name" {
  expect is_allowed(stocked(), each("amina", "juma"), state => state.names.put("amina", "Amina"))
  expect not is_allowed(stocked(), "baraka", state => state.names.put("amina", "Amina"))
}

test "only the owner can change the shop's details" {
  expect is_allowed(stocked(), "njeri", state => state.shop.till = "123456")
  expect not is_allowed(stocked(), each("juma", "amina"), state => state.shop.till = "123456")
}

test "only the owner can change the number of new customers a day" {
  someone = each("njeri", "juma", "amina")
  expect is_allowed(stocked(), someone, state => state.shop.daily_places = 51)
    == (someone == "njeri")
}

test "only the owner can change the carrier bag's price" {
  someone = each("njeri", "juma", "amina")
  expect is_allowed(stocked(), someone, state => state.shop.bag_price = 30) == (someone == "njeri")
}

test "today's joins go up one at a time, to the shop's number" {
  (today, joined, next) = (Moment.epoch() - 3h, each(1, 49, 50, 51), each(0, 1, 2, 3, 50, 51, 52))
  var before = stocked()
  before.joins.put(today, joined)
  is_a_join = (joined, next) == (1, 2) or (joined, next) == (49, 50)
  if next != joined {
    expect is_allowed(before, "amina", state => state.joins.put(today, next)) == is_a_join
  }

  expect not is_allowed(before, "njeri", state => state.joins.remove(today))
  expect not is_allowed(before, "amina", state => state.joins.put(today + 24h, 1))
}

test "only a shopkeeper can change the shelf" {
  (id, cheap) = (each("flour", "new"), Staple { ..flour(), packs: [Pack { size: 1000, price: 1 }] })
  expect is_allowed(stocked(), "juma", state => state.staples.put(id, cheap))
  expect not is_allowed(stocked(), "amina", state => state.staples.put(id, cheap))
}

test "a staple is never erased, and keeps its measure" {
  poured = Staple { ..flour(), measure: :volume }
  expect not is_allowed(stocked(), "juma", state => state.staples.put("flour", poured))
  expect not is_allowed(stocked(), "juma", state => state.staples.remove("flour"))
}

// ## Orders

// Amina would like 2 kg of flour, and will take 1 kg.
fn order_at(status: Status, limit: Limit = 100, wants_bag: Bool = false) -> Order {
  list = ShoppingList {
    limit,
    wants: [Want { staple_id: "flour", smallest: 1000, preferred: 2000 }],
    wants_bag,
  }

  quoted = list.basket(stocked().shelf(), 20)
  packed = if status is :packed | :collected { some(copy quoted) } else { none }
  Order { list, quoted, packed, status, placed_at: Moment.epoch(), moved_at: Moment.epoch() }
}

fn nothing_bought() -> Basket { Basket { lines: [] } }

fn with_order(order: Order) -> State {
  var state = stocked()
  state.orders.insert("1", Private("amina", order))
  state
}

fn may_change(user_id: Str, was: Order, now: Order) -> Bool {
  is_allowed(with_order(was), user_id, state => state.orders.put("1", Private("amina", now)))
}

test "an order is its sender's, and is never erased" {
  (waiting, someone) = (order_at(:waiting), each("amina", "baraka", "juma"))
  placing =
    is_allowed(stocked(), someone, state => state.orders.put("1", Private("amina", waiting)))
  expect placing == (someone == "amina")
  expect not is_allowed(with_order(waiting), someone, state => state.orders.remove("1"))
  expect not is_allowed(with_order(waiting), "juma", state => {
    state.orders.put("1", Private("juma", waiting))
  })
}

test "only the customer can change their limit" {
  expect may_change("amina", order_at(:waiting), order_at(:waiting, limit: 200))
  raised = order_at(each(:waiting, :packed, :canceled), limit: 200)
  expect not may_change(each("juma", "baraka"), order_at(:waiting), raised)
}

test "only the customer can switch One pack only" {
  waiting = order_at(:waiting)
  list = ShoppingList {
    ..waiting.list,
    wants: [Want { ..waiting.list.wants[0], is_one_pack: false }],
  }

  switched = Order { ..waiting, list, quoted: list.basket(stocked().shelf(), 20) }

  someone = each("amina", "baraka", "juma")
  expect may_change(someone, waiting, switched) == (someone == "amina")
}

test "only the customer can ask for a carrier bag" {
  (someone, status) =
    each(("amina", Status.waiting), ("baraka", :waiting), ("njeri", :waiting), ("njeri", :packed))
  expect may_change(
    someone,
    order_at(:waiting, limit: 200),
    order_at(status, limit: 200, wants_bag: true),
  ) == (someone == "amina")
}

test "a carrier bag is packed only if it was asked for, and at the shop's price" {
  (wants_bag, bag) = (each(false, true), each(none, BagPrice.of(20), BagPrice.of(30)))
  waiting = order_at(:waiting, limit: 200, wants_bag: wants_bag)
  packed = Order { ..waiting, status: :packed, packed: Basket { ..waiting.quoted, bag } }
  expect may_change("juma", waiting, packed) == ((bag else 0) == if wants_bag { 20 } else { 0 })
}

test "an order has a bag that wasn't asked for if its quote does, or if what's packed does" {
  (plain, bagged) = (order_at(:packed, limit: 200), order_at(:packed, limit: 200, wants_bag: true))
  expect plain.has_no_unasked_bag() and bagged.has_no_unasked_bag()
  expect not Order { ..plain, quoted: bagged.quoted }.has_no_unasked_bag()
  expect not Order { ..plain, packed: bagged.packed }.has_no_unasked_bag()
}

test "a packed order's contents and total are fixed" {
  collected = order_at(:collected)
  expect may_change("juma", order_at(:packed), collected)
  expect not may_change("juma", order_at(:packed), Order { ..collected, packed: nothing_bought() })
  expect not may_change("juma", order_at(:packed), order_at(:canceled))
}

test "a packed order's limit is fixed, even for a shopkeeper who is its customer" {
  var before = stocked()
  before.orders.insert("1", Private("juma", order_at(:packed)))
  lowered = Order { ..order_at(:collected), list: order_at(:waiting, limit: 50).list }
  expect not is_allowed(before, "juma", state => state.orders.put("1", Private("juma", lowered)))
}

test "what's packed is the list's basket, within its limit" {
  (waiting, packed) = (order_at(:waiting), order_at(:packed))
  expect may_change("juma", waiting, packed)
  expect not may_change("juma", waiting, Order {
    ..packed,
    packed: order_at(:packed, limit: 200).packed,
  })

  expect not may_change("juma", waiting, Order { ..packed, packed: nothing_bought() })
}

test "a quote is the basket that its list gave when it was saved" {
  (small, large) = (order_at(:waiting), order_at(:waiting, limit: 200))
  expect not may_change("amina", small, Order { ..large, quoted: small.quoted })
  expect not may_change("amina", large, Order { ..large, quoted: small.quoted })
  expect not is_allowed(stocked(), "amina", state => {
    state.orders.put("1", Private("amina", Order { ..small, quoted: nothing_bought() }))
  })
}

test "a quote stays as it is when its order is packed or canceled" {
  // Amina was quoted 1 kg, before the price of 2 kg came within her limit.
  (user_id, status) = each(("juma", Status.packed), ("juma", :canceled), ("amina", :canceled))
  quoted = order_at(:waiting).quoted
  (was, requoted) =
    (Order { ..order_at(:waiting, limit: 200), quoted }, order_at(status, limit: 200))
  expect may_change(user_id, was, Order { ..requoted, quoted })
  expect not may_change(user_id, was, requoted)
}

test "an order is over its limit if its quote is, or if what's packed is" {
  (small, large) = (order_at(:packed, limit: 90), order_at(:packed, limit: 170))
  expect small.is_within_limit() and large.is_within_limit()
  expect not Order { ..small, quoted: large.quoted }.is_within_limit()
  expect not Order { ..small, packed: large.packed }.is_within_limit()
}

test "an order only moves on, and by the right hands" {
  (from, to, someone) = (each(Status.all), each(Status.all), each("amina", "baraka", "juma"))
  was = order_at(from)
  now = if to is :canceled { Order { ..was, status: to } } else { order_at(to) }
  allowed = [
    "amina: waiting to waiting",
    "amina: waiting to canceled",
    "juma: waiting to packed",
    "juma: waiting to canceled",
    "juma: packed to collected",
    "juma: packed to canceled",
  ]

  is_listed = allowed.has("{someone}: {from.name} to {to.name}")

  // The reason makes it a change, even if the status is the same.
  expect may_change(someone, was, Order { ..now, cancel_reason: "Closed" }) == is_listed
}

test "an order says when it was placed, and when it got its status" {
  (time, earlier) = (Moment.epoch(), Moment.epoch() - 24h)
  was = Order { ..order_at(:packed), placed_at: earlier, moved_at: earlier }
  collected = Order { ..was, status: :collected, moved_at: time }
  expect may_change("juma", was, collected)
  expect not may_change("juma", was, Order { ..collected, moved_at: each(earlier, time + 1h) })
  expect not may_change("juma", was, Order { ..collected, placed_at: time })

  waiting = order_at(:waiting)
  backdated = each(Order { ..waiting, placed_at: earlier }, Order { ..waiting, moved_at: earlier })
  expect not may_change("amina", waiting, backdated)
  expect not is_allowed(
    stocked(),
    "amina",
    state => state.orders.put("1", Private("amina", backdated)),
  )
}

test "a new order's code isn't another open order's" {
  status = each(Status.all)
  var before = stocked()
  before.orders.insert("first-7a3f", Private("baraka", order_at(status)))
  id = each("second-7a3f", "second-7a30")
  placing = is_allowed(before, "amina", state => {
    state.orders.put(id, Private("amina", order_at(:waiting)))
  })

  expect placing == (id == "second-7a30" or status is :collected | :canceled)
}

test "older orders that share a code can still be packed" {
  var before = stocked()
  for id in ["first-7a3f", "second-7a3f"] {
    before.orders.insert(id, Private("amina", order_at(:waiting)))
  }

  expect is_allowed(before, "juma", state => {
    state.orders.put("first-7a3f", Private("amina", order_at(:packed)))
  })
}
