// What a customer does with their own orders.
import calls { Edit }
import server/backend { Tx, User }
import server/private_rows { Private }
import ../share/basket { Basket, ShoppingList }
import ./access
import ./order { Order, pickup_code }
import ./shown_order { ShownOrder }
import ./state { State }

// Anyone can join, and no order is erased. These keep one person from burying the counter, or
// filling the server with canceled orders.
const max_waiting = 3
const max_in_a_day = 10

const page_size = 20

// `next` is what to pass as `before` for the following page, if there is one.
pub data OrderPage { orders: List<ShownOrder>, next: Text? }

// Gives the newest first.
export query mine(user: User, db: State, before: Text?) -> OrderPage {
  claim if succeeds {
    every shown in result.orders { shown.is_true_to(db) and db.customer_of(shown.id) == user.id }
  }

  newest_first = db.orders.all_with_key(it => it.customer, user.id).reversed()
  page = newest_first.page(before else "", page_size, (id, _) => some(copy id))
  shelf = db.shelf()
  orders = page.items.map(id => shown_order.show(db, shelf, access.own_order(db, user, id)))
  OrderPage { orders, next: page.next }
}

export query one(user: User, db: State, id: Text) -> ShownOrder {
  claim succeeds == (db.customer_of(id) == user.id)
  claim if succeeds { result.id == id and result.is_true_to(db) }

  shown_order.show(db, db.shelf(), access.own_order(db, user, id))
}

export mutation place(user: User, edit db: State, edit tx: Tx, list: ShoppingList) -> Text {
  claim if succeeds {
    db.customer_of(result) == user.id
      and db.order(result) is some(saved)
      and saved.list == list
      and saved.status is :waiting
  }

  // It has a code of its own, and no other order changes.
  claim if succeeds {
    db.open_with_code(pickup_code(result)) <= 1
      and db.orders.differs_only_at(old db.orders, result)
      and (old db).order(result) is none
  }

  check_room_for_another(db, user, tx.now)
  quoted = quote(db, list)
  if basket.total(quoted) == 0 {
    fail calls.invalid("Nothing on your list is in stock within that limit.")
  }

  id = id_with_free_code(db, edit tx)
  db.orders.insert(id, Private(user.id, Order {
    list,
    quoted,
    placed_at: tx.now,
    moved_at: tx.now,
  }))

  id
}

// This accepts a list whose basket is empty, so that a customer can always lower their limit.
export mutation change(
  user: User,
  edit db: State,
  id: Text,
  edited: Edit<ShoppingList>,
) -> ShoppingList {
  // The list that was sent is saved, with its quote, and nothing else changes.
  claim db.orders.differs_only_at(old db.orders, id)
  claim if succeeds {
    (old db).order(id) is some(was)
      and was.status is :waiting
      and (old db).customer_of(id) == user.id
      and db.customer_of(id) == user.id
      and result == edited.over(was.list)
      and identical(
        db.order(id),
        some(Order {
          ..was,
          list: result,
          quoted: result.basket((old db).shelf(), old db.shop.bag_price),
        }),
      )
  }

  saved = still_waiting(db, user, id)
  list = edited.over(saved.list)
  db.orders.put(id, Private(user.id, Order { ..saved, list, quoted: quote(db, list) }))
  list
}

export mutation cancel(user: User, edit db: State, edit tx: Tx, id: Text) {
  claim succeeds
    == (old db.customer_of(id) == user.id and old db.order(id)?.status is some(:waiting))
  claim db.orders.differs_only_at(old db.orders, id)
  claim if succeeds {
    (old db).order(id) is some(was)
      and db.customer_of(id) == user.id
      and identical(db.order(id), some(Order { ..was, status: :canceled, moved_at: tx.now }))
  }

  saved = still_waiting(db, user, id)
  db.orders.put(id, Private(user.id, Order { ..saved, status: :canceled, moved_at: tx.now }))
}

fn check_room_for_another(db: State, user: User, now: Moment) {
  if db.orders.count_by(it => it.waiting, user.id) >= max_waiting {
    fail calls.invalid(
      "You already have {max_waiting} orders waiting. Change one of those instead."
    )
  }

  latest = db.orders.all_with_key(it => it.customer, user.id).reversed().limit(max_in_a_day).keys()
  if latest.count(id => access.own_order(db, user, id).order.placed_at > now - 24h)
      >= max_in_a_day {
    fail calls.invalid("You've sent {max_in_a_day} orders in a day. Please try again tomorrow.")
  }
}

// There are only 65,536 codes, so two orders would otherwise share one now and then.
fn id_with_free_code(db: State, edit tx: Tx) -> Text {
  claim if succeeds { db.open_with_code(pickup_code(result)) == 0 }

  for _ in 0..100 {
    id = tx.new_id()
    if db.open_with_code(pickup_code(id)) == 0 { return id }
  }

  fail calls.invalid("The shop has too many orders open. Please try again later.")
}

fn still_waiting(db: State, user: User, id: Str) -> Order {
  saved = access.own_order(db, user, id).order
  match saved.status {
    :waiting => saved
    :packed => fail calls.invalid("The shop has already packed this order, so it can't be changed.")
    :collected => fail calls.invalid("This order has already been collected.")
    :canceled => fail calls.invalid("This order has been canceled.")
  }
}

fn quote(db: State, list: ShoppingList) -> Basket {
  if not list.wants.all(want => db.staples.has(want.staple_id)) {
    fail calls.invalid("Something on your list isn't sold here.")
  }

  list.basket(db.shelf(), db.shop.bag_price)
}
