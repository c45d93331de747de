// What a shopkeeper does with orders: packs them, hands them over and cancels them.
import calls { Seen }
import server/backend { Staff, Tx, User }
import server/private_rows { Private }
import ../share/basket { Note }
import ../share/packing { Packing }
import ./access { Opened }
import ./order { Order, Status }
import ./order_mail
import ./roles { Role }
import ./shown_order { ShownOrder }
import ./state { State }

pub type Reason = Note where not it.is_blank(), "Tell the customer why."

// The orders that are waiting or packed, oldest first.
export query open_orders(staff: Staff, db: State) -> List<ShownOrder> {
  claim if succeeds {
    every shown in result { shown.is_true_to(db) and shown.status is :waiting | :packed }
  }

  // No order is forgotten.
  claim if succeeds {
    every id: Text {
      if db.order(id)?.status is some(:waiting | :packed) {
        any shown in result { shown.id == id }
      }
    }
  }

  ids = db.orders.all_by(it => it.open).keys()
  prove every id in ids { db.order(id)?.status is some(:waiting | :packed) }
  prove every id: Text {
    if db.order(id)?.status is some(:waiting | :packed) { ids.has(id) }
  }

  show_each(db, staff, ids)
}

fn show_each(db: State, staff: Staff, ids: [Text]) -> List<ShownOrder> {
  claim if succeeds { result.map(shown => shown.id) == ids }
  claim if succeeds {
    every shown in result { shown.is_true_to(db) }
  }

  shelf = db.shelf()
  ids.map(id => shown_order.show(db, shelf, any_order(db, staff, id)))
}

export query one(staff: Staff, db: State, id: Text) -> ShownOrder {
  claim if succeeds { result.id == id and result.is_true_to(db) }

  shown_order.show(db, db.shelf(), any_order(db, staff, id))
}

export mutation pack(staff: Staff, edit db: State, edit tx: Tx, seen: Seen<Packing>) {
  // What's packed is what the shopkeeper was looking at.
  claim if succeeds {
    db.order(seen.value.order_id) is some(saved)
      and saved.status is :packed
      and saved.list.note == seen.value.note
      and saved.packed is some(contents)
      and seen.value.describes(contents)
  }

  // Nothing else about it changes, and nor does any other order.
  claim db.orders.differs_only_at(old db.orders, seen.value.order_id)
  claim if succeeds {
    (old db).order(seen.value.order_id) is some(was)
      and was.status is :waiting
      and identical(
        db.order(seen.value.order_id),
        some(Order {
          ..was,
          packed: was.list.basket((old db).shelf(), old db.shop.bag_price),
          status: :packed,
          moved_at: tx.now,
        }),
      )
  }

  // It isn't refused if they're looking at the basket as it is now, and there's something in it.
  claim if staff.role >= Role.shopkeeper.rank()
      and (old db).order(seen.value.order_id) is some(saved)
      and saved.status is :waiting {
    contents = saved.list.basket((old db).shelf(), old db.shop.bag_price)
    succeeds
      == (seen.value == Packing(seen.value.order_id, saved.list.note, contents)
        and basket.total(contents) > 0)
  }

  // The order's own customer is mailed once, with the basket that was saved.
  claim order_mail.say_packed.calls.size == if succeeds { 1 } else { 0 }
  claim every order_mail.say_packed(_, customer_id, order_id, contents) returned _ {
    order_id == seen.value.order_id
      and db.customer_of(order_id) == customer_id
      and db.order(order_id)?.packed == contents
  }

  Opened { id, customer_id, order: saved } = any_order(db, staff, seen.value.order_id)
  if saved.status is not :waiting { fail wrong_step(saved.status) }
  contents = saved.basket(db.shelf(), db.shop.bag_price)
  seen.check_unchanged(
    Packing(id, saved.list.note, contents),
    message: "This basket has just changed. Check the bag against it, and then mark it packed.",
  )

  if basket.total(contents) == 0 {
    fail calls.invalid("There's nothing in this basket to pack.")
  }

  packed = Order { ..saved, packed: contents, status: :packed, moved_at: tx.now }
  db.orders.put(id, Private(customer_id, packed))
  order_mail.say_packed(edit tx, customer_id, id, contents)
}

// The customer pays by phone, outside this app. A packed total can't change, so an id is enough.
export mutation hand_over(staff: Staff, edit db: State, edit tx: Tx, id: Text) {
  claim if staff.role >= Role.shopkeeper.rank() {
    succeeds == (old db.order(id)?.status is some(:packed))
  }

  claim db.orders.differs_only_at(old db.orders, id)
  claim if succeeds {
    (old db).order(id) is some(was)
      and identical(db.order(id), some(Order { ..was, status: :collected, moved_at: tx.now }))
  }

  Opened { customer_id, order: saved, .. } = any_order(db, staff, id)
  if saved.status is not :packed { fail wrong_step(saved.status) }
  db.orders.put(id, Private(customer_id, Order { ..saved, status: :collected, moved_at: tx.now }))
  order_mail.drop_unsent(edit tx, id)
}

// `seen` is the status that they saw, so that an order which a colleague has just packed isn't
// forgotten.
export mutation cancel(
  staff: Staff,
  edit db: State,
  edit tx: Tx,
  id: Text,
  seen: Seen<Status>,
  reason: Reason,
) {
  claim if staff.role >= Role.shopkeeper.rank() {
    succeeds == (old db.order(id)?.status == seen.value and seen.value is :waiting | :packed)
  }

  // The reason is how the page knows that it wasn't the customer who canceled.
  claim db.orders.differs_only_at(old db.orders, id)
  claim if succeeds {
    (old db).order(id) is some(was)
      and identical(
        db.order(id),
        some(Order { ..was, status: :canceled, moved_at: tx.now, cancel_reason: reason }),
      )
  }

  // The order's own customer is mailed once, with the reason.
  claim order_mail.say_canceled.calls.size == if succeeds { 1 } else { 0 }
  claim every order_mail.say_canceled(_, customer_id, order_id, told) returned _ {
    order_id == id and db.customer_of(id) == customer_id and told == reason
  }

  Opened { customer_id, order: saved, .. } = any_order(db, staff, id)
  if not saved.is_open() { fail wrong_step(saved.status) }
  seen.check_unchanged(saved.status, message: "This order has just been packed.")
  canceled = Order { ..saved, status: :canceled, moved_at: tx.now, cancel_reason: reason }
  db.orders.put(id, Private(customer_id, canceled))
  order_mail.drop_unsent(edit tx, id)
  order_mail.say_canceled(edit tx, customer_id, id, reason)
}

fn any_order(db: State, staff: Staff, id: Str) -> Opened {
  access.order(db, User.of_staff(staff), id)
}

fn wrong_step(status: Status) -> calls.CallError {
  match status {
    :waiting => calls.invalid("This order hasn't been packed yet.")
    :packed => calls.invalid("This order has already been packed.")
    :collected => calls.invalid("This order has already been collected.")
    :canceled => calls.invalid("This order has been canceled.")
  }
}
