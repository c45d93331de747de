// What disabling someone does to their orders.
import calls { Seen }
import server/backend { Staff, Tx }
import ./counter
import ./order { Order }
import ./state { State }

pub fn cancel_waiting_orders(staff: Staff, edit db: State, edit tx: Tx, customer_id: Text) {
  claim if succeeds {
    has_canceled_just_theirs(db, old db, customer_id, old tx.now)
  }

  // Nothing of theirs is left to pack, and nobody's packed order is lost.
  claim if succeeds {
    every id: Text {
      not is_waiting_for(db, id, customer_id)
        and if (old db).order(id)?.status is some(:packed) {
          identical(db.order(id), (old db).order(id))
        }
    }
  }

  ids = db.orders.all_with_key(it => it.waiting, customer_id).keys()
  prove every id: Text { ids.has(id) == is_waiting_for(db, id, customer_id) }
  for done, id in ids {
    invariant tx.now == old tx.now
    invariant every other: Text {
      if ids[..done].has(other) {
        is_canceled_since(db, old db, other, tx.now)
      } else {
        identical(db.orders.row(other), (old db).orders.row(other))
      }
    }

    counter.cancel(
      staff,
      edit db,
      edit tx,
      id,
      Seen.of(:waiting),
      "Your account has been disabled.",
    )
  }
}

// ## For the claims

// Each of their waiting orders has been canceled by the shop, and no other order has changed.
pub spec fn has_canceled_just_theirs(
  db: State,
  before: State,
  customer_id: Str,
  now: Moment,
) -> Bool {
  every id: Text {
    if is_waiting_for(before, id, customer_id) {
      is_canceled_since(db, before, id, now)
    } else {
      identical(db.orders.row(id), before.orders.row(id))
    }
  }
}

spec fn is_waiting_for(db: State, order_id: Str, customer_id: Str) -> Bool {
  db.customer_of(order_id) == customer_id and db.order(order_id)?.status is some(:waiting)
}

spec fn is_canceled_since(db: State, before: State, id: Str, now: Moment) -> Bool {
  was = before.order(id) else return false
  if db.customer_of(id) != before.customer_of(id) { return false }
  reason = "Your account has been disabled."
  identical(
    db.order(id),
    some(Order { ..was, status: :canceled, moved_at: now, cancel_reason: reason }),
  )
}
