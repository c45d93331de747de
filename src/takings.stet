// The orders that are over, and what the shop has taken today.
import fields
import server/backend { Now, Staff, User }
import ../share/basket
import ../share/person_name { PersonName }
import ./access
import ./account
import ./nairobi { midnight_before }
import ./order { Status, pickup_code }
import ./state { State }

// The page gets these all at once, to search and sort by itself.
const max_past_orders = 500

pub data PastOrder {
  id: Text,
  code: Text,
  customer: PersonName,
  status: Status,
  total: Int,
  closed_at: Moment,
}

pub PastOrder is fields.Fields

pub data Takings { orders: Int, shillings: Int }

// Gives the latest first.
export query past_orders(staff: Staff, db: State) -> List<PastOrder> {
  claim if succeeds {
    every past in result { past.total == paid_for(db, past.id) }
  }

  ids = db.orders.all_by(it => it.closed).reversed().limit(max_past_orders).keys()
  ids.map(id => past_order(db, staff, id))
}

export query today(staff: Staff, db: State, now: Now) -> Takings {
  // Each order that was collected today counts once, at its packed total, and no other does.
  spec collected =
    db.orders.contents().keys().filter(id => is_collected_since(db, id, midnight_before(now)))
  claim if succeeds {
    result.orders == collected.size and result.shillings == collected.sum(id => paid_for(db, id))
  }

  midnight = midnight_before(now)
  ids = closed_since(db, midnight)
  paid = ids.map(id => past_order(db, staff, id)).filter(it => it.status is :collected)
  spec found = ids.filter(id => is_collected_since(db, id, midnight))
  prove paid.size == found.size
  prove paid.sum(it => it.total) == found.sum(id => paid_for(db, id))
  prove found.all_distinct(id => id)
  prove collected.all_distinct(id => id)
  prove every id: Text { found.has(id) == is_collected_since(db, id, midnight) }
  prove every id: Text { collected.has(id) == is_collected_since(db, id, midnight) }
  proof same_members(found, collected)
  Takings { orders: paid.size, shillings: paid.sum(it => it.total) }
}

fn closed_since(db: State, start: Moment) -> List<Text> {
  claim result.all_distinct(id => id)
  claim every id in result { db.order(id) is some(saved) and saved.moved_at >= start }
  claim every id: Text {
    if is_collected_since(db, id, start) { result.has(id) }
  }

  ids = db.orders.all_by(it => it.closed).from(start).keys()
  prove every id: Text {
    if is_collected_since(db, id, start) {
      db.order(id) is some(saved) and db.orders.rows_with(it => it.closed, saved.moved_at).has(id)
    }
  }

  prove every id: Text {
    every at: Moment {
      if at >= start and db.orders.rows_with(it => it.closed, at).has(id) { ids.has(id) }
    }
  }

  prove every id: Text {
    if is_collected_since(db, id, start) { ids.has(id) }
  }

  prove every id in ids { db.order(id) is some(saved) and saved.moved_at >= start }
  Set.of(ids).keys()  // A proof can't tell that an index lists each row only once.
}

fn past_order(db: State, staff: Staff, id: Str) -> PastOrder {
  claim if succeeds {
    result.id == id and db.order(id)?.status == result.status and result.total == paid_for(db, id)
  }

  opened = access.order(db, User.of_staff(staff), id)
  PastOrder {
    id,
    code: pickup_code(id),
    customer: account.name_of(db, opened.customer_id),
    status: opened.order.status,
    total: if opened.order.status is :collected {
      basket.total(opened.order.packed else panic("a collected order was packed"))
    } else {
      0
    },
    closed_at: opened.order.moved_at,
  }
}

// ## For the claims

spec fn is_collected_since(db: State, id: Str, start: Moment) -> Bool {
  db.order(id) is some(saved) and saved.status is :collected and saved.moved_at >= start
}

spec fn paid_for(db: State, id: Str) -> Int {
  if db.order(id) is some(saved) and saved.status is :collected and saved.packed is some(packed) {
    basket.total(packed)
  } else {
    0
  }
}

proof fn same_members<T: Exact>(some_ids: [T], other_ids: [T]) {
  require some_ids.all_distinct(id => id) and other_ids.all_distinct(id => id)
  require (every id in some_ids { other_ids.has(id) })
    and every id in other_ids { some_ids.has(id) }
  claim is_permutation(some_ids, other_ids)
}
