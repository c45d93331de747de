// The orders that are over, and what the shop has taken today.
import fields
import server/backend { Now, Staff, User }
import ../share/basket
import ./access
import ./account
import ./order { Status }
import ./shown_order { pickup_code }
import ./state { State }

// The page gets these all at once, to search and sort by itself.
const max_past_orders = 500

// Kenya keeps the same time all year.
const nairobi_offset = 3h

pub data PastOrder {
  id: Text,
  code: Text,
  customer: Text,
  status: Status,
  total: Int,
  closed_at: Moment,
}

pub PastOrder is fields.Fields

pub data Takings { orders: Int, shillings: Int }

// Gives the latest first.
export query past_orders(staff: Staff, db: State) -> List<PastOrder> {
  ids = db.orders.all_by(it => it.closed).reversed().limit(max_past_orders).keys()
  ids.map(id => past_order(db, staff, id))
}

export query today(staff: Staff, db: State, now: Now) -> Takings {
  ids = db.orders.all_by(it => it.closed).from(midnight_before(now)).keys()
  paid = ids.map(id => past_order(db, staff, id)).filter(it => it.status is :collected)
  Takings { orders: paid.size, shillings: paid.sum(it => it.total) }
}

fn past_order(db: State, staff: Staff, id: Str) -> PastOrder {
  opened = access.order(db, User.of_staff(staff), id)
  PastOrder {
    id,
    code: pickup_code(id),
    customer: account.name_of(db, opened.customer_id),
    status: opened.order.status,
    total: if opened.order.status is :collected {
      basket.total(opened.order.packed else [])
    } else {
      0
    },
    closed_at: opened.order.moved_at,
  }
}

fn midnight_before(now: Moment) -> Moment {
  now - Duration.from_ms((now + nairobi_offset).ms().floor_mod(24h.ms()))
}
