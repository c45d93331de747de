// Who may see and do what. Queries and mutations get their orders from these functions, and don't
// test the user themselves.
import calls
import server/backend { User }
import server/private_rows { Private }
import ./order { Order }
import ./roles { Role }
import ./state { State }

pub fn is_shopkeeper(user: User) -> Bool { user.role >= Role.shopkeeper.rank() }
pub fn is_owner(user: User) -> Bool { user.role >= Role.owner.rank() }

// An order that someone has been allowed to see.
pub data Opened { id: Text, customer_id: Text, order: Order }

pub spec fn Opened.is_saved_in(self, db: State) -> Bool {
  identical(db.order(@id), some(@order)) and db.customer_of(@id) == @customer_id
}

// This is the only way for an export to look inside an order, as main.stet claims.
pub fn look_inside(user: User, stored: Private<Order>) -> read Order? {
  from stored

  claim (result is not none) == (stored.owner == user.id or user.role >= Role.shopkeeper.rank())

  stored.read(private_rows.read_as(if is_shopkeeper(user) { stored.owner } else { user.id }))
}

// A stranger gets the same answer as for an order that doesn't exist.
pub fn order(db: State, user: User, id: Str) -> Opened {
  stored = db.orders.get(id) else fail no_such_order()
  Opened {
    id,
    customer_id: stored.owner,
    order: look_inside(user, stored) else fail no_such_order(),
  }
}

// For what only an order's customer may do, which not even a shopkeeper can do for them.
pub fn own_order(db: State, user: User, id: Str) -> Opened {
  opened = order(db, user, id)
  if opened.customer_id != user.id { fail no_such_order() }
  opened
}

fn no_such_order() -> calls.CallError { calls.not_found("We can't find that order.") }
