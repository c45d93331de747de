// Proves that a customer can't learn of another's order from these calls, even by a refusal.
// Nothing runs this code. The calls that walk an index are left to src/access.tests.
import calls { Edit }
import server/backend { Tx, User }
import server/private_rows { Private }
import ../share/basket { ShoppingList }
import ./account
import ./order { Order }
import ./orders
import ./shelf
import ./shop
import ./state { State }

type Reply<T, E> = replied(T) | refused(E)

fn reply<T, E>(call: fn() -> T fails E) -> Reply<T, E> {
  :replied(call() catch failure { return :refused(failure) })
}

// Adds, replaces or removes an order. Returns false, and does nothing, unless that's hidden from
// `user`.
fn change_hidden_order(edit db: State, user: User, id: Str, row: Private<Order>?) -> Bool {
  if user.role > 0 or db.orders.get(id)?.owner == user.id or row?.owner == user.id { return false }
  if row is some(it) { db.orders.put(id, it) } else { db.orders.remove(id) }
  true
}

pub fn reading_tells_nothing(
  edit db: State,
  user: User,
  asked_id: Text,
  id: Str,
  row: Private<Order>?,
) -> ProofOnly<Bool> fails nothing {
  claim result

  before = (
    reply(() => orders.one(user, db, asked_id)),
    reply(() => shelf.list(user, db)),
    reply(() => shop.details(user, db)),
    reply(() => account.me(user, db)),
  )
  if not change_hidden_order(edit db, user, id, row) { return proof_only(true) }
  after = (
    reply(() => orders.one(user, db, asked_id)),
    reply(() => shelf.list(user, db)),
    reply(() => shop.details(user, db)),
    reply(() => account.me(user, db)),
  )
  proof_only(identical(before, after))
}

pub fn canceling_tells_nothing(
  edit db: State,
  edit tx: Tx,
  user: User,
  asked_id: Text,
  id: Str,
  row: Private<Order>?,
) -> ProofOnly<Bool> fails nothing {
  claim result

  var other = copy db

  // allow(lost-edit): Only the replies are compared.
  if not change_hidden_order(edit other, user, id, row) { return proof_only(true) }
  before = reply(() => orders.cancel(user, edit db, edit tx, asked_id))
  after = reply(() => orders.cancel(user, edit other, edit tx, asked_id))
  proof_only(identical(before, after))
}

pub fn changing_tells_nothing(
  edit db: State,
  user: User,
  asked_id: Text,
  edited: Edit<ShoppingList>,
  id: Str,
  row: Private<Order>?,
) -> ProofOnly<Bool> fails nothing {
  claim result

  var other = copy db

  // allow(lost-edit): Only the replies are compared.
  if not change_hidden_order(edit other, user, id, row) { return proof_only(true) }
  before = reply(() => orders.change(user, edit db, asked_id, edited))
  after = reply(() => orders.change(user, edit other, asked_id, edited))
  proof_only(identical(before, after))
}
