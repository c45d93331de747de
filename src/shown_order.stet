// An order as the page gets it, whether for its customer or for a shopkeeper.
import ../share/basket { Basket, Note, ShoppingList }
import ../share/person_name { PersonName }
import ../share/staples { Shelf }
import ./access { Opened }
import ./account
import ./order { Status, pickup_code }
import ./state { State }

pub data ShownOrder {
  key id: Text,
  code: Text,
  customer: PersonName,
  status: Status,
  list: ShoppingList,
  basket: Basket,
  quoted: Basket,
  placed_at: Moment,
  moved_at: Moment,
  cancel_reason: Note?,
}

// Whether this is what's saved under its id, with the basket that it has now.
pub spec fn ShownOrder.is_true_to(self, db: State) -> Bool {
  saved = db.order(@id) else return false
  due = saved.packed
    else if saved.status is :waiting {
      saved.list.basket(db.shelf(), db.shop.bag_price)
    } else {
      saved.quoted
    }

  @basket == due
    and @status == saved.status
    and @list == saved.list
    and @quoted == saved.quoted
    and @cancel_reason == saved.cancel_reason
    and @code == pickup_code(@id)
    and @customer == account.name_of(db, db.customer_of(@id) else "")
    and if saved.is_within_limit() { basket.total(@basket) <= @list.limit }
}

// `shelf` is passed in so that a list of orders only reads it once.
pub fn show(db: State, shelf: Shelf, opened: Opened) -> ShownOrder {
  proved require identical(shelf, db.shelf()) and opened.is_saved_in(db)
  claim result.id == opened.id and result.is_true_to(db)

  Opened { id, customer_id, order: saved } = opened
  ShownOrder {
    id,
    code: pickup_code(id),
    customer: account.name_of(db, customer_id),
    status: saved.status,
    list: saved.list,
    basket: saved.basket(shelf, db.shop.bag_price),
    quoted: saved.quoted,
    placed_at: saved.placed_at,
    moved_at: saved.moved_at,
    cancel_reason: saved.cancel_reason,
  }
}
