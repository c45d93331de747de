// How an order may change, for `State.rules`. An order is none before it's placed.
import ../share/basket
import ../share/staples { BagPrice, Shelf }
import ./order { Order, Status }

pub fn keeps_what_is_packed(was: Order?, now: Order?) -> Bool {
  was?.packed is none or (now?.packed == was?.packed and now?.list == was?.list)
}

pub fn packs_what_is_figured(was: Order?, now: Order?, shelf: Shelf, bag_price: BagPrice?) -> Bool {
  order = now else return true
  packed = order.packed else return true
  if was?.packed is not none { return true }
  order.status is :packed
    and packed == order.list.basket(shelf, bag_price)
    and basket.total(packed) <= order.list.limit
}

// A quote changes only as a waiting order's list is saved, and is then that list's basket.
pub fn quotes_what_is_figured(
  was: Order?,
  now: Order?,
  shelf: Shelf,
  bag_price: BagPrice?,
) -> Bool {
  order = now else return true
  if was?.quoted == order.quoted and was?.list == order.list { return true }
  order.status is :waiting and order.quoted == order.list.basket(shelf, bag_price)
}

// The takings go by when an order was collected, and the daily cap by when it was placed.
pub fn has_true_times(was: Order?, now: Order?, time: Moment) -> Bool {
  order = now else return true
  earlier = was else return order.placed_at == time and order.moved_at == time
  order.placed_at == earlier.placed_at
    and order.moved_at == if order.status == earlier.status { earlier.moved_at } else { time }
}

pub fn may_move(from: Status?, to: Status?, is_customer: Bool, is_shopkeeper: Bool) -> Bool {
  match (from, to) {
    (none | some(:waiting), some(:waiting)) => is_customer
    (some(:waiting), some(:canceled)) => is_customer or is_shopkeeper
    (some(:waiting), some(:packed)) | (some(:packed), some(:collected | :canceled)) => is_shopkeeper
    else => false
  }
}
