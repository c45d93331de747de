// The rules in `State.rules` for how an order may change. An order is none before it's placed.
import server/saved_state { Tx }
import ../share/basket
import ./order { Order, Status, pickup_code }
import ./roles { Role }
import ./state { State, contents }

pub fn an_order_stays_and_is_its_senders(before: State, after: State, edit tx: Tx) {
  kept = tx.keeps_rule(
    "an order is its sender's, and is never erased",
    after.orders.all_changes(before.orders, (_, was, now) => {
      now?.owner == (was?.owner else tx.user_id)
    }),
  )
  proved require kept
}

pub fn only_the_customer_changes_the_list(before: State, after: State, edit tx: Tx) {
  kept = tx.keeps_rule(
    "only the customer can change their limit or their list",
    after.orders.all_changes(before.orders, (_, was, now) => {
      now?.owner == tx.user_id or contents(was)?.list == contents(now)?.list
    }),
  )
  proved require kept
}

pub fn what_is_packed_is_fixed(before: State, after: State, edit tx: Tx) {
  kept = tx.keeps_rule(
    "a packed order's contents and total are fixed",
    all_changed_orders(before, after, (was, now) => {
      was?.packed is none or (now?.packed == was?.packed and now?.list == was?.list)
    }),
  )
  proved require kept
}

pub fn what_is_packed_is_the_lists_basket(before: State, after: State, edit tx: Tx) {
  kept = tx.keeps_rule(
    "what's packed is the list's basket, within its limit",
    all_changed_orders(before, after, (was, now) => {
      order = now else return true
      packed = order.packed else return true
      if was?.packed is not none { return true }
      order.status is :packed
        and packed == order.list.basket(before.shelf(), before.shop.bag_price)
        and basket.total(packed) <= order.list.limit
    }),
  )
  proved require kept
}

pub fn a_quote_is_the_saved_lists_basket(before: State, after: State, edit tx: Tx) {
  kept = tx.keeps_rule(
    "a quote is the basket that its list gave when it was saved",
    all_changed_orders(before, after, (was, now) => {
      order = now else return true
      if was?.quoted == order.quoted and was?.list == order.list { return true }
      order.status is :waiting
        and order.quoted == order.list.basket(before.shelf(), before.shop.bag_price)
    }),
  )
  proved require kept
}

pub fn an_order_moves_on_by_the_right_hands(before: State, after: State, edit tx: Tx) {
  is_shopkeeper = tx.role >= Role.shopkeeper.rank()
  kept = tx.keeps_rule(
    "an order only moves on, and by the right hands",
    after.orders.all_changes(before.orders, (_, was, now) => {
      is_customer = now?.owner == tx.user_id
      may_move(contents(was)?.status, contents(now)?.status, is_customer, is_shopkeeper)
    }),
  )
  proved require kept
}

fn may_move(from: Status?, to: Status?, is_customer: Bool, is_shopkeeper: Bool) -> Bool {
  match (from, to) {
    (none | some(:waiting), some(:waiting)) => is_customer
    (some(:waiting), some(:canceled)) => is_customer or is_shopkeeper
    (some(:waiting), some(:packed)) | (some(:packed), some(:collected | :canceled)) => is_shopkeeper
    else => false
  }
}

// The takings go by when an order was collected, and the daily cap by when it was placed.
pub fn an_orders_times_are_true(before: State, after: State, edit tx: Tx) {
  kept = tx.keeps_rule(
    "an order says when it was placed, and when it got its status",
    all_changed_orders(before, after, (was, now) => {
      order = now else return true
      earlier = was else return order.placed_at == tx.now and order.moved_at == tx.now
      order.placed_at == earlier.placed_at
        and order.moved_at == if order.status == earlier.status { earlier.moved_at } else { tx.now }
    }),
  )
  proved require kept
}

pub fn a_new_order_has_a_free_code(before: State, after: State, edit tx: Tx) {
  kept = tx.keeps_rule(
    "a new order's code isn't another open order's",
    after.orders.all_changes(before.orders, (id, was, _) => {
      was is not none or after.open_with_code(pickup_code(id)) <= 1
    }),
  )
  proved require kept
}

// For the rules that need only what's inside an order, and not its id or its customer.
fn all_changed_orders(before: State, after: State, rule: fn(Order?, Order?) -> Bool) -> Bool {
  after.orders.all_changes(before.orders, (_, was, now) => rule(contents(was), contents(now)))
}
