// What the server saves, and the rules that it follows. Rows are held in memory, and each change is
// synced to a log on disk before the reply is sent.
import server/backend { Now }
import server/members
import server/private_rows { Private }
import server/saved_state
import server/store
import ../share/basket { Note }
import ../share/staples { BagPrice, Shelf, Staple }
import ./nairobi { midnight_before }
import ./order { Order, OrderIndexes, pickup_code }
import ./order_rules
import ./roles { Role }

// A form shows the message that follows each `where`.
pub type UserName = Text
  where not it.is_blank() and it.char_count() <= 100, "Enter a name of up to 100 characters."

pub type ShopName = Text
  where not it.is_blank() and it.char_count() <= 40, "Enter a name of up to 40 characters."

pub type TillNumber = Text
  where 5 <= it.size <= 10 and it.bytes.all(c => c.is_digit()), "Enter the till's 5 to 10 digits."

pub type DailyPlaces = Int where 0 <= it <= 1000, "Enter a whole number from 0 to 1,000."

pub data Shop {
  name: ShopName = "Last Shilling",
  pickup: Note = "",
  till: TillNumber? = none,
  daily_places: DailyPlaces = 50,  // the most people who can join by themselves in a day
  bag_price: BagPrice? = none,     // none if there are no carrier bags
}

pub type State {
  pub shop: Shop = Shop {},

  // By user id. Show these to others, and not email addresses.
  pub names: store.Table<Text, UserName> = store.Table(),
  pub staples: store.Table<Text, Staple> = store.Table(),  // by id

  // By id. Each belongs to its customer, and access.stet says who may look inside.
  pub orders: store.Table<Text, Private<Order>, store.InMemory, OrderIndexes> = store.Table(),

  // How many people have joined by themselves, by the midnight that began the day.
  pub joins: store.Table<Moment, Size> = store.Table(),
}

pub State is store.Tables

pub const database = saved_state.Database<State>.new()

// Users sign in with an email address that they've shown is theirs. Their session is in a cookie.
pub const store_options: saved_state.Options = saved_state.Options {
  members: members.Options {
    token_transport: :cookie,
    names: :confirmed_emails,
    // So that an owner who leaves can be removed by another.
    top_role: Role.owner.rank(),
  },

  // Each save's reply is kept in memory for a day, and anyone can join. This is enough for one
  // shopkeeper to put 500 staples on the shelf in four sizes, and serve 1,000 orders.
  max_idempotency_keys_per_caller: 5000,
}

pub State is saved_state.Stored {
  keeps_members = true
  keeps_jobs = true
  staff_role = Role.shopkeeper.rank()  // The lowest rank for an export that takes `Staff`.

  // This runs after every change, whichever mutation, job or sign-up made it. If a rule is broken,
  // nothing is saved. Each `proved require` has `stet prove` show that nothing can break its rule.
  fn rules(before: State, after: State, edit tx: saved_state.Tx) {
    State { shop, names, staples, orders, joins } = after
    is_shopkeeper = tx.role >= Role.shopkeeper.rank()

    only_own_name = names.all_changes(before.names, (member_id, _, _) => member_id == tx.user_id)
    tx.guard_rule("only a shopkeeper can set someone else's name", only_own_name or is_shopkeeper)

    shop_is_guarded = shop == before.shop or tx.role >= Role.owner.rank()
    kept_shop = tx.keeps_rule("only the owner can change the shop's details", shop_is_guarded)
    proved require kept_shop

    joins_fit = joins.all_changes(before.joins, (day, was, now) => {
      day == midnight_before(tx.now)
        and (was else 0) < before.shop.daily_places
        and now == (was else 0) + 1
    })

    kept_joins = tx.keeps_rule("today's joins go up one at a time, to the shop's number", joins_fit)
    proved require kept_joins

    shelf_is_guarded = staples.all_changes(before.staples, (_, _, _) => is_shopkeeper)
    kept_shelf = tx.keeps_rule("only a shopkeeper can change the shelf", shelf_is_guarded)
    proved require kept_shelf

    staples_last = staples.all_changes(before.staples, (_, old_staple, new_staple) => {
      old_staple is none or old_staple?.measure == new_staple?.measure
    })

    kept_staples = tx.keeps_rule("a staple is never erased, and keeps its measure", staples_last)
    proved require kept_staples

    orders_last = orders.all_changes(before.orders, (_, was, now) => {
      now?.owner == (was?.owner else tx.user_id)
    })

    kept_orders = tx.keeps_rule("an order is its sender's, and is never erased", orders_last)
    proved require kept_orders

    own_limits = orders.all_changes(before.orders, (_, was, now) => {
      now?.owner == tx.user_id or contents(was)?.list == contents(now)?.list
    })

    kept_limits =
      tx.keeps_rule("only the customer can change their limit or their list", own_limits)
    proved require kept_limits

    packed_is_fixed = orders.all_changes(before.orders, (_, was, now) => {
      order_rules.keeps_what_is_packed(contents(was), contents(now))
    })

    kept_packed = tx.keeps_rule("a packed order's contents and total are fixed", packed_is_fixed)
    proved require kept_packed

    packed_as_figured = orders.all_changes(before.orders, (_, was, now) => {
      order_rules.packs_what_is_figured(
        contents(was),
        contents(now),
        before.shelf(),
        before.shop.bag_price,
      )
    })

    kept_figured =
      tx.keeps_rule("what's packed is the list's basket, within its limit", packed_as_figured)
    proved require kept_figured

    quoted_as_figured = orders.all_changes(before.orders, (_, was, now) => {
      order_rules.quotes_what_is_figured(
        contents(was),
        contents(now),
        before.shelf(),
        before.shop.bag_price,
      )
    })

    kept_quotes =
      tx.keeps_rule("a quote is the basket that its list gave when it was saved", quoted_as_figured)
    proved require kept_quotes

    steps_in_order = orders.all_changes(before.orders, (_, was, now) => {
      is_customer = now?.owner == tx.user_id
      order_rules.may_move(contents(was)?.status, contents(now)?.status, is_customer, is_shopkeeper)
    })

    kept_steps = tx.keeps_rule("an order only moves on, and by the right hands", steps_in_order)
    proved require kept_steps

    times_are_true = orders.all_changes(before.orders, (_, was, now) => {
      order_rules.has_true_times(contents(was), contents(now), tx.now)
    })

    kept_times =
      tx.keeps_rule("an order says when it was placed, and when it got its status", times_are_true)
    proved require kept_times

    codes_are_free = orders.all_changes(before.orders, (id, was, _) => {
      was is not none or after.open_with_code(pickup_code(id)) <= 1
    })

    kept_codes = tx.keeps_rule("a new order's code isn't another open order's", codes_are_free)
    proved require kept_codes
  }

  // This also runs on the orders that another release saved, each as if it were new.
  fn invariants(before: State, after: State, edit checks: saved_state.Checks) {
    within_limits = after.orders.all_changes(before.orders, (_, was, now) => {
      contents(now)?.is_within_limit() != false or contents(was)?.is_within_limit() == false
    })

    kept_within = checks.keeps_rule("no saved basket costs more than its limit", within_limits)
    proved require kept_within

    bags_are_asked_for = after.orders.all_changes(before.orders, (_, was, now) => {
      contents(now)?.has_no_unasked_bag() != false or contents(was)?.has_no_unasked_bag() == false
    })

    kept_bags =
      checks.keeps_rule("a saved basket only has a bag if its list asks", bags_are_asked_for)
    proved require kept_bags
  }
}

// The rules judge every order, whoever it belongs to.
fn contents(row: Private<Order>?) -> Order? {
  stored = try row
  try stored.read(private_rows.read_as(stored.owner))
}

pub fn State.shelf(self) -> Shelf {
  claim every id: Text { result.get(id) == @staples.row(id) }

  @staples.all().to_map()
}

pub fn State.joined_today(self, now: Now) -> Int { @joins.get(midnight_before(now)) else 0 }

// How many of the orders that are waiting or packed have this code.
pub fn State.open_with_code(self, code: Text) -> Int { @orders.count_by(it => it.open_code, code) }

// The saved order with this id, whoever it belongs to. This is only for claims, so it's never
// built.
pub spec fn State.order(self, id: Str) -> Order? { contents(@orders.row(id)) }
pub spec fn State.customer_of(self, id: Str) -> Text? { @orders.row(id)?.owner }
