// What the server saves, and the rules that it follows. Rows are held in memory, and each change is
// synced to a log on disk before the reply is sent.
import server/backend { Now }
import server/members
import server/private_rows { Private }
import server/saved_state
import server/store
import ../share/basket { Note }
import ../share/staples { BagPrice, Shelf, Staple }
import ./nairobi { midnight_before }
import ./order { Order, OrderIndexes }
import ./order_rules
import ./roles { Role }
import ./shop_rules

// A form shows the message that follows each `where`.
pub type UserName = Text
  where not it.is_blank() and it.char_count() <= 100, "Enter a name of up to 100 characters."

pub type ShopName = Text
  where not it.is_blank() and it.char_count() <= 40, "Enter a name of up to 40 characters."

pub type TillNumber = Text
  where 5 <= it.size <= 10 and it.bytes.all(c => c.is_digit()), "Enter the till's 5 to 10 digits."

pub type DailyPlaces = Int where 0 <= it <= 1000, "Enter a whole number from 0 to 1,000."

pub data Shop {
  name: ShopName = "Last Shilling",
  pickup: Note = "",
  till: TillNumber? = none,
  daily_places: DailyPlaces = 50,  // the most people who can join by themselves in a day
  bag_price: BagPrice? = none,     // none if there are no carrier bags
}

pub type State {
  pub shop: Shop = Shop {},

  // By user id. Show these to others, and not email addresses.
  pub names: store.Table<Text, UserName> = store.Table(),
  pub staples: store.Table<Text, Staple> = store.Table(),  // by id

  // By id. Each belongs to its customer, and access.stet says who may look inside.
  pub orders: store.Table<Text, Private<Order>, store.InMemory, OrderIndexes> = store.Table(),

  // How many people have joined by themselves, by the midnight that began the day.
  pub joins: store.Table<Moment, Size> = store.Table(),
}

pub State is store.Tables

pub const database = saved_state.Database<State>.new()

// Users sign in with an email address that they've shown is theirs. Their session is in a cookie.
pub const store_options: saved_state.Options = saved_state.Options {
  members: members.Options {
    token_transport: :cookie,
    names: :confirmed_emails,
    // So that an owner who leaves can be removed by another.
    top_role: Role.owner.rank(),
  },

  // Each save's reply is kept in memory for a day, and anyone can join. This is enough for one
  // shopkeeper to put 500 staples on the shelf in four sizes, and serve 1,000 orders.
  max_idempotency_keys_per_caller: 5000,
}

pub State is saved_state.Stored {
  keeps_members = true
  keeps_jobs = true
  staff_role = Role.shopkeeper.rank()  // The lowest rank for an export that takes `Staff`.

  // This runs after every change, whichever mutation, job or sign-up made it. If a rule is broken,
  // nothing is saved. A rule's `proved require` has `stet prove` show that nothing can break it.
  fn rules(before: State, after: State, edit tx: saved_state.Tx) {
    // A new table won't compile until it's listed here, as a reminder to give it rules.
    State { shop: _, names: _, staples: _, orders: _, joins: _ } = after

    shop_rules.only_a_shopkeeper_names_others(before, after, edit tx)
    shop_rules.only_an_owner_changes_the_details(before, after, edit tx)
    shop_rules.joins_count_up_to_the_daily_places(before, after, edit tx)
    shop_rules.only_a_shopkeeper_changes_the_shelf(before, after, edit tx)
    shop_rules.a_staple_stays_and_keeps_its_measure(before, after, edit tx)

    order_rules.an_order_stays_and_is_its_senders(before, after, edit tx)
    order_rules.only_the_customer_changes_the_list(before, after, edit tx)
    order_rules.what_is_packed_is_fixed(before, after, edit tx)
    order_rules.what_is_packed_is_the_lists_basket(before, after, edit tx)
    order_rules.a_quote_is_the_saved_lists_basket(before, after, edit tx)
    order_rules.an_order_moves_on_by_the_right_hands(before, after, edit tx)
    order_rules.an_orders_times_are_true(before, after, edit tx)
    order_rules.a_new_order_has_a_free_code(before, after, edit tx)

    // Stet only passes those proofs on to each change if this function has such a line too.
    proved require true
  }

  // This also runs on the orders that another release saved, each as if it were new.
  fn invariants(before: State, after: State, edit checks: saved_state.Checks) {
    within_limits = after.orders.all_changes(before.orders, (_, was, now) => {
      contents(now)?.is_within_limit() != false or contents(was)?.is_within_limit() == false
    })

    kept_within = checks.keeps_rule("no saved basket costs more than its limit", within_limits)
    proved require kept_within

    bags_are_asked_for = after.orders.all_changes(before.orders, (_, was, now) => {
      contents(now)?.has_no_unasked_bag() != false or contents(was)?.has_no_unasked_bag() == false
    })

    kept_bags =
      checks.keeps_rule("a saved basket only has a bag if its list asks", bags_are_asked_for)
    proved require kept_bags
  }
}

// The rules judge every order, whoever it belongs to. main.stet claims that no export calls this.
pub fn contents(row: Private<Order>?) -> Order? {
  stored = try row
  try stored.read(private_rows.read_as(stored.owner))
}

pub fn State.shelf(self) -> Shelf {
  claim every id: Text { result.get(id) == @staples.row(id) }

  @staples.all().to_map()
}

pub fn State.joined_today(self, now: Now) -> Int { @joins.get(midnight_before(now)) else 0 }

// How many of the orders that are waiting or packed have this code.
pub fn State.open_with_code(self, code: Text) -> Int { @orders.count_by(it => it.open_code, code) }

// The saved order with this id, whoever it belongs to. This is only for claims, so it's never
// built.
pub spec fn State.order(self, id: Str) -> Order? { contents(@orders.row(id)) }
pub spec fn State.customer_of(self, id: Str) -> Text? { @orders.row(id)?.owner }
