// Runs generated days at the shop on the real server, and on a plain model that's written from
// SPEC.md, README.md and NOTES.md. The model shares no code with the server, so keep it that way.
import calls { Edit, Seen }
import server/scenarios { TestClient, kill, start, wait }
import ../share/basket { Basket, ShoppingList, Want }
import ../share/filling { Limit }
import ../share/staples { BagPrice, PackSize, Price }
import ./account { joined, signed_in }
import ./counter { packing }
import ./main { play }
import ./order { Status }
import ./orders { weekly_list }
import ./people { account_id_of }
import ./shelf { open_shop, reprice, sell_out }
import ./shop { change_settings }
import ./takings

data ModelPack { name: Text, size: PackSize, price: Price, is_sold_out: Bool = false }

data ModelShelf { packs: List<ModelPack>, bag_price: BagPrice? }

// `sizes` has each of its packs, with the largest first. A carrier bag is an item with none.
data ModelItem { name: Text, sizes: List<Int> = [], price: Int = 0 }
type ModelBasket = List<ModelItem>

// `one_pack` has a switch for each of `ranking`.
data ModelList { limit: Limit, one_pack: List<Bool>, wants_bag: Bool }

data ModelOrder {
  id: Text,
  customer: Int,
  list: ModelList,
  quoted: ModelBasket,
  packed: ModelBasket? = none,
  status: Status = :waiting,
}

// Each item of `weekly_list`, with its smallest and preferred amounts.
const ranking: List<(Text, Int, Int)> = [
  ("Maize flour", 1000, 2000), ("Cooking oil", 250, 1000), ("Sugar", 500, 1000),
]

// The common packs that those can use, with the smallest of each staple first.
const first_packs: List<ModelPack> = [
  ModelPack { name: "Maize flour", size: 500, price: 45 },
  ModelPack { name: "Maize flour", size: 1000, price: 85 },
  ModelPack { name: "Maize flour", size: 2000, price: 160 },
  ModelPack { name: "Cooking oil", size: 250, price: 90 },
  ModelPack { name: "Cooking oil", size: 500, price: 170 },
  ModelPack { name: "Cooking oil", size: 1000, price: 320 },
  ModelPack { name: "Sugar", size: 250, price: 45 },
  ModelPack { name: "Sugar", size: 500, price: 85 },
  ModelPack { name: "Sugar", size: 1000, price: 165 },
]

fn price_of(items: ModelBasket) -> Int { items.sum(item => item.price) }

// Every way to have the item at `rank`, from the worst to the best.
fn model_choices(shelf: ModelShelf, list: ModelList, rank: Int) -> List<ModelItem> {
  (name, smallest, preferred) = ranking[rank]
  most = if list.one_pack[rank] { 1 } else { 6 }
  var items: List<ModelItem> = [ModelItem { name }]
  for pack in reverse shelf.packs {
    if pack.name != name or pack.is_sold_out { continue }
    items = items.flat_map(item => List.filled_by(most - item.sizes.size + 1, more => ModelItem {
      name,
      sizes: item.sizes + List.filled(more, Int(pack.size)),
      price: item.price + more * pack.price,
    }))
  }

  items
    .filter(it => Set.of(it.sizes).size <= 2 and smallest <= it.sizes.sum() <= preferred)
    .sorted_by(it => (it.sizes.sum(), -it.price, -it.sizes.size, copy it.sizes))
}

// Covers what it can in rank order, adds a carrier bag if that fits, and then swaps in each better
// choice that keeps within the limit.
fn model_basket(shelf: ModelShelf, list: ModelList) -> ModelBasket {
  var items: ModelBasket = [], ranks = List<Int>()
  for rank in 0..ranking.size {
    cheapest = model_choices(shelf, list, rank).min_by(item => item.price) else continue
    if price_of(items) + cheapest.price <= list.limit {
      items.push(cheapest)
      ranks.push(rank)
    }
  }

  if list.wants_bag and not items.is_empty() and shelf.bag_price is some(price) {
    if price_of(items) + price <= list.limit {
      items.push(ModelItem { name: "Carrier bag", price })
    }
  }

  for at, rank in ranks {
    for item in model_choices(shelf, list, rank) {
      if price_of(items) - items[at].price + item.price <= list.limit { items[at] = item }
    }
  }

  items
}

fn ModelList.for_server(self, customer: TestClient) -> ShoppingList {
  weekly = weekly_list(customer, @limit)
  wants = List.filled_by(ranking.size, i => Want { ..weekly.wants[i], is_one_pack: @one_pack[i] })
  ShoppingList { ..weekly, wants, wants_bag: @wants_bag }
}

fn place(customer: TestClient, list: ModelList) -> Text {
  customer.send(Server.orders.place(list.for_server(customer)))
}

fn ModelOrder.change(edit self, customer: TestClient, shelf: ModelShelf, list: ModelList) {
  edited = Edit.of(@list.for_server(customer), list.for_server(customer))
  is_changed = is_accepted(() => { _ = customer.send(Server.orders.change(@id, edited)) })
  expect is_changed == (@status is :waiting)
  if is_changed { (@list, @quoted) = (list, model_basket(shelf, list)) }
}

fn ModelOrder.basket(self, shelf: ModelShelf) -> ModelBasket {
  if @status is :waiting { model_basket(shelf, @list) } else { @packed else @quoted }
}

fn items_in(shown: Basket) -> ModelBasket {
  var items = shown.lines.filter_map(line => {
    :bought(it) = line.outcome else return none
    sizes = it.packs.batches().flat_map(batch => List.filled(batch.count, Int(batch.size)))
    ModelItem { name: line.label.name, sizes, price: it.price }
  })

  if shown.bag is some(price) { items.push(ModelItem { name: "Carrier bag", price }) }
  items
}

fn is_accepted<E>(call: fn() fails E) -> Bool {
  call() catch _ { return false }
  true
}

// The limits are on either side of what covers one item and all three, and the prices make some
// larger packs the cheaper ones.
const limits: List<Limit> = [84, 85, 259, 260, 420, 645]
const prices: List<Price> = [40, 85, 86, 250]

// At a limit of 420, the covers leave 160.
const bag_prices: List<BagPrice?> = [none, 1, 20, 160, 161]

// Each number picks a customer, an order, an item, a pack, a limit or a price, and wraps around.
type Step =
  | place(customer: u8, limit: u8, is_one_pack: Bool, wants_bag: Bool)
  | change(order: u8, limit: u8)
  | switch_one_pack(order: u8, item: u8)
  | switch_bag(order: u8)
  | cancel(order: u8)
  | flip_stock(pack: u8)
  | reprice(pack: u8, price: u8)
  | reprice_bag(price: u8)
  | look(order: u8)
  | pack_as_last_seen
  | look_and_pack(order: u8)
  | hand_over(order: u8)
  | cancel_at_counter(order: u8)
  | disable_and_enable(customer: u8)
  | next_day
  | crash

type Steps = List<Step> where it.size <= 30

test "the server agrees with a plain model of the shop" (steps: Steps) with scenarios {
  set_time_limit(5m)
  play(() => {
    (owner, juma, names) = (signed_in("owner"), open_shop(), ["Amina", "Baraka"])
    change_settings(owner, it => it.bag_price = 20)
    var customers = names.map(name => joined(name))
    var shelf = ModelShelf { packs: first_packs, bag_price: 20 }
    var orders = List<ModelOrder>(), taken = 0, sent_today = [0, 0]
    for customer, limit in [Limit(420), 260] {
      list = ModelList { limit, one_pack: List.filled(3, customer == 1), wants_bag: customer == 0 }
      id = place(customers[customer], list)
      orders.push(ModelOrder { id, customer, list, quoted: model_basket(shelf, list) })
      sent_today[customer] += 1
    }

    var seen = (0, orders[0].basket(shelf), packing(juma, orders[0].id))
    for step in steps {
      if step is :look(number) | :look_and_pack(number) {
        at = number % orders.size
        seen = (at, orders[at].basket(shelf), packing(juma, orders[at].id))
      }

      match step {
        :place(who, choice, is_one_pack, wants_bag) => {
          (customer, limit) = (Int(who % 2), limits[choice % limits.size])
          list = ModelList { limit, one_pack: List.filled(3, is_one_pack), wants_bag }
          quoted = model_basket(shelf, list)
          waiting = orders.count(it => it.customer == customer and it.status is :waiting)
          placed = some(place(customers[customer], list)) catch _ { none }
          expect (placed is not none)
            == (not quoted.is_empty() and waiting < 3 and sent_today[customer] < 10)
          if placed is some(id) {
            orders.push(ModelOrder { id, customer, list, quoted })
            sent_today[customer] += 1
          }
        }
        :change(number, choice) => {
          edit order = orders[number % orders.size]
          list = ModelList { ..order.list, limit: limits[choice % limits.size] }
          order.change(customers[order.customer], shelf, list)
        }
        :switch_one_pack(number, item) => {
          edit order = orders[number % orders.size]
          var list = copy order.list
          list.one_pack[item % 3] = not list.one_pack[item % 3]
          order.change(customers[order.customer], shelf, list)
        }
        :switch_bag(number) => {
          edit order = orders[number % orders.size]
          list = ModelList { ..order.list, wants_bag: not order.list.wants_bag }
          order.change(customers[order.customer], shelf, list)
        }
        :cancel(number) => {
          edit order = orders[number % orders.size]
          is_canceled =
            is_accepted(() => customers[order.customer].send(Server.orders.cancel(order.id)))
          expect is_canceled == (order.status is :waiting)
          if is_canceled { order.status = :canceled }
        }
        :flip_stock(number) => {
          edit pack = shelf.packs[number % shelf.packs.size]
          pack.is_sold_out = not pack.is_sold_out
          sell_out(juma, pack.name, pack.size, pack.is_sold_out)
        }
        :reprice(number, choice) => {
          edit pack = shelf.packs[number % shelf.packs.size]
          reprice(juma, pack.name, pack.size, pack.price, prices[choice % prices.size])
          pack.price = prices[choice % prices.size]
        }
        :reprice_bag(choice) => {
          shelf.bag_price = bag_prices[choice % bag_prices.size]
          change_settings(owner, it => it.bag_price = shelf.bag_price)
        }
        :look(_) => {}
        :pack_as_last_seen | :look_and_pack(_) => {
          (at, items, call) = seen
          edit order = orders[at]
          is_packed = is_accepted(() => juma.send(call))
          expect is_packed
            == (order.status is :waiting and order.basket(shelf) == items and not items.is_empty())
          if is_packed {
            order = ModelOrder { ..order, packed: items, status: :packed }
          }
        }
        :hand_over(number) => {
          edit order = orders[number % orders.size]
          is_collected = is_accepted(() => juma.send(Server.counter.hand_over(order.id)))
          expect is_collected == (order.status is :packed)
          if is_collected {
            order.status = :collected
            taken += price_of(order.basket(shelf))
          }
        }
        :cancel_at_counter(number) => {
          edit order = orders[number % orders.size]
          call = Server.counter.cancel(order.id, Seen.of(order.status), "Nobody came.")
          is_canceled = is_accepted(() => juma.send(call))
          expect is_canceled == (order.status is :waiting | :packed)
          if is_canceled { order.status = :canceled }
        }
        :disable_and_enable(who) => {
          customer = Int(who % 2)
          for is_disabled in [true, false] {
            juma.send(Server.people.set_disabled(account_id_of(juma, names[customer]), is_disabled))
          }

          customers[customer] = signed_in(names[customer])
          for edit order in orders {
            if order.customer == customer and order.status is :waiting { order.status = :canceled }
          }
        }
        :next_day => {
          wait(24h)
          (taken, sent_today) = (0, [0, 0])
        }
        :crash => {
          kill()
          start([])
        }
      }

      expect_the_same(juma, customers, shelf, orders)
      expect juma.send(Server.takings.today()).shillings == taken
    }
  })
}

fn expect_the_same(
  shopkeeper: TestClient,
  customers: [TestClient],
  shelf: ModelShelf,
  orders: [ModelOrder],
) {
  for customer, client in customers {
    shown = client.send(Server.orders.mine(none)).orders
    newest = orders.filter(it => it.customer == customer).reversed()
    expect shown.map(
      it => (copy it.id, it.status, it.list.limit, items_in(it.basket), items_in(it.quoted))
    )
      == newest[..min(newest.size, 20)].map(
        it => (copy it.id, it.status, it.list.limit, it.basket(shelf), copy it.quoted)
      )
  }

  expect shopkeeper.send(Server.counter.open_orders()).map(it => (copy it.id, items_in(it.basket)))
    == orders
      .filter(it => it.status is :waiting | :packed)
      .map(it => (copy it.id, it.basket(shelf)))
}
