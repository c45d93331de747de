// Runs generated days at the shop on the real server, and on a plain model that's written from
// SPEC.md and NOTES.md. The model shares no code with the server, so keep it that way.
import calls { Seen }
import server/scenarios { TestClient, kill, start, wait }
import ../share/basket { Line }
import ../share/filling { Limit }
import ../share/staples { PackSize, Price }
import ./account { joined, signed_in }
import ./counter { packing }
import ./main { play }
import ./order { Status }
import ./orders { place_weekly, set_limit }
import ./people { id_of }
import ./shelf { open_shop, reprice, sell_out }
import ./takings

data ModelPack { name: Text, size: PackSize, price: Price, is_sold_out: Bool = false }

// The name, size and price of each pack in a bag.
type Bag = List<(Text, Int, Int)>

data ModelOrder {
  id: Text,
  customer: Int,
  limit: Limit,
  quoted: Bag,
  packed: Bag? = none,
  status: Status = :waiting,
}

const ranking: List<Text> = ["Maize flour", "Cooking oil", "Sugar"]

// The common packs that suit `weekly_list`, with the smallest of each staple first.
const first_shelf: List<ModelPack> = [
  ModelPack { name: "Maize flour", size: 1000, price: 85 },
  ModelPack { name: "Maize flour", size: 2000, price: 160 },
  ModelPack { name: "Cooking oil", size: 250, price: 90 },
  ModelPack { name: "Cooking oil", size: 500, price: 170 },
  ModelPack { name: "Cooking oil", size: 1000, price: 320 },
  ModelPack { name: "Sugar", size: 500, price: 85 },
  ModelPack { name: "Sugar", size: 1000, price: 165 },
]

fn price_of(bag: Bag) -> Int { bag.sum(((_, _, price)) => price) }

// Covers what it can in rank order, and then swaps in each larger pack that keeps within the limit.
fn model_bag(shelf: [ModelPack], limit: Int) -> Bag {
  in_stock = shelf.filter(pack => not pack.is_sold_out)
  var bag: Bag = []
  for name in ranking {
    cheapest = in_stock.filter(pack => pack.name == name).min_by(pack => pack.price) else continue
    if price_of(bag) + cheapest.price <= limit { bag.push((name, cheapest.size, cheapest.price)) }
  }

  for at in 0..bag.size {
    for pack in in_stock {
      (name, size, price) = copy bag[at]
      if pack.name == name and pack.size > size and price_of(bag) - price + pack.price <= limit {
        bag[at] = (name, pack.size, pack.price)
      }
    }
  }

  bag
}

fn ModelOrder.bag(self, shelf: [ModelPack]) -> Bag {
  if @status is :waiting { model_bag(shelf, @limit) } else { @packed else @quoted }
}

fn bag_in(lines: [Line]) -> Bag {
  lines.filter_map(line => {
    :bought(it) = line.outcome else return none
    (Text(line.label.name), it.packs.amount(), Int(it.price))
  })
}

fn is_accepted<E>(call: fn() fails E) -> Bool {
  call() catch _ { return false }
  true
}

// The limits are on either side of what covers one item and all three, and the prices make some
// larger packs the cheaper ones.
const limits: List<Limit> = [84, 85, 259, 260, 420, 645]
const prices: List<Price> = [40, 85, 86, 250]

// Each number picks a customer, an order, a pack, a limit or a price, and wraps around.
type Step =
  | place(customer: u8, limit: u8)
  | change(order: u8, limit: u8)
  | cancel(order: u8)
  | flip_stock(pack: u8)
  | reprice(pack: u8, price: u8)
  | look(order: u8)
  | pack_as_last_seen
  | look_and_pack(order: u8)
  | hand_over(order: u8)
  | cancel_at_counter(order: u8)
  | disable_and_enable(customer: u8)
  | next_day
  | crash

type Steps = List<Step> where it.size <= 30

test "the server agrees with a plain model of the shop" (steps: Steps) with scenarios {
  set_time_limit(5m)
  play(() => {
    (juma, names) = (open_shop(), ["Amina", "Baraka"])
    var customers = names.map(name => joined(name))
    var shelf = first_shelf, orders = List<ModelOrder>(), taken = 0, sent_today = [0, 0]
    for customer, limit in [Limit(420), 260] {
      id = place_weekly(customers[customer], limit)
      orders.push(ModelOrder { id, customer, limit, quoted: model_bag(shelf, limit) })
      sent_today[customer] += 1
    }

    var seen = (0, orders[0].bag(shelf), packing(juma, orders[0].id))
    for step in steps {
      if step is :look(number) | :look_and_pack(number) {
        at = number % orders.size
        seen = (at, orders[at].bag(shelf), packing(juma, orders[at].id))
      }

      match step {
        :place(who, choice) => {
          (customer, limit) = (Int(who % 2), limits[choice % limits.size])
          quoted = model_bag(shelf, limit)
          waiting = orders.count(it => it.customer == customer and it.status is :waiting)
          placed = some(place_weekly(customers[customer], limit)) catch _ { none }
          expect (placed is not none)
            == (not quoted.is_empty() and waiting < 3 and sent_today[customer] < 10)
          if placed is some(id) {
            orders.push(ModelOrder { id, customer, limit, quoted })
            sent_today[customer] += 1
          }
        }
        :change(number, choice) => {
          edit order = orders[number % orders.size]
          limit = limits[choice % limits.size]
          is_changed =
            is_accepted(() => set_limit(customers[order.customer], order.id, order.limit, limit))
          expect is_changed == (order.status is :waiting)
          if is_changed {
            order = ModelOrder { ..order, limit, quoted: model_bag(shelf, limit) }
          }
        }
        :cancel(number) => {
          edit order = orders[number % orders.size]
          is_canceled =
            is_accepted(() => customers[order.customer].send(Server.orders.cancel(order.id)))
          expect is_canceled == (order.status is :waiting)
          if is_canceled { order.status = :canceled }
        }
        :flip_stock(number) => {
          edit pack = shelf[number % shelf.size]
          pack.is_sold_out = not pack.is_sold_out
          sell_out(juma, pack.name, pack.size, pack.is_sold_out)
        }
        :reprice(number, choice) => {
          edit pack = shelf[number % shelf.size]
          reprice(juma, pack.name, pack.size, pack.price, prices[choice % prices.size])
          pack.price = prices[choice % prices.size]
        }
        :look(_) => {}
        :pack_as_last_seen | :look_and_pack(_) => {
          (at, bag, call) = seen
          edit order = orders[at]
          is_packed = is_accepted(() => juma.send(call))
          expect is_packed
            == (order.status is :waiting and order.bag(shelf) == bag and not bag.is_empty())
          if is_packed { order = ModelOrder { ..order, packed: bag, status: :packed } }
        }
        :hand_over(number) => {
          edit order = orders[number % orders.size]
          is_collected = is_accepted(() => juma.send(Server.counter.hand_over(order.id)))
          expect is_collected == (order.status is :packed)
          if is_collected {
            order.status = :collected
            taken += price_of(order.bag(shelf))
          }
        }
        :cancel_at_counter(number) => {
          edit order = orders[number % orders.size]
          call = Server.counter.cancel(order.id, Seen.of(order.status), "Nobody came.")
          is_canceled = is_accepted(() => juma.send(call))
          expect is_canceled == (order.status is :waiting | :packed)
          if is_canceled { order.status = :canceled }
        }
        :disable_and_enable(who) => {
          customer = Int(who % 2)
          for is_disabled in [true, false] {
            juma.send(Server.people.set_disabled(id_of(juma, names[customer]), is_disabled))
          }

          customers[customer] = signed_in(names[customer])
          for edit order in orders {
            if order.customer == customer and order.status is :waiting { order.status = :canceled }
          }
        }
        :next_day => {
          wait(24h)
          (taken, sent_today) = (0, [0, 0])
        }
        :crash => {
          kill()
          start([])
        }
      }

      expect_the_same(juma, customers, shelf, orders)
      expect juma.send(Server.takings.today()).shillings == taken
    }
  })
}

fn expect_the_same(
  shopkeeper: TestClient,
  customers: [TestClient],
  shelf: [ModelPack],
  orders: [ModelOrder],
) {
  for customer, client in customers {
    shown = client.send(Server.orders.mine(none)).orders
    newest = orders.filter(it => it.customer == customer).reversed()
    expect shown.map(
      it => (copy it.id, it.status, it.list.limit, bag_in(it.basket), bag_in(it.quoted))
    )
      == newest[..min(newest.size, 20)].map(
        it => (copy it.id, it.status, it.limit, it.bag(shelf), copy it.quoted)
      )
  }

  expect shopkeeper.send(Server.counter.open_orders()).map(it => (copy it.id, bag_in(it.basket)))
    == orders.filter(it => it.status is :waiting | :packed).map(it => (copy it.id, it.bag(shelf)))
}
