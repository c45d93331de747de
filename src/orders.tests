import calls { ExportCall }
import tasks
import server/backend { fake_user }
import server/saved_state
import server/scenarios { Reply, TestClient, anonymous, kill, start, wait }
import ../share/basket { Want }
import ../share/common_staples
import ../share/filling { Limit }
import ../share/staples { PackSize }
import ../share/wording { packs_text, plain_spaces }
import ./account { joined }
import ./main { play }
import ./shelf { open_shop, reprice, sell_out, staple_id_of }

with scenarios

// Each item is a staple's name and its two amounts.
pub fn list_of(
  client: TestClient,
  limit: Limit,
  items: [(Str, PackSize, PackSize)],
  is_one_pack: Bool = false,
) -> ShoppingList {
  wants = items.map(((name, smallest, preferred)) => {
    Want { staple_id: staple_id_of(client, name), smallest, preferred, is_one_pack }
  })

  ShoppingList { limit, wants }
}

pub fn place_list(customer: TestClient, limit: Limit, items: [(Str, PackSize, PackSize)]) -> Text {
  customer.send(Server.orders.place(list_of(customer, limit, items)))
}

// The list that most scenes use. With "One pack only" on, flour is 85 or 160, oil is 90, 170 or
// 320, and sugar is 85 or 165. On or off, it takes 260 to cover them, and 645 to have them in full.
pub fn weekly_list(
  client: TestClient,
  limit: Limit,
  is_one_pack: Bool = true,
  wants_bag: Bool = false,
) -> ShoppingList {
  items: [(Str, PackSize, PackSize)] = [
    ("Maize flour", 1000, 2000), ("Cooking oil", 250, 1000), ("Sugar", 500, 1000),
  ]

  ShoppingList { ..list_of(client, limit, items, is_one_pack: is_one_pack), wants_bag }
}

pub fn place_weekly(
  customer: TestClient,
  limit: Limit,
  is_one_pack: Bool = true,
  wants_bag: Bool = false,
) -> Text {
  list = weekly_list(customer, limit, is_one_pack: is_one_pack, wants_bag: wants_bag)
  customer.send(Server.orders.place(list))
}

// The call that "Save changes" would make, from the list as it is now.
pub fn setting_limit(customer: TestClient, id: Str, limit: Limit) -> ExportCall<ShoppingList> {
  was = customer.send(Server.orders.one(id)).list
  Server.orders.change(id, Edit.of(was, ShoppingList { ..was, limit }))
}

pub fn set_limit(customer: TestClient, id: Str, limit: Limit) {
  _ = customer.send(setting_limit(customer, id, limit))
}

// Returns each item's packs, and then the total.
pub fn contents(customer: TestClient, id: Str) -> Text {
  shown = customer.send(Server.orders.one(id)).basket
  sizes = shown.lines.map(line => {
    if line.outcome is :bought(it) { packs_text(it.packs, line.measure) } else { "none" }
  })

  "{plain_spaces(sizes.join(", "))} = {basket.total(shown)}"
}

test "a waiting basket follows the shelf, and stays within its limit" {
  play(() => {
    (juma, amina) = (open_shop(), joined("Amina"))
    id = place_weekly(amina, 420)
    expect contents(amina, id) == "2 kg, 500 ml, 500 g = 415"
    sell_out(juma, "Cooking oil", 500)
    expect contents(amina, id) == "2 kg, 250 ml, 1 kg = 415"
    sell_out(juma, "Cooking oil", 250)
    expect contents(amina, id) == "1 kg, 1 L, none = 405"
    reprice(juma, "Cooking oil", 1000, 320, 340)
    expect contents(amina, id) == "2 kg, none, 1 kg = 325"
    sell_out(juma, "Cooking oil", 500, is_sold_out: false)
    expect contents(amina, id) == "2 kg, 500 ml, 500 g = 415"
    juma.send(Server.shelf.set_listed(staple_id_of(juma, "Maize flour"), false))
    expect contents(amina, id) == "none, 500 ml, 1 kg = 335"
  })
}

test "an order that's canceled while waiting shows its last quote, whatever the shelf does" {
  play(() => {
    (juma, amina) = (open_shop(), joined("Amina"))
    id = place_weekly(amina, 420)
    set_limit(amina, id, 260)
    sell_out(juma, "Cooking oil", 250)
    amina.send(Server.orders.cancel(id))
    reprice(juma, "Sugar", 500, 85, 300)
    expect contents(amina, id) == "1 kg, 250 ml, 500 g = 260"
  })
}

test "only the customer can change their limit or cancel as them, and a stranger sees nothing" {
  play(() => {
    (juma, amina, baraka) = (open_shop(), joined("Amina"), joined("Baraka"))
    id = place_weekly(amina, 420)
    for other in [juma, copy baraka] {
      expect other.send(setting_limit(amina, id, 900)) fails e and e.kind is :not_found
      expect other.send(Server.orders.cancel(id)) fails e and e.kind is :not_found
      expect other.send(Server.orders.mine(none)).orders.is_empty()
    }

    expect baraka.send(Server.orders.one(id)) fails e and e.kind is :not_found
    expect anonymous().send(Server.orders.one(id)) fails e and e.kind is :signed_out
    set_limit(amina, id, 260)
    expect contents(amina, id) == "1 kg, 250 ml, 500 g = 260"
  })
}

test "a limit isn't saved over one that was set on another phone" {
  play(() => {
    (_, amina) = (open_shop(), joined("Amina"))
    id = place_weekly(amina, 420)
    from_other_phone = setting_limit(amina, id, 700)
    set_limit(amina, id, 260)
    expect amina.send(from_other_phone) fails e and e.code == "changed_elsewhere"
  })
}

test "a list that buys nothing isn't sent, but a limit can be lowered that far" {
  play(() => {
    (_, amina) = (open_shop(), joined("Amina"))
    expect place_weekly(amina, 84) fails e
      and e.message == "Nothing on your list is in stock within that limit."
    id = place_weekly(amina, 85)
    set_limit(amina, id, 84)
    expect contents(amina, id) == "none, none, none = 0"
  })
}

test "a list can't name what isn't sold" {
  play(() => {
    (_, amina) = (open_shop(), joined("Amina"))
    list = ShoppingList {
      limit: 500,
      wants: [Want { staple_id: "gold", smallest: 1, preferred: 1 }],
    }

    expect amina.send(Server.orders.place(list)) fails e
      and e.message == "Something on your list isn't sold here."
  })
}

test "the server refuses a list that the page could never make" {
  play(() => {
    (_, amina) = (open_shop(), joined("Amina"))
    want = `{"staple_id":"RICE","smallest":500,"preferred":1000}`.replace(
      "RICE",
      staple_id_of(amina, "Rice"),
    )
    backwards = want.replace(":500,", ":2000,")
    expect post_list(amina, "500", want).status() == 200
    for limit in ["0", "-500", "100001", "99.5"] {
      expect post_list(amina, limit, want).status() == 400
    }

    for wants in ["", "{want},{want}", backwards] {
      expect post_list(amina, "500", wants).status() == 400
    }

    expect amina.send(Server.orders.mine(none)).orders.size == 1
  })
}

fn post_list(customer: TestClient, limit: Str, wants: Str) -> Reply {
  customer.post("/_calls/orders/place", "\{\"list\":\{\"limit\":{limit},\"wants\":[{wants}]}}")
}

test "a customer can have three orders waiting, and canceling one makes room" {
  play(() => {
    (_, amina) = (open_shop(), joined("Amina"))
    ids = List.filled_by(3, _ => place_weekly(amina, 420))
    expect place_weekly(amina, 420) fails e and e.message.contains("3 orders waiting")
    _ = place_weekly(joined("Baraka"), 420)
    amina.send(Server.orders.cancel(ids[0]))
    expect set_limit(amina, ids[0], 500) fails e and e.message == "This order has been canceled."
    _ = place_weekly(amina, 420)
  })
}

test "two lists that are sent at once can't both take a customer's last place" {
  play(() => {
    (_, amina) = (open_shop(), joined("Amina"))
    for _ in 0..2 { _ = place_weekly(amina, 420) }
    lists = [weekly_list(amina, 300), weekly_list(amina, 700)]
    simulate(only: [], () => {
      statuses = tasks.map(lists, list => amina.post_call(Server.orders.place(list)).status())
      expect statuses.count(status => status == 200) == 1
      limits = amina.send(Server.orders.mine(none)).orders.map(it => Int(it.list.limit))
      expect limits == [if statuses[0] == 200 { 300 } else { 700 }, 420, 420]
    })
  })
}

test "a customer can send ten orders in a day, however many they cancel" {
  play(() => {
    (_, amina) = (open_shop(), joined("Amina"))
    for _ in 0..10 { amina.send(Server.orders.cancel(place_weekly(amina, 420))) }
    wait(23h)
    expect place_weekly(amina, 420) fails e and e.message.contains("10 orders in a day")
    wait(61m)
    _ = place_weekly(amina, 420)
  })
}

// The server keeps the reply to each call that has a key for a day, in memory.
test "one customer can't fill the server by changing a list over and over" {
  set_time_limit(5m)
  play(() => {
    (_, amina) = (open_shop(), joined("Amina"))
    (id, list) = (place_weekly(amina, 420), weekly_list(amina, 420))
    changing = Server.orders.change(id, Edit.of(list, list))
    statuses = List.filled_by(
      5000,
      i => amina.with_header("idempotency-key", "k{i}").post_call(changing).status(),
    )

    // Placing the order was her first save.
    expect statuses.last() == 429 and statuses.count(status => status == 200) == 4999

    // Nobody else is held up, and neither is she for long.
    _ = place_weekly(joined("Baraka"), 420)
    expect amina.post_call(Server.orders.cancel(id)).status() == 429
    wait(25h)
    amina.send(Server.orders.cancel(id))
  })
}

test "the second page of orders starts where the first one ends" {
  play(() => {
    (_, amina) = (open_shop(), joined("Amina"))
    for number in 1..=22 {
      amina.send(Server.orders.cancel(place_weekly(amina, 300 + number)))
      if number % 10 == 0 { wait(25h) }
    }

    first = amina.send(Server.orders.mine(none))
    expect first.orders.size == 20 and first.orders[0].list.limit == 322
    second = amina.send(Server.orders.mine(first.next))
    expect second.orders.map(it => Int(it.list.limit)) == [302, 301] and second.next is none
  })
}

test "an order is placed once, even if it's sent again after the server is killed" {
  play(() => {
    (_, amina) = (open_shop(), joined("Amina"))
    (same_call, list) = (amina.with_header("idempotency-key", "k1"), weekly_list(amina, 420))
    id = same_call.send(Server.orders.place(list))
    kill()
    start([])
    expect same_call.send(Server.orders.place(list)) == id
    expect amina.send(Server.orders.mine(none)).orders.size == 1
    expect contents(amina, id) == "2 kg, 500 ml, 500 g = 415"
  })
}

test "no two orders at the counter have the same code, even if there are very many" {
  set_time_limit(2m)
  var db = State {}, codes = Set<Text>()
  db.staples.insert("flour", common_staples.all()[0])
  list = ShoppingList {
    limit: 100,
    wants: [Want { staple_id: "flour", smallest: 500, preferred: 1000 }],
  }

  for number in 1..=1500 {
    var tx = saved_state.fake_tx("{number}", Moment.epoch() + 1s * number)
    user = fake_user("{number}")
    id = place(user, edit db, edit tx, list)
    codes.add(one(user, db, id).code)
  }

  expect codes.size == 1500
}
