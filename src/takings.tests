import test_tabs { css }
import server/scenarios { TestClient, becomes_true, wait }
import ../share/filling { Limit }
import ./account { joined }
import ./counter { mark_packed }
import ./main { play }
import ./orders { list_of, place_weekly }
import ./people { invited }
import ./shelf { open_shop, reprice }

with scenarios

fn sell(shopkeeper: TestClient, customer: TestClient, limit: Limit) {
  id = place_weekly(customer, limit)
  mark_packed(shopkeeper, id)
  shopkeeper.send(Server.counter.hand_over(id))
}

test "the day's takings start again at midnight in Nairobi" {
  play(() => {
    (juma, amina) = (open_shop(), joined("Amina"))
    sell(juma, amina, 420)
    wait(11h + 50m)  // A scene starts at noon there.
    expect juma.send(Server.takings.today()) == Takings { orders: 1, shillings: 415 }
    wait(20m)
    sell(juma, amina, 260)
    expect juma.send(Server.takings.today()) == Takings { orders: 1, shillings: 260 }
  })
}

test "takings and past orders count only what was paid, at the prices that were packed"
    with test_tabs {
  play(() => {
    (juma, amina, baraka) = (open_shop(), joined("Amina"), joined("Baraka"))
    sell(juma, amina, 420)
    wait(1m)
    baraka.send(Server.orders.cancel(place_weekly(baraka, 700)))
    wait(1m)
    sell(juma, baraka, 260)
    mark_packed(juma, place_weekly(amina, 200))
    reprice(juma, "Sugar", 500, 85, 10)

    tab = juma.open_tab("/counter")
    expect tab.texts(css(".stats dd")) == ["0", "KSh 175", "KSh 675", "2 orders"]
    tab.click("Past orders")
    expect tab.texts(css(".row-link")) == ["Baraka", "Baraka", "Amina"]
    expect tab.texts(css("td .badge")) == ["Collected", "Canceled", "Collected"]
    expect tab.texts(css(".paid")) == ["KSh 260", "–", "KSh 415"]
    expect amina.send(Server.takings.past_orders()) fails e and e.kind is :forbidden
  })
}

test "canceled orders push a paid one out of Past orders, but not out of the takings"
    with test_tabs {
  set_time_limit(2m)
  play(() => {
    (juma, (amina, _)) = (open_shop(), invited("Amina"))
    sugar = Server.orders.place(list_of(amina, 200, [("Sugar", 1000, 1000)]))
    paid = amina.send(sugar)
    mark_packed(juma, paid)
    juma.send(Server.counter.hand_over(paid))
    wait(1m)

    // Each can send ten in a day.
    strangers = List.filled_by(50, number => joined("a+{number}"))
    for number in 0..499 {
      stranger = strangers[number / 10]
      stranger.send(Server.orders.cancel(stranger.send(sugar)))
    }

    before = juma.send(Server.takings.past_orders())
    expect before.size == 500 and before.last()?.id == paid
    tab = juma.open_tab("/counter/past")
    tab.type(css("input[type=search]"), "Amina")
    expect becomes_true(2s, () => tab.texts(css(".paid")) == ["KSh 165"])

    strangers[49].send(Server.orders.cancel(strangers[49].send(sugar)))
    after = juma.send(Server.takings.past_orders())
    expect after.size == 500 and after.all(it => it.status is :canceled)
    expect becomes_true(15s, () => tab.count(css(".paid")) == 0)
    tab.visit("/counter")
    expect tab.texts(css(".stats dd"))[2..] == ["KSh 165", "1 order"]
    tab.visit("/counter/{paid}")
    expect tab.texts(css("hgroup .badge")) == ["Collected"]
  })
}
