import test_tabs { css }
import server/scenarios { TestClient, wait }
import ../share/filling { Limit }
import ./account { joined }
import ./counter { mark_packed }
import ./main { play }
import ./orders { place_weekly }
import ./shelf { open_shop, reprice }

with scenarios

fn sell(shopkeeper: TestClient, customer: TestClient, limit: Limit) {
  id = place_weekly(customer, limit)
  mark_packed(shopkeeper, id)
  shopkeeper.send(Server.counter.hand_over(id))
}

test "the day's takings start again at midnight in Nairobi" {
  play(() => {
    (juma, amina) = (open_shop(), joined("Amina"))
    sell(juma, amina, 420)
    wait(11h + 50m)  // A scene starts at noon there.
    expect juma.send(Server.takings.today()) == Takings { orders: 1, shillings: 415 }
    wait(20m)
    sell(juma, amina, 260)
    expect juma.send(Server.takings.today()) == Takings { orders: 1, shillings: 260 }
  })
}

test "takings and past orders count only what was paid, at the prices that were packed"
    with test_tabs {
  play(() => {
    (juma, amina, baraka) = (open_shop(), joined("Amina"), joined("Baraka"))
    sell(juma, amina, 420)
    wait(1m)
    baraka.send(Server.orders.cancel(place_weekly(baraka, 700)))
    wait(1m)
    sell(juma, baraka, 260)
    mark_packed(juma, place_weekly(amina, 200))
    reprice(juma, "Sugar", 500, 85, 10)

    tab = juma.open_tab("/counter")
    expect tab.texts(css(".stats dd")) == ["0", "KSh 175", "KSh 675", "2 orders"]
    tab.click("Past orders")
    expect tab.texts(css(".row-link")) == ["Baraka", "Baraka", "Amina"]
    expect tab.texts(css("td .badge")) == ["Collected", "Canceled", "Collected"]
    expect tab.texts(css(".paid")) == ["KSh 260", "–", "KSh 415"]
    expect amina.send(Server.takings.past_orders()) fails e and e.kind is :forbidden
  })
}
