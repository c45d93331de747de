import test_tabs { css }
import server/scenarios { TestClient, anonymous, wait }
import ./account { joined }
import ./list_page { receipt }
import ./main { play }
import ./orders { place_list }
import ./people { invited }

with scenarios

// Returns Juma, a shopkeeper who has put the common staples on the shelf.
pub fn open_shop() -> TestClient {
  (juma, _) = invited("Juma", :shopkeeper)
  juma.send(Server.shelf.add_common_staples())
  juma
}

pub fn staple_id_of(client: TestClient, name: Str) -> Text {
  stock = client.send(Server.shelf.list())
  stock.keys().first_where(id => stock.get(id)?.label.name == name) else panic("it isn't there")
}

pub fn sell_out(shopkeeper: TestClient, name: Str, size: PackSize, is_sold_out: Bool = true) {
  shopkeeper.send(Server.shelf.set_sold_out(staple_id_of(shopkeeper, name), size, is_sold_out))
}

pub fn reprice(shopkeeper: TestClient, name: Str, size: PackSize, was: Price, now: Price) {
  _ = shopkeeper.send(
    Server.shelf.set_price(staple_id_of(shopkeeper, name), size, Edit.of(was, now))
  )
}

pub fn relabel(shopkeeper: TestClient, id: Str, name: StapleName, picture: Picture) {
  label = shopkeeper.send(Server.shelf.one(id)).label
  was = Naming { name: label.name, picture: label.picture }
  _ = shopkeeper.send(Server.shelf.rename(id, Edit.of(was, Naming { name, picture })))
}

pub fn packs_of(client: TestClient, name: Str) -> List<(Int, Int, Bool)> {
  packs = client.send(Server.shelf.list()).get(staple_id_of(client, name))?.packs else []
  packs.map(pack => (Int(pack.size), Int(pack.price), pack.is_sold_out))
}

test "a visitor can't see the shelf, and a customer can't change it" {
  play(() => {
    (_, amina) = (open_shop(), joined("Amina"))
    expect anonymous().send(Server.shelf.list()) fails e and e.kind is :signed_out
    expect sell_out(amina, "Sugar", 500) fails e and e.kind is :forbidden
    expect reprice(amina, "Sugar", 500, 85, 1) fails e and e.kind is :forbidden
  })
}

test "packs stay in order of size, and a change to one leaves the others alone" {
  play(() => {
    juma = open_shop()
    rice = staple_id_of(juma, "Rice")
    juma.send(Server.shelf.add_pack(rice, 0.25, :kilograms, 50))
    juma.send(Server.shelf.remove_pack(rice, 1000))
    sell_out(juma, "Rice", 500)
    reprice(juma, "Rice", 500, 90, 95)
    expect packs_of(juma, "Rice") == [(250, 50, false), (500, 95, true), (2000, 340, false)]
    expect sell_out(juma, "Rice", 1000) fails e and e.message == "That size has been removed."
  })
}

test "a pack is refused if its size is taken, is in the wrong unit or is one too many" {
  play(() => {
    juma = open_shop()
    rice = staple_id_of(juma, "Rice")
    expect juma.send(Server.shelf.add_pack(rice, 1, :kilograms, 50)) fails e
      and e.message == "There's already a pack of 1\u{a0}kg."
    expect juma.send(Server.shelf.add_pack(rice, 3, :liters, 50)) fails e
      and e.message == "Rice isn't sold in L."
    expect juma.send(Server.shelf.add_pack(rice, 0, :grams, 50)) fails e and e.kind is :invalid
    for grams in 1..=5 {
      juma.send(Server.shelf.add_pack(rice, Amount.units(grams * 1000), :grams, 1))
    }

    expect juma.send(Server.shelf.add_pack(rice, 9, :grams, 1)) fails e
      and e.message == "A staple can have up to 8 sizes. Remove one first."
  })
}

test "no two staples share a name, and the common ones are only added to an empty shelf" {
  play(() => {
    juma = open_shop()
    (sugar, rice) =
      (Naming { name: "SUGAR", picture: :sugar }, Naming { name: "Rice", picture: :rice })
    taken = "Another staple already has that name."
    expect juma.send(Server.shelf.add_staple(sugar, :weight)) fails e and e.message == taken
    expect juma.send(Server.shelf.rename(staple_id_of(juma, "Rice"), Edit.of(rice, sugar))) fails e
      and e.message == taken
    expect juma.send(Server.shelf.add_common_staples()) fails e and e.kind is :invalid
    expect juma.send(Server.shelf.list()).size == 12
  })
}

test "a price isn't saved over another shopkeeper's" {
  play(() => {
    (juma, (wairimu, _)) = (open_shop(), invited("Wairimu", :shopkeeper))
    reprice(juma, "Sugar", 500, 85, 90)
    expect reprice(wairimu, "Sugar", 500, 85, 80) fails e and e.code == "changed_elsewhere"
    expect packs_of(juma, "Sugar")[1] == (500, 90, false)
  })
}

// ## Through the page

test "a shopkeeper starts from the common staples, and marks a pack sold out" with test_tabs {
  play(() => {
    (juma, _) = invited("Juma", :shopkeeper)
    tab = juma.open_tab("/shelf")
    tab.click("Add the common staples")
    expect tab.count(css(".staple")) == 12
    tab.type("Search the shelf", "rice")
    tab.click("Rice 1 kg in stock")
    expect tab.texts(css(".pack .size")) == ["500 g", "1 kg", "2 kg"]
    expect tab.texts(css(".pack .price")) == ["KSh 90", "Sold out", "KSh 340"]
    expect tab.is_visible("1 pack sold out")
    expect packs_of(juma, "Rice")[1] == (1000, 175, true)
    tab.click("Rice 1 kg in stock")
    expect packs_of(juma, "Rice")[1] == (1000, 175, false)
  })
}

test "a switch goes back if it can't be saved" with test_tabs {
  play(() => {
    tab = open_shop().open_tab("/shelf")
    tab.set_network(:offline)
    tab.click("Rice 1 kg in stock")
    expect not tab.is_checked("Rice 1 kg in stock") and tab.is_checked("Rice 2 kg in stock")
    wait(1m)
    expect tab.is_checked("Rice 1 kg in stock")
  })
}

test "a shopkeeper adds a staple with its packs, and then corrects them" with test_tabs {
  play(() => {
    juma = open_shop()
    tab = juma.open_tab("/shelf")
    tab.click("Add a staple")
    tab.type("Name", "Parafin")
    tab.type("Sold", "volume")
    tab.click("Add it")
    for (amount, price) in [("1.5", "240"), ("0.5", "85")] {
      tab.type("New size", amount)
      tab.type("Price in KSh", price)
      tab.click("Add pack")
    }

    expect tab.texts(css(".price-form strong")) == ["500 ml", "1.5 L"]
    tab.type("Price of 1.5 L", "0")
    tab.click("Save the price of 1.5 L")
    expect tab.is_visible("Enter a price from 1 to 100,000 whole shillings.")
    tab.type("Price of 1.5 L", "250")
    tab.click("Save the price of 1.5 L")
    tab.click("Remove 500 ml")
    tab.click("Remove")
    tab.type("Name", "Paraffin")
    tab.click("Save name and picture")
    expect packs_of(juma, "Paraffin") == [(1500, 250, false)]

    tab.click("Take off the shelf")
    tab.visit("/shelf?search=paraffin")
    expect tab.is_visible("Off the shelf. Customers can't order it.")
  })
}

test "a staple that's taken off the shelf and put back has the same pack sold out" with test_tabs {
  play(() => {
    (juma, amina) = (open_shop(), joined("Amina"))
    id = place_list(amina, 200, [("Sugar", 1000, 1000)])
    (order_tab, shelf_tab) = (amina.open_tab("/orders/{id}"), juma.open_tab("/shelf"))
    expect order_tab.texts(css(".asked small")) == ["1 kg only"]
    shelf_tab.click("Sugar 1 kg in stock")
    wait(5s)
    expect receipt(order_tab) == "Sugar, 2 × 500 g, KSh 170 = KSh 170"
    expect shelf_tab.texts(css(".badge")) == ["1 pack sold out"]

    counter_tab = juma.open_tab("/counter")
    shelf_tab.click("Edit Sugar")
    shelf_tab.click("Take off the shelf")
    shelf_tab.back()
    wait(5s)
    expect shelf_tab.address() == "/shelf" and shelf_tab.count(css(".badge")) == 0
    expect counter_tab.texts(css(".to-pack :is(.items, .number)"))
      == ["Nothing in the basket", "KSh 0"]

    shelf_tab.click("Edit Sugar")
    shelf_tab.click("Put back on the shelf")
    shelf_tab.back()
    wait(5s)
    expect shelf_tab.texts(css(".badge")) == ["1 pack sold out"]
    expect receipt(order_tab) == "Sugar, 2 × 500 g, KSh 170 = KSh 170"
    expect counter_tab.texts(css(".to-pack :is(.items, .number)")) == ["Sugar 2 × 500 g", "KSh 170"]
  })
}

test "a customer is turned away from the shopkeeper's shelf" with test_tabs {
  play(() => {
    _ = open_shop()
    tab = joined("Amina").open_tab("/shelf")
    expect tab.is_visible("Back to the shop") and tab.count(css(".staple")) == 0
  })
}
