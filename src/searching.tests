// Stray spaces and invisible marks in the searches on New list, Shelf and Counter.
import calls { Seen }
import test_tabs { BrowserTab, css }
import server/scenarios { TestClient, becomes_true }
import ./account { joined }
import ./counter { mark_packed }
import ./main { play }
import ./orders { place_weekly }
import ./shelf { Naming, open_shop }

with scenarios, test_tabs

// With these there are 18, so a new list has a search.
fn add_six_staples(shopkeeper: TestClient) {
  for name in ["Paraffin", "Matches", "Onions", "Lentils", "Margarine", " Green  grams "] {
    id = shopkeeper.send(Server.shelf.add_staple(Naming { name, picture: :other }, :weight))
    shopkeeper.send(Server.shelf.add_pack(id, 1, :kilograms, 100))
  }
}

fn found(tab: BrowserTab, typed: Str) -> List<Text> {
  tab.type(css("input[type=search]"), typed)
  tab.texts(css(".tile strong, .staple h2, .customer"))
}

test "a staple is found with a space before, after or inside its name" {
  play(() => {
    juma = open_shop()
    add_six_staples(juma)
    tab = juma.open_tab(each("/list", "/shelf"))
    expect found(tab, "Sugar ") == ["Sugar"] and found(tab, " sugar") == ["Sugar"]
    expect found(tab, "maize  flour") == ["Maize flour"]
    expect found(tab, "green grams") == ["Green grams"]
    expect found(tab, " ").size == 18 and found(tab, "Sugarx ").is_empty()
  })
}

test "an order is found with a space after its customer's name or its code" {
  play(() => {
    (juma, amina) = (open_shop(), joined("Amina", called: "Amina Wanjiru"))
    id = place_weekly(amina, 420)
    mark_packed(juma, id)
    _ = place_weekly(joined("Baraka"), 420)
    (tab, code) = (juma.open_tab("/counter"), juma.send(Server.counter.one(id)).code)
    for typed in ["Amina ", "Amina Wanjiru ", "Wanjiru ", "{code} "] {
      expect found(tab, typed) == ["Amina Wanjiru"]
    }
  })
}

test "a right-to-left name is found after its code, and Past orders finds it and sorts by it" {
  play(() => {
    juma = open_shop()
    ids = [("Zawadi", "Zawadi"), ("Maryam", "مريم"), ("Ali", "Ali علي")].map(((name, called)) => {
      place_weekly(joined(name, called: called), 420)
    })

    (tab, order) = (juma.open_tab("/counter"), juma.send(Server.counter.one(ids[1])))
    maryam = order.customer.text()
    expect found(tab, "{order.code} مريم") == [maryam] and found(tab, maryam) == [maryam]

    for id in ids {
      juma.send(Server.counter.cancel(id, Seen.of(:waiting), "We're closed."))
    }

    tab.visit("/counter/past")
    tab.click(css("th button", showing: "Customer"))
    expect tab.texts(css(".row-link")) == ["\u{2068}Ali علي\u{2069}", "Zawadi", maryam]
    tab.type(css("input[type=search]"), "مريم")
    expect becomes_true(2s, () => tab.texts(css(".row-link")) == [maryam])
  })
}
