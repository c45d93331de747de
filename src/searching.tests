// Spaces in the searches on New list, Shelf and Counter.
import test_tabs { BrowserTab, css }
import server/scenarios { TestClient }
import ./account { joined }
import ./counter { mark_packed }
import ./main { play }
import ./orders { place_weekly }
import ./shelf { Naming, open_shop }

with scenarios, test_tabs

// With these there are 18, so a new list has a search.
fn add_six_staples(shopkeeper: TestClient) {
  for name in ["Paraffin", "Matches", "Onions", "Lentils", "Margarine", " Green  grams "] {
    id = shopkeeper.send(Server.shelf.add_staple(Naming { name, picture: :other }, :weight))
    shopkeeper.send(Server.shelf.add_pack(id, 1, :kilograms, 100))
  }
}

fn found(tab: BrowserTab, typed: Str) -> List<Text> {
  tab.type(css("input[type=search]"), typed)
  tab.texts(css(".tile strong, .staple h2, .customer"))
}

test "a staple is found with a space before, after or inside its name" {
  play(() => {
    juma = open_shop()
    add_six_staples(juma)
    tab = juma.open_tab(each("/list", "/shelf"))
    expect found(tab, "Sugar ") == ["Sugar"] and found(tab, " sugar") == ["Sugar"]
    expect found(tab, "maize  flour") == ["Maize flour"]
    expect found(tab, "green grams") == ["Green grams"]
    expect found(tab, " ").size == 18 and found(tab, "Sugarx ").is_empty()
  })
}

test "an order is found with a space after its customer's name or its code" {
  play(() => {
    (juma, amina) = (open_shop(), joined("Amina", called: "Amina Wanjiru"))
    id = place_weekly(amina, 420)
    mark_packed(juma, id)
    _ = place_weekly(joined("Baraka"), 420)
    (tab, code) = (juma.open_tab("/counter"), juma.send(Server.counter.one(id)).code)
    for typed in ["Amina ", "Amina Wanjiru ", "Wanjiru ", "{code} "] {
      expect found(tab, typed) == ["Amina Wanjiru"]
    }
  })
}
