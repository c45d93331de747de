// Editing a staple's prices on a narrow phone.
import test_tabs { BrowserTab, css }
import server/scenarios
import ../share/staples { Amount, Unit }
import ./main { play }
import ./shelf { Naming, open_shop, packs_of, reprice, staple_id_of }

with scenarios, test_tabs

test "at 320 px, each of Cooking oil's prices shows every digit, and can be changed" {
  play(() => {
    juma = open_shop()
    oil = staple_id_of(juma, "Cooking oil")
    juma.send(Server.shelf.add_pack(oil, 5, :liters, 1450))
    juma.send(Server.shelf.add_pack(oil, 20, :liters, 100_000))
    tab = juma.open_tab("/shelf/{oil}")
    tab.resize(320, 800)
    expect tab.count(css(".price-form input")) == 6
    expect not tab.overflows_horizontally(css(".price-form input"))
    tab.type("Price of 500 ml", "175")
    tab.click("Save the price of 500 ml")
    expect packs_of(juma, "Cooking oil")[1] == (500, 175, false)
  })
}

// The last of each is the size with the longest name.
table amounts(unit: Unit) -> List<Amount> {
  :pieces => [1, 30, 1_000_000]
  else    => [1, 500, 999_999]
}

test "at any width, the dearest price shows in full, with its size and its buttons in view" {
  set_time_limit(120s)
  play(() => {
    (juma, unit) = (open_shop(), each(Unit.grams, :milliliters, :pieces))
    name = "W".repeat(40)
    id = juma.send(Server.shelf.add_staple(Naming { name, picture: :other }, unit.measure))
    for amount in amounts(unit) { juma.send(Server.shelf.add_pack(id, amount, unit, 100_000)) }
    tab = juma.open_tab("/shelf/{id}")
    tab.type("Price in KSh", "100,000")
    expect_all_in_view(tab)

    // The messages for a wrong price, and for one that a colleague has changed, take room too.
    sizes = tab.texts(css(".price-form strong"))
    tab.type("Price of {sizes[0]}", "99,999")
    reprice(juma, name, 1, 100_000, 5)
    tab.click("Save the price of {sizes[0]}")
    expect tab.is_visible("Keep mine")
    tab.type("Price of {sizes[2]}", "100,001")
    tab.click("Save the price of {sizes[2]}")
    expect tab.is_visible("Enter a price from 1 to 100,000 whole shillings.")
    expect_all_in_view(tab)
  })
}

fn expect_all_in_view(tab: BrowserTab) {
  for width in [320, 340, 360, 390, 430, 480, 640, 768, 1280] {
    tab.resize(width, 800)
    expect not tab.overflows_horizontally(css("html, .price-form, .price-form strong"))
    expect not tab.overflows_horizontally(css("input[inputmode=numeric]"))
    parts = tab.bounding_boxes(css(".price-form > :is(strong, button), .price-form input"))
    expect parts.size == 12 and parts.all(it => it.x >= 0 and it.x + it.width <= F64(width))
    expect parts.all(it => parts.count(other => it.overlaps(other)) == 1)
  }
}
