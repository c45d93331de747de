// Editing a staple's prices on a narrow phone.
import test_tabs { css }
import server/scenarios
import ./main { play }
import ./shelf { id_of, open_shop, packs_of }

with scenarios, test_tabs

test "at 320 px, each of Cooking oil's prices shows every digit, and can be changed" {
  play(() => {
    juma = open_shop()
    oil = id_of(juma, "Cooking oil")
    juma.send(Server.shelf.add_pack(oil, 5, :liters, 1450))
    juma.send(Server.shelf.add_pack(oil, 20, :liters, 100_000))
    tab = juma.open_tab("/shelf/{oil}")
    tab.resize(320, 800)
    expect tab.count(css(".price-form input")) == 6
    expect not tab.overflows_horizontally(css(".price-form input"))
    tab.type("Price of 500 ml", "175")
    tab.click("Save the price of 500 ml")
    expect packs_of(juma, "Cooking oil")[1] == (500, 175, false)
  })
}
