import test_tabs { css, open_tab }
import server/scenarios
import ./account { joined, signed_in }
import ./counter { mark_packed }
import ./list_page { receipt }
import ./main { play }
import ./orders { place_weekly }
import ./shelf { open_shop }

with scenarios, test_tabs

test "the owner sets the till number, and a customer is shown it once their bag is ready" {
  play(() => {
    (juma, amina, office) = (open_shop(), joined("Amina"), signed_in("admin").open_tab("/account"))
    office.type("Shop name", "Baraka Minimart")
    office.type("Where and when to pick up", "Ngong Road, until 9")
    office.type("M-Pesa till number", "12ab56")
    office.click("Save shop details")
    expect office.is_visible("Enter the till's 5 to 10 digits.")
    office.type("M-Pesa till number", "552310")
    office.click("Save shop details")

    id = place_weekly(amina, 420)
    mark_packed(juma, id)
    tab = amina.open_tab("/orders/{id}")
    expect tab.texts(css(".pickup dd")) == ["KSh 415", "552310", "Ngong Road, until 9"]
    expect tab.texts(css(".brand")) == ["Baraka Minimart"]
  })
}

test "a shopkeeper can't point the customers at another till" {
  play(() => {
    juma = open_shop()
    expect not juma.open_tab("/account").is_visible("Save shop details")
    was = signed_in("admin").send(Server.shop.overview()).settings
    expect juma.send(Server.shop.set_details(Edit.of(was, Settings {
      ..was,
      till: "999999",
    }))) fails e and e.kind is :forbidden
  })
}

test "a visitor can try a basket before they join" {
  play(() => {
    tab = open_tab("/")
    tab.type("Example limit", "150")
    expect receipt(tab)
      == "Maize flour, 500 g, KSh 45, Cooking oil, 250 ml, KSh 90, Sugar, Doesn't fit = KSh 135"
  })
}
