import calls { ExportCall }
import test_tabs { css, open_tab }
import server/scenarios { TestClient }
import ./account { joined, signed_in }
import ./counter { mark_packed }
import ./list_page { receipt }
import ./main { play }
import ./orders { place_weekly }
import ./shelf { open_shop }

with scenarios, test_tabs

// The call that "Save shop details" would make, after this edit to the settings as they are now.
pub fn changing_settings(owner: TestClient, make_edit: fn(edit Settings)) -> ExportCall<Settings> {
  was = owner.send(Server.shop.overview()).settings
  var now = copy was
  make_edit(edit now)
  Server.shop.set_details(Edit.of(was, now))
}

pub fn change_settings(owner: TestClient, make_edit: fn(edit Settings)) {
  _ = owner.send(changing_settings(owner, make_edit))
}

test "the owner sets the till number, and a customer is shown it once their bag is ready" {
  play(() => {
    (juma, amina, office) = (open_shop(), joined("Amina"), signed_in("owner").open_tab("/account"))
    office.type("Shop name", "Baraka Minimart")
    office.type("Where and when to pick up", "Ngong Road, until 9")
    office.type("M-Pesa till number", "12ab56")
    office.click("Save shop details")
    expect office.is_visible("Enter the till's 5 to 10 digits.")
    office.type("M-Pesa till number", "552310")
    office.click("Save shop details")

    id = place_weekly(amina, 420)
    mark_packed(juma, id)
    tab = amina.open_tab("/orders/{id}")
    expect tab.texts(css(".pickup dd")) == ["KSh 415", "552310", "Ngong Road, until 9"]
    expect tab.texts(css(".brand")) == ["Baraka Minimart"]
  })
}

test "a shopkeeper can't point the customers at another till" {
  play(() => {
    juma = open_shop()
    expect not juma.open_tab("/account").is_visible("Save shop details")
    setting = changing_settings(signed_in("owner"), it => it.till = "999999")
    expect juma.send(setting) fails e and e.kind is :forbidden
  })
}

test "a carrier bag's price starts blank, and is from 1 to 500 whole shillings" {
  play(() => {
    owner = signed_in("owner")
    office = owner.open_tab("/account")
    expect office.value("Carrier bag price") == ""
    for (typed, saved) in [
      ("1", 1), ("500", 500), ("0", 500), ("501", 500), ("2.5", 500), ("", 0),
    ] {
      office.type("Carrier bag price", typed)
      office.click("Save shop details")
      expect (owner.send(Server.shop.details()).bag_price else 0) == saved
      expect office.is_visible("Enter a price from 1 to 500 whole shillings.")
        == (typed is "0" | "501")
      expect office.is_visible("Enter a whole number.") == (typed == "2.5")
    }
  })
}

test "the server refuses a carrier bag's price that the page would" {
  play(() => {
    (owner, price) = (signed_in("owner"), each("1", "500", "0", "501", "2.5"))
    was = `{"name":"Last Shilling","pickup":"","daily_places":50}`
    now = was.replace("50", "50,\"bag_price\":{price}")
    reply = owner.post("/_calls/shop/set_details", "\{\"change\":\{\"was\":{was},\"now\":{now}}}")
    expect reply.status() == if price is "1" | "500" { 200 } else { 400 }
  })
}

test "only an owner can set a carrier bag's price" {
  play(() => {
    setting = changing_settings(signed_in("owner"), it => it.bag_price = 20)
    for other in [open_shop(), joined("Amina")] {
      expect other.send(setting) fails e and e.kind is :forbidden
      expect other.send(Server.shop.details()).bag_price is none
    }
  })
}

test "a visitor can try a basket before they join" {
  play(() => {
    tab = open_tab("/")
    tab.type("Example limit", "150")
    expect receipt(tab)
      == "Maize flour, 500 g, KSh 45, Cooking oil, 250 ml, KSh 90, Sugar, Doesn't fit = KSh 135"
  })
}
