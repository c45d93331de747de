// The page where a customer writes their list. Every figure here was worked out by hand.
import calls { Edit }
import test_tabs { BrowserTab, css }
import server/scenarios { TestClient, becomes_true, wait }
import ../share/basket { ShoppingList, Want }
import ./account { joined, signed_in }
import ./main { play }
import ./orders { contents, place_weekly, weekly_list }
import ./shelf { Naming, open_shop, reprice, sell_out, staple_id_of }

with scenarios, test_tabs

// This is `weekly_list`, as someone would enter it.
pub fn write_weekly(customer: TestClient, limit: Str, is_one_pack: Bool = true) -> BrowserTab {
  tab = customer.open_tab("/list")
  tab.type("Spending limit", limit)
  for name in ["Maize flour", "Cooking oil", "Sugar"] {
    tab.click(name)
    if is_one_pack { tab.click("One pack only of {name}") }
  }

  tab.type("Smallest size of Maize flour", "1000")
  tab.type("Smallest size of Sugar", "500")
  tab
}

// Returns the receipt's lines, and then its total.
pub fn receipt(tab: BrowserTab) -> Text {
  "{tab.texts(css(".lines span")).join(", ")} = {tab.texts(css(".total strong")).join("")}"
}

test "the basket shrinks as the limit is lowered, and says where the money goes" {
  play(() => {
    _ = open_shop()
    tab = write_weekly(joined("Amina"), "500")
    expect receipt(tab)
      == "Maize flour, 2 kg, KSh 160, Cooking oil, 500 ml, KSh 170, Sugar, 1 kg, KSh 165 = KSh 495"
    expect tab.texts(css(".result"))
      == ["Preferred size: 2 kg", "Smaller amount: 500 ml", "Preferred size: 1 kg"]
    expect tab.texts(css(".legend dd")) == ["KSh 260", "KSh 235", "KSh 5"]
    expect (tab.attribute(css(".limit-bar .covers"), "style") else "").contains("52%")
    expect (tab.attribute(css(".limit-bar .upgrades"), "style") else "").contains("47%")
    expect tab.is_visible("A limit of KSh 645 would pay for every upgrade.")

    tab.click("200")
    expect receipt(tab)
      == "Maize flour, 1 kg, KSh 85, Cooking oil, 250 ml, KSh 90, Sugar, Doesn't fit = KSh 175"
    expect tab.is_visible("Doesn't fit: from KSh 85")
    expect tab.is_visible("A limit of KSh 260 would cover every item that's in stock.")
    tab.resize(390, 800)
    expect tab.is_visible("KSh 175 of 200")

    tab.type("Spending limit", "645")
    expect tab.count(css(".advice")) == 0
  })
}

test "a customer is never advised of a limit that they can't enter" {
  play(() => {
    juma = open_shop()
    reprice(juma, "Maize flour", 2000, 160, 99_515)
    tab = write_weekly(joined("Amina"), "500")
    expect tab.is_visible("A limit of KSh 100,000 would pay for every upgrade.")
    reprice(juma, "Maize flour", 2000, 99_515, 99_516)
    expect becomes_true(15s, () => tab.count(css(".advice")) == 0)
  })
}

test "moving an item up covers it first, and removing one frees its money" {
  play(() => {
    _ = open_shop()
    tab = write_weekly(joined("Amina"), "200")
    tab.click("Move Sugar")
    tab.press("arrowup")
    tab.press("enter")
    expect receipt(tab)
      == "Maize flour, 1 kg, KSh 85, Sugar, 500 g, KSh 85, Cooking oil, Doesn't fit = KSh 170"
    tab.click("Remove Maize flour")
    expect receipt(tab) == "Sugar, 500 g, KSh 85, Cooking oil, 250 ml, KSh 90 = KSh 175"
    expect tab.texts(css(".rank")) == ["1", "2"]

    // The tiles are in the shelf's order, which has oil before sugar.
    expect tab.texts(css(".tile .chosen")) == ["2", "1"]
    tab.click("Sugar")
    expect receipt(tab) == "Cooking oil, 500 ml, KSh 170 = KSh 170"
  })
}

test "the smallest and preferred amounts can't cross" {
  play(() => {
    _ = open_shop()
    tab = write_weekly(joined("Amina"), "1000")
    tab.type("Smallest size of Maize flour", "5000")
    expect tab.value("Preferred size of Maize flour") == "5000"
    tab.type("Preferred size of Maize flour", "500")
    expect tab.value("Smallest size of Maize flour") == "500"
  })
}

test "a list that's being written follows the shelf, and lasts through a reload" {
  play(() => {
    juma = open_shop()
    tab = write_weekly(joined("Amina"), "420")
    sell_out(juma, "Maize flour", 2000)
    juma.send(Server.shelf.set_listed(staple_id_of(juma, "Sugar"), false))
    refigured = "Maize flour, 1 kg, KSh 85, Cooking oil, 1 L, KSh 320, Sugar, Sold out = KSh 405"
    expect becomes_true(15s, () => receipt(tab) == refigured)
    expect tab.texts(css(".tile small"))[..3] == ["From KSh 45", "From KSh 90", "From KSh 90"]
    tab.reload()
    expect receipt(tab) == refigured
  })
}

type ListEdit = limit | note | addition | removal | amount | one_pack | rank

fn make_edit(tab: BrowserTab, kind: ListEdit) {
  match kind {
    :limit => tab.click("200")
    :note => tab.type("Note for the shop", "After 6")
    :addition => tab.click("Salt")
    :removal => tab.click("Remove Cooking oil")
    :amount => tab.type("Smallest size of Sugar", "1000")
    :one_pack => tab.click("One pack only of Sugar")
    :rank => {
      tab.click("Move Sugar")
      tab.press("arrowup")
      tab.press("enter")
    }
  }
}

fn list_shown(tab: BrowserTab) -> List<Text> {
  fields = ["Spending limit", "Note for the shop", "Smallest size of Sugar"]
  fields.map(field => tab.value(field))
    + [receipt(tab), "{tab.is_checked("One pack only of Sugar")}"]
}

test "on each screen with a list, every kind of edit lasts through a reload and a look elsewhere" {
  set_time_limit(5m)
  play(() => {
    (_, amina) = (open_shop(), joined("Amina"))
    id = place_weekly(amina, 420)
    tab = match each("new", "again", "change") {
      "new" => write_weekly(amina, "420")
      screen => amina.open_tab("/orders/{id}/{screen}")
    }

    for kind in ListEdit.all {
      unedited = list_shown(tab)
      make_edit(tab, kind)
      edited = list_shown(tab)
      expect edited != unedited
      tab.reload()
      expect list_shown(tab) == edited
      tab.click("My orders")
      tab.back()
      expect list_shown(tab) == edited
    }
  })
}

test "changes that are left as they were don't come back" {
  play(() => {
    (_, amina) = (open_shop(), joined("Amina"))
    tab = amina.open_tab("/orders/{place_weekly(amina, 420)}/change")
    saved = list_shown(tab)
    for kind in [ListEdit.limit, :removal] { make_edit(tab, kind) }
    tab.click("Leave it as it was")
    tab.click("Change list or limit")
    expect list_shown(tab) == saved
  })
}

test "an item stays on the list if two phones' changes make its amounts cross" {
  play(() => {
    (_, amina) = (open_shop(), joined("Amina"))
    (id, was) = (place_weekly(amina, 420), weekly_list(amina, 420))
    tab = amina.open_tab("/orders/{id}/change")
    tab.type("Smallest size of Maize flour", "2000")
    wants = [Want { ..was.wants[0], preferred: 1000 }] + was.wants[1..]
    _ = amina.send(Server.orders.change(id, Edit.of(was, ShoppingList { ..was, wants })))
    wait(5s)
    expect tab.texts(css(".want strong")) == ["Maize flour", "Cooking oil", "Sugar"]
    expect tab.value("Smallest size of Maize flour") == "2000"
    expect tab.value("Preferred size of Maize flour") == "1000"
  })
}

test "whatever two phones do to a list at once, each item shows once, and what's shown is saved" {
  set_time_limit(5m)
  play(() => {
    (_, amina) = (open_shop(), joined("Amina"))
    id = place_weekly(amina, 645)
    here = amina.open_tab("/orders/{id}/change")
    there = signed_in("Amina").open_tab("/orders/{id}/change", browser: "phone")
    for tab in [here, there] {
      match each(0..5) {
        0 => tab.type("Smallest size of Sugar", "1000")
        1 => tab.type("Preferred size of Sugar", "500")
        2 => tab.click("Salt")
        3 => tab.click("One pack only of Sugar")
        else => tab.click("Remove Cooking oil")
      }
    }

    there.click("Save changes")
    wait(5s)
    names = here.texts(css(".want strong"))
    expect names.all(name => names.count(it => it == name) == 1)
    expect names.has("Maize flour") and names.has("Sugar")

    // This settles amounts that cross. The first Save may stop, to ask about the other's change.
    here.type("Preferred size of Sugar", "2000")
    shown = receipt(here)
    for button in ["Save changes", "Keep mine", "Save changes"] {
      if here.is_visible(button) { here.click(button) }
    }

    expect here.address() == "/orders/{id}" and receipt(here) == shown
  })
}

test "the tiles and the amounts show what's on sale now" {
  play(() => {
    juma = open_shop()
    sell_out(juma, "Maize flour", 500)
    for size in [250, 500, 1000, 2000] { sell_out(juma, "Cooking oil", size) }
    tab = joined("Amina").open_tab("/list")
    expect tab.texts(css(".tile small"))[..3] == ["From KSh 85", "Sold out", "From KSh 45"]
    tab.click("Maize flour")
    tab.click("One pack only of Maize flour")
    expect tab.texts(css(".sizes option"))[..4]
      == ["500 g · sold out", "1 kg · 85/-", "2 kg · 160/-", "5 kg · 390/-"]
  })
}

fn flour_amounts(tab: BrowserTab) -> (Text, Text) {
  (tab.value("Smallest size of Maize flour"), tab.value("Preferred size of Maize flour"))
}

test "a new item prefers a middling pack, or the first in stock if only larger ones are" {
  play(() => {
    (juma, tab) = (open_shop(), joined("Amina").open_tab("/list"))
    tab.type("Spending limit", "500")
    tab.click("Maize flour")
    expect flour_amounts(tab) == ("500", "2000")
    expect receipt(tab) == "Maize flour, 2 kg, KSh 160 = KSh 160"
    tab.click("Maize flour")
    for size in [500, 1000, 2000] { sell_out(juma, "Maize flour", size) }
    wait(5s)
    expect tab.texts(css(".tile small"))[0] == "From KSh 390"
    tab.click("Maize flour")
    expect flour_amounts(tab) == ("500", "5000")
    expect receipt(tab) == "Maize flour, 5 kg, KSh 390 = KSh 390"
  })
}

// What a list's only item is offered, which is the same in both of its selects.
fn on_offer(tab: BrowserTab) -> List<Text> {
  options = tab.texts(css(".sizes label:first-child option"))
  expect tab.texts(css(".sizes label:last-child option")) == options
  options
}

test "one to six of each pack are on offer, at the lowest price for just that amount" {
  play(() => {
    juma = open_shop()
    tab = joined("Amina").open_tab("/list")
    tab.click("Wheat flour")
    expect not tab.is_checked("One pack only of Wheat flour")
    expect on_offer(tab) == [
      "1 kg · 95/-", "2 kg · 180/-", "3 kg · 275/-", "4 kg · 360/-", "5 kg · 455/-", "6 kg · 540/-",
      "8 kg · 720/-", "10 kg · 900/-", "12 kg · 1,080/-",
    ]
    sell_out(juma, "Wheat flour", 2000)
    wait(5s)
    expect on_offer(tab) == [
      "1 kg · 95/-", "2 kg · 190/-", "3 kg · 285/-", "4 kg · 380/-", "5 kg · 475/-", "6 kg · 570/-",
      "8 kg · sold out", "10 kg · sold out", "12 kg · sold out",
    ]
    tab.click("One pack only of Wheat flour")
    expect on_offer(tab) == ["1 kg · 95/-", "2 kg · sold out"]
  })
}

test "an item keeps its amounts as One pack only is switched, and as a size is removed" {
  play(() => {
    juma = open_shop()
    tab = joined("Amina").open_tab("/list")
    tab.click("1,000")
    tab.click("Wheat flour")
    selects = ["Smallest size of Wheat flour", "Preferred size of Wheat flour"]
    tab.type(selects[0], "3000")
    tab.type(selects[1], "8000")
    tab.click("One pack only of Wheat flour")
    expect selects.map(it => tab.value(it)) == ["3000", "8000"]
    expect on_offer(tab) == ["1 kg · 95/-", "2 kg · 180/-", "3 kg · not sold", "8 kg · not sold"]
    expect receipt(tab) == "Wheat flour, Sold out = KSh 0"
    tab.click("One pack only of Wheat flour")
    expect receipt(tab) == "Wheat flour, 4 × 2 kg, KSh 720 = KSh 720"

    juma.send(Server.shelf.remove_pack(staple_id_of(juma, "Wheat flour"), 2000))
    wait(5s)
    expect selects.map(it => tab.value(it)) == ["3000", "8000"]
    expect on_offer(tab)[5..] == ["6 kg · 570/-", "8 kg · sold out"]
  })
}

test "no amount on offer is larger than a size may be" {
  play(() => {
    juma = open_shop()
    id = juma.send(Server.shelf.add_staple(Naming { name: "Sand", picture: :other }, :weight))
    juma.send(Server.shelf.add_pack(id, 500, :kilograms, 100_000))
    tab = joined("Amina").open_tab("/list")
    tab.click("Sand")
    expect on_offer(tab) == ["500 kg · 100,000/-", "1000 kg · 200,000/-"]
  })
}

test "a mistake is explained, and the list stays" {
  play(() => {
    _ = open_shop()
    tab = write_weekly(joined("Amina"), "0")
    tab.click("Send to the shop")
    expect tab.is_visible("Enter a limit from 1 to 100,000 whole shillings.")
    tab.type("Spending limit", "50")
    tab.click("Send to the shop")
    expect tab.is_visible("Nothing on your list is in stock within that limit.")
    expect tab.count(css(".want")) == 3
  })
}

test "a list is sent once, whatever the network does" {
  play(() => {
    (_, amina) = (open_shop(), joined("Amina"))
    tab = write_weekly(amina, "420")
    tab.set_network(each(:ok, :lost_request(1), :lost_reply(1), :repeat(5s)))
    tab.click("Send to the shop")
    wait(45s)
    [sent] = amina.send(Server.orders.mine(none)).orders else panic("there should be just one")
    expect contents(amina, sent.id) == "2 kg, 500 ml, 500 g = 415"
    expect tab.address() == "/orders/{sent.id}"
  })
}

test "an empty shop says so" {
  play(() => {
    tab = joined("Amina").open_tab("/list")
    expect tab.is_visible("The shop hasn't put anything on its shelf yet. Please look again later.")
  })
}

test "a long shelf can be searched, and a list stops at thirty items" {
  set_time_limit(2m)
  play(() => {
    (juma, amina) = (open_shop(), joined("Amina"))
    names = List.filled_by(30, i => Text("Spice {i + 1}"))
    for name in names {
      id = juma.send(Server.shelf.add_staple(Naming { name, picture: :other }, :weight))
      juma.send(Server.shelf.add_pack(id, 50, :grams, 20))
    }

    tab = amina.open_tab("/list")
    tab.type("Spending limit", "590")
    for name in names { tab.click(name) }
    tab.type("Search the shelf", "flour")
    expect tab.texts(css(".tile strong")) == ["Maize flour", "Wheat flour"]
    expect tab.is_disabled("Maize flour") and tab.is_visible("A list can have up to 30 items.")
    tab.click("Send to the shop")
    expect receipt(tab).ends_with("Spice 29, 50 g, KSh 20, Spice 30, Doesn't fit = KSh 580")
  })
}
