// Orders with a carrier bag, from the list to the takings. Every figure here was worked out by
// hand.
import calls { Edit }
import test_tabs { BrowserTab, css }
import server/scenarios { TestClient, wait }
import ../share/basket { ShoppingList }
import ../share/filling { Limit }
import ./account { joined, signed_in }
import ./list_page { receipt }
import ./main { play }
import ./orders { contents, list_of }
import ./shelf { open_shop }
import ./shop { set_bag_price }

with scenarios, test_tabs

const bag_switch = "Add a carrier bag (KSh 20)"
const no_room = "The carrier bag doesn't fit within your limit."
const usual_items = "Maize flour, 2 kg, KSh 160, Cooking oil, 1 L, KSh 320, Sugar, 1 kg, KSh 165"

// Returns the owner, a shopkeeper and a customer.
fn open_with_bags() -> (TestClient, TestClient, TestClient) {
  (owner, juma) = (signed_in("admin"), open_shop())
  set_bag_price(owner, 20)
  (owner, juma, joined("Amina"))
}

// It takes 260 to cover the items, and 645 to have them in full.
fn usual_list(client: TestClient, limit: Limit = 800, wants_bag: Bool = true) -> ShoppingList {
  list = list_of(client, limit, [
    ("Maize flour", 1000, 2000), ("Cooking oil", 250, 1000), ("Sugar", 500, 1000),
  ])
  ShoppingList { ..list, wants_bag }
}

fn place_usual(customer: TestClient, limit: Limit = 800, wants_bag: Bool = true) -> Text {
  customer.send(Server.orders.place(usual_list(customer, limit: limit, wants_bag: wants_bag)))
}

fn write_usual_list(customer: TestClient) -> BrowserTab {
  tab = customer.open_tab("/list")
  tab.type("Spending limit", "800")
  for name in ["Maize flour", "Cooking oil", "Sugar"] { tab.click(name) }
  tab.type("Smallest size of Maize flour", "1000")
  tab.type("Smallest size of Sugar", "500")
  tab
}

test "the switch adds a bag to the receipt and to its bar, and takes it off again" {
  play(() => {
    (_, _, amina) = open_with_bags()
    tab = write_usual_list(amina)
    expect not tab.is_checked(bag_switch) and receipt(tab) == "{usual_items} = KSh 645"
    tab.click(bag_switch)
    tab.reload()
    expect receipt(tab) == "{usual_items}, Carrier bag, KSh 20 = KSh 665"
    expect tab.texts(css(".legend dt")) == ["Smallest sizes", "Upgrades", "Bag", "Left of 800"]
    expect tab.texts(css(".legend dd")) == ["KSh 260", "KSh 385", "KSh 20", "KSh 135"]
    expect (tab.attribute(css(".limit-bar .bag"), "style") else "").contains("2.5%")

    tab.click(bag_switch)
    expect receipt(tab) == "{usual_items} = KSh 645" and tab.count(css(".bag")) == 0
    expect tab.texts(css(".legend dd")) == ["KSh 260", "KSh 385", "KSh 155"]
  })
}

test "a bag never takes a basket over its limit, or the place of an item" {
  play(() => {
    (_, _, amina) = open_with_bags()
    (limit, packs, total, has_bag) = each(
      ("665", "2 kg, 1 L, 1 kg", 665, true),
      ("664", "2 kg, 1 L, 500 g + 250 g", 630, true),
      ("280", "1 kg, 250 ml, 500 g", 280, true),
      ("279", "1 kg, 250 ml, 500 g", 260, false),
      ("85", "1 kg, none, none", 85, false),
    )
    tab = write_usual_list(amina)
    tab.click(bag_switch)
    tab.type("Spending limit", limit)
    previewed = receipt(tab)
    expect previewed.contains("Carrier bag") == has_bag and tab.is_visible(no_room) != has_bag

    tab.click("Send to the shop")
    id = amina.send(Server.orders.mine(none)).orders[0].id
    expect contents(amina, id) == "{packs} = {total}" and receipt(tab) == previewed
  })
}

test "a list that buys nothing, or that asks for no bag, isn't told that a bag doesn't fit" {
  play(() => {
    (_, _, amina) = open_with_bags()
    tab = write_usual_list(amina)
    tab.type("Spending limit", "260")
    expect not tab.is_visible(no_room)
    tab.click(bag_switch)
    tab.type("Spending limit", "84")
    expect not tab.is_visible(no_room) and receipt(tab).ends_with("Sugar, Doesn't fit = KSh 0")
  })
}

test "neither an owner nor another customer can ask for a bag in someone's order" {
  play(() => {
    (owner, juma, amina) = open_with_bags()
    id = place_usual(amina, wants_bag: false)
    asking =
      Server.orders.change(id, Edit.of(usual_list(amina, wants_bag: false), usual_list(amina)))
    for other in [owner, juma, joined("Baraka")] {
      expect other.send(asking) fails e and e.kind is :not_found
    }

    expect contents(amina, id) == "2 kg, 1 L, 1 kg = 645"
    _ = amina.send(asking)
    expect contents(amina, id) == "2 kg, 1 L, 1 kg = 665"
  })
}

test "the switch follows the price, and without one shows only on a list that has it on" {
  play(() => {
    (owner, _, amina) = open_with_bags()
    tab = write_usual_list(amina)
    tab.click(bag_switch)
    set_bag_price(owner, none)
    wait(5s)
    expect receipt(tab) == "{usual_items} = KSh 645" and not tab.is_visible(no_room)
    tab.click("Add a carrier bag (none today)")
    expect not tab.screen().contains("carrier bag")
    set_bag_price(owner, 30)
    wait(5s)
    expect not tab.is_checked("Add a carrier bag (KSh 30)")
  })
}
