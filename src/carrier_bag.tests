// Orders with a carrier bag, from the list to the takings. Every figure here was worked out by
// hand.
import calls { Edit }
import tasks
import test_tabs { css }
import server/scenarios { TestClient, checkpoint, kill, start, wait }
import ../share/basket { ShoppingList }
import ./account { joined, signed_in }
import ./counter { mark_packed, packing }
import ./list_page { receipt, write_weekly }
import ./main { play }
import ./order_mail { only_mail_to_amina }
import ./order_page { notices }
import ./orders { contents, list_of, place_weekly, weekly_list }
import ./shelf { open_shop, sell_out }
import ./shop { change_settings, changing_settings }

with scenarios, test_tabs

const bag_switch = "Add a carrier bag (KSh 20)"
const no_room = "The carrier bag doesn't fit within your limit."
const for_packer = "Pack this in a carrier bag."
const items_in_full = "Maize flour, 2 kg, KSh 160, Cooking oil, 1 L, KSh 320, Sugar, 1 kg, KSh 165"

// Returns the owner, a shopkeeper and a customer.
fn open_with_bags() -> (TestClient, TestClient, TestClient) {
  (owner, juma) = (signed_in("owner"), open_shop())
  change_settings(owner, it => it.bag_price = 20)
  (owner, juma, joined("Amina"))
}

test "the switch adds a bag to the receipt and to its bar, and takes it off again" {
  play(() => {
    (_, _, amina) = open_with_bags()
    tab = write_weekly(amina, "800", is_one_pack: false)
    expect not tab.is_checked(bag_switch) and receipt(tab) == "{items_in_full} = KSh 645"
    tab.click(bag_switch)
    tab.reload()
    expect receipt(tab) == "{items_in_full}, Carrier bag, KSh 20 = KSh 665"
    expect tab.texts(css(".legend dt")) == ["Smallest sizes", "Upgrades", "Bag", "Left of 800"]
    expect tab.texts(css(".legend dd")) == ["KSh 260", "KSh 385", "KSh 20", "KSh 135"]
    expect (tab.attribute(css(".limit-bar .bag"), "style") else "").contains("2.5%")

    tab.click(bag_switch)
    expect receipt(tab) == "{items_in_full} = KSh 645" and tab.count(css(".bag")) == 0
    expect tab.texts(css(".legend dd")) == ["KSh 260", "KSh 385", "KSh 155"]
  })
}

test "a bag never takes a basket over its limit, or the place of an item" {
  play(() => {
    (_, _, amina) = open_with_bags()
    (limit, packs, total, has_bag) = each(
      ("665", "2 kg, 1 L, 1 kg", 665, true),
      ("664", "2 kg, 1 L, 500 g + 250 g", 630, true),
      ("280", "1 kg, 250 ml, 500 g", 280, true),
      ("279", "1 kg, 250 ml, 500 g", 260, false),
      ("85", "1 kg, none, none", 85, false),
    )
    tab = write_weekly(amina, "800", is_one_pack: false)
    tab.click(bag_switch)
    tab.type("Spending limit", limit)
    previewed = receipt(tab)
    expect previewed.contains("Carrier bag") == has_bag and tab.is_visible(no_room) != has_bag

    tab.click("Send to the shop")
    id = amina.send(Server.orders.mine(none)).orders[0].id
    expect contents(amina, id) == "{packs} = {total}" and receipt(tab) == previewed
  })
}

test "a limit that's advised for a list with a bag does what it says" {
  play(() => {
    (_, _, amina) = open_with_bags()
    tab = write_weekly(amina, "800", is_one_pack: false)
    tab.click(bag_switch)
    for (limit, advice) in [
      ("260", "A limit of KSh 280 would cover every item that's in stock."),
      ("280", "A limit of KSh 665 would pay for every upgrade."),
      ("645", "A limit of KSh 665 would pay for every upgrade."),
    ] {
      tab.type("Spending limit", limit)
      expect tab.texts(css(".advice")) == ["{advice} That includes the carrier bag."]
    }

    tab.type("Spending limit", "665")
    expect tab.count(css(".advice")) == 0 and receipt(tab).ends_with("= KSh 665")
  })
}

test "a list that buys nothing, or that asks for no bag, isn't told that a bag doesn't fit" {
  play(() => {
    (_, _, amina) = open_with_bags()
    tab = write_weekly(amina, "800", is_one_pack: false)
    tab.type("Spending limit", "260")
    expect not tab.is_visible(no_room)
    tab.click(bag_switch)
    tab.type("Spending limit", "84")
    expect not tab.is_visible(no_room) and receipt(tab).ends_with("Sugar, Doesn't fit = KSh 0")
  })
}

test "neither an owner nor another customer can ask for a bag in someone's order" {
  play(() => {
    (owner, juma, amina) = open_with_bags()
    was = weekly_list(amina, 800, is_one_pack: false)
    id = amina.send(Server.orders.place(was))
    asking = Server.orders.change(id, Edit.of(was, ShoppingList { ..was, wants_bag: true }))
    for other in [owner, juma, joined("Baraka")] {
      expect other.send(asking) fails e and e.kind is :not_found
    }

    expect contents(amina, id) == "2 kg, 1 L, 1 kg = 645"
    _ = amina.send(asking)
    expect contents(amina, id) == "2 kg, 1 L, 1 kg = 665"
  })
}

test "the switch follows the price, and without one shows only on a list that has it on" {
  play(() => {
    (owner, _, amina) = open_with_bags()
    tab = write_weekly(amina, "800", is_one_pack: false)
    tab.click(bag_switch)
    change_settings(owner, it => it.bag_price = none)
    wait(5s)
    expect receipt(tab) == "{items_in_full} = KSh 645" and not tab.is_visible(no_room)
    tab.click("Add a carrier bag (none today)")
    expect not tab.screen().contains("carrier bag")
    change_settings(owner, it => it.bag_price = 30)
    wait(5s)
    expect not tab.is_checked("Add a carrier bag (KSh 30)")
  })
}

test "an order with a bag has one total on its receipt, in its letter, at the counter and in the takings" {
  play(() => {
    (_, juma, amina) = open_with_bags()
    (id, since) = (place_weekly(amina, 800, is_one_pack: false, wants_bag: true), checkpoint())
    counter_tab = juma.open_tab("/counter/{id}")
    expect counter_tab.is_visible(for_packer)
    expect counter_tab.is_visible("That fixes the basket at KSh 665, and can't be undone.")
    counter_tab.click("Mark packed")
    expect only_mail_to_amina(since)[2..6] == [
      "Sugar, 1 kg: KSh 165",
      "Carrier bag: KSh 20",
      "",
      "The total is KSh 665, to pay by phone at the counter.",
    ]

    tab = amina.open_tab("/orders/{id}")
    expect receipt(tab) == "{items_in_full}, Carrier bag, KSh 20 = KSh 665"
    expect tab.texts(css(".pickup dd")) == ["KSh 665"]
    counter_tab.visit("/counter")
    expect counter_tab.texts(css(".stats dd"))[1] == "KSh 665"
    expect counter_tab.texts(css(".ready .number")) == ["KSh 665"]

    counter_tab.visit("/counter/{id}")
    counter_tab.click("Paid and collected")
    expect counter_tab.is_visible("Has Amina paid KSh 665?")
    counter_tab.click("Yes, it's paid")
    expect counter_tab.texts(css(".stats dd"))[2] == "KSh 665"
    counter_tab.click("Past orders")
    expect counter_tab.texts(css(".paid")) == ["KSh 665"]

    wait(5s)
    tab.click("Use this list again")
    expect tab.is_checked(bag_switch)
  })
}

test "a waiting order follows the bag's price, and a packed one doesn't" {
  play(() => {
    (owner, juma, amina) = open_with_bags()
    packed = place_weekly(amina, 800, is_one_pack: false, wants_bag: true)
    waiting = place_weekly(amina, 800, is_one_pack: false, wants_bag: true)
    mark_packed(juma, packed)
    (tab, as_seen) = (amina.open_tab("/orders/{waiting}"), packing(juma, waiting))
    change_settings(owner, it => it.bag_price = 30)
    expect notices(tab) == ["Carrier bag is now KSh 30, instead of KSh 20."]
    expect receipt(tab) == "{items_in_full}, Carrier bag, KSh 30 = KSh 675"
    expect juma.send(as_seen) fails e and e.message.starts_with("This basket has just changed.")

    kill()
    start([])
    tab.visit("/orders/{packed}")
    expect notices(tab).is_empty()
      and receipt(tab) == "{items_in_full}, Carrier bag, KSh 20 = KSh 665"
  })
}

test "a dearer bag shrinks an upgrade, or is left out, and the order stays within its limit" {
  play(() => {
    (owner, _, amina) = open_with_bags()
    id = place_weekly(amina, 665, is_one_pack: false, wants_bag: true)
    tab = amina.open_tab("/orders/{id}")
    change_settings(owner, it => it.bag_price = 30)
    expect notices(tab) == [
      "Sugar is now 500 g + 250 g for KSh 130, instead of 1 kg for KSh 165.",
      "Carrier bag is now KSh 30, instead of KSh 20.",
    ]
    change_settings(owner, it => it.bag_price = 405)
    expect contents(amina, id) == "1 kg, 250 ml, 500 g = 665"
    change_settings(owner, it => it.bag_price = 406)
    expect notices(tab) == ["Carrier bag is no longer in the basket."]
    expect receipt(tab) == "{items_in_full} = KSh 645"
  })
}

test "a list keeps its switch while there are no bags, and gets one when they're back" {
  play(() => {
    (owner, juma, amina) = open_with_bags()
    id = place_weekly(amina, 800, is_one_pack: false, wants_bag: true)
    tab = amina.open_tab("/orders/{id}")
    change_settings(owner, it => it.bag_price = none)
    expect notices(tab) == ["Carrier bag is no longer in the basket."]
    expect receipt(tab) == "{items_in_full} = KSh 645"
    expect not juma.open_tab("/counter/{id}").screen().contains("carrier bag")
    expect not amina.open_tab("/list").screen().contains("carrier bag")

    tab.click("Change list or limit")
    tab.type("Note for the shop", "After 6")
    expect tab.is_checked("Add a carrier bag (none today)")
    tab.click("Save changes")
    expect notices(tab).is_empty()
    change_settings(owner, it => it.bag_price = 20)
    expect notices(tab) == ["Carrier bag is now in the basket: KSh 20."]
    expect receipt(tab) == "{items_in_full}, Carrier bag, KSh 20 = KSh 665"
  })
}

test "a bag by itself isn't charged for, packed or ordered" {
  play(() => {
    (_, juma, amina) = open_with_bags()
    list = ShoppingList { ..list_of(amina, 200, [("Wheat flour", 1000, 1000)]), wants_bag: true }
    id = amina.send(Server.orders.place(list))
    expect contents(amina, id) == "1 kg = 115"
    sell_out(juma, "Wheat flour", 1000)
    tab = juma.open_tab("/counter/{id}")
    expect receipt(tab) == "Wheat flour, Sold out = KSh 0"
    expect tab.is_disabled("Mark packed") and not tab.is_visible(for_packer)
    expect mark_packed(juma, id) fails e and e.message == "There's nothing in this basket to pack."
    expect amina.send(Server.orders.place(list)) fails e
      and e.message == "Nothing on your list is in stock within that limit."
  })
}

test "Mark packed is stopped once if the customer has just asked for a bag, or stopped asking" {
  play(() => {
    ((_, juma, amina), wants_bag) = (open_with_bags(), each(false, true))
    was = weekly_list(amina, 800, is_one_pack: false, wants_bag: not wants_bag)
    id = amina.send(Server.orders.place(was))
    as_seen = packing(juma, id)
    _ = amina.send(Server.orders.change(id, Edit.of(was, ShoppingList { ..was, wants_bag })))
    expect juma.send(as_seen) fails e and e.message.starts_with("This basket has just changed.")
    mark_packed(juma, id)
    expect contents(amina, id).ends_with(if wants_bag { "= 665" } else { "= 645" })
  })
}

test "when the bag's price rises as an order is marked packed, it's as it was seen, or is refigured" {
  play(() => {
    (owner, juma, amina) = open_with_bags()
    id = place_weekly(amina, 800, is_one_pack: false, wants_bag: true)
    pack_it = packing(juma, id)
    raise = changing_settings(owner, it => it.bag_price = 30)
    simulate(only: [], () => {
      statuses = tasks.map_index(2, i => {
        if i == 0 { juma.post_call(pack_it).status() } else { owner.post_call(raise).status() }
      })

      expect statuses[1] == 200
      shown = amina.send(Server.orders.one(id))
      expect (shown.status, basket.total(shown.basket))
        == if statuses[0] == 200 { (:packed, 665) } else { (:waiting, 675) }
    })
  })
}
