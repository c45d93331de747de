// The shopkeeper's counter and packing screen. Every figure here was worked out by hand.
import test_tabs { BrowserTab, css }
import server/scenarios { becomes_true, wait }
import ../share/basket { ShoppingList }
import ./account { joined }
import ./counter { mark_packed }
import ./list_page { receipt }
import ./main { play }
import ./orders { contents, place_list, place_weekly, set_limit, weekly_list }
import ./people { invited }
import ./shelf { open_shop, sell_out }

with scenarios, test_tabs

test "each person starts at the screen that they came for" {
  play(() => {
    (juma, amina) = (open_shop(), joined("Amina"))
    expect juma.open_tab("/").address() == "/counter"
    expect amina.open_tab("/").address() == "/list"
    _ = place_weekly(amina, 420)
    expect amina.open_tab("/").address() == "/orders"
  })
}

test "the counter lists what's to pack and what's ready, oldest first, as orders come in" {
  play(() => {
    juma = open_shop()
    tab = juma.open_tab("/counter")
    expect tab.is_visible("No bags are waiting.")
    ids = [("Wanjiku", 700), ("Baraka", 420), ("Otieno", 260), ("Amina", 200)].map(
      ((name, limit)) => place_weekly(joined(name), limit)
    )
    mark_packed(juma, ids[1])
    mark_packed(juma, ids[2])
    expect becomes_true(15s, () => tab.texts(css(".ready .customer")) == ["Baraka", "Otieno"])
    expect tab.texts(css(".to-pack .customer")) == ["Wanjiku", "Amina"]
    expect tab.texts(css(".to-pack .number")) == ["KSh 645", "KSh 175"]
    expect tab.texts(css(".stats dd"))[..2] == ["2", "KSh 675"]
    tab.type("Find an order", juma.send(Server.counter.one(ids[2])).code.lower_ascii())
    expect tab.texts(css(".customer")) == ["Otieno"]
  })
}

test "a shopkeeper finds a pack sold out halfway through a bag, and then hands it over" {
  play(() => {
    (juma, amina) = (open_shop(), joined("Amina"))
    id = place_weekly(amina, 420)
    tab = juma.open_tab("/counter/{id}")
    tab.click("Maize flour 2 kg")
    tab.click("Sugar 500 g")
    tab.click("Cooking oil 500 ml is sold out")
    expect tab.texts(css(".checklist strong"))
      == ["Maize flour 2 kg", "Cooking oil 250 ml", "Sugar 1 kg"]
    expect tab.is_checked("Maize flour 2 kg") and not tab.is_checked("Sugar 1 kg")
    expect tab.texts(css(".take-out span")) == ["Take Sugar 500 g out of the bag."]
    tab.click("I've taken out Sugar 500 g")
    tab.click("Mark packed")
    expect contents(amina, id) == "2 kg, 250 ml, 1 kg = 415"
    expect tab.texts(css(".due")) == ["KSh 415"]

    tab.click("Paid and collected")
    expect tab.is_visible("Has Amina paid KSh 415?")
    tab.click("Yes, it's paid")
    expect tab.address() == "/counter" and tab.count(css(".order-link")) == 0
    expect amina.send(Server.orders.one(id)).status is :collected
  })
}

test "the true total comes last in the question, even if a name looks like an amount" {
  play(() => {
    (juma, eve) = (open_shop(), joined("Eve", called: "Eve paid KSh 10?"))
    tab = juma.open_tab("/counter/{place_list(eve, 800, [("Cooking oil", 2000, 2000)])}")
    tab.click("Mark packed")
    tab.click("Paid and collected")
    expect tab.is_visible("Has Eve paid KSh 10? paid KSh 610?")
  })
}

test "on a narrow phone, a row's count and size stay on one line" {
  play(() => {
    (juma, amina) = (open_shop(), joined("Amina"))
    tab = juma.open_tab(
      "/counter/{place_list(amina, 3000, [("Eggs", 180, 180), ("Salt", 200, 200)])}"
    )
    tab.resize(320, 800)
    expect tab.texts(css(".packs")) == ["6 × 30 pieces", "200 g"]
    boxes = tab.bounding_boxes(css(".packs"))
    expect boxes[0].height == boxes[1].height
    expect not boxes[0].overlaps(tab.bounding_box("Eggs 30 pieces is sold out"))
  })
}

test "the counter shows the refigured total, and not the one that was first quoted" {
  play(() => {
    (juma, amina) = (open_shop(), joined("Amina"))
    id = amina.send(Server.orders.place(ShoppingList {
      ..weekly_list(amina, 420),
      note: "After 6",
    }))

    _ = place_weekly(joined("Baraka"), 260)
    sell_out(juma, "Maize flour", 2000)
    tab = juma.open_tab("/counter")
    expect tab.texts(css(".to-pack .number")) == ["KSh 420", "KSh 260"]
    expect tab.texts(css(".to-pack .badge")) == ["Refigured"]
    expect tab.texts(css(".order-link"))[0].contains("Refigured")

    tab.visit("/counter/{id}")
    expect tab.is_visible("Amina says: After 6")
    expect tab.is_visible("That fixes the basket at KSh 420, and can't be undone.")
    tab.click("Mark packed")
    expect tab.texts(css(".due")) == ["KSh 420"]
  })
}

test "a pack that was marked sold out by mistake is put back" {
  play(() => {
    (juma, amina) = (open_shop(), joined("Amina"))
    id = place_weekly(amina, 420)
    tab = juma.open_tab("/counter/{id}")
    tab.click("Maize flour 2 kg is sold out")
    tab.click("Undo")
    expect contents(amina, id) == "2 kg, 500 ml, 500 g = 415"
  })
}

test "Mark packed is stopped once if the customer has changed the basket meanwhile" {
  play(() => {
    (juma, amina) = (open_shop(), joined("Amina"))
    id = place_weekly(amina, 420)
    tab = juma.open_tab("/counter/{id}")
    set_limit(amina, id, 260)
    expect becomes_true(15s, () => receipt(tab).ends_with("= KSh 260"))
    tab.click("Mark packed")
    expect tab.has_text(css("body"), "has changed since")
    expect amina.send(Server.orders.one(id)).status is :waiting
    tab.click("Mark packed")
    expect tab.texts(css(".due")) == ["KSh 260"]
  })
}

test "a shopkeeper cancels an order, and the customer reads why" {
  play(() => {
    (juma, amina) = (open_shop(), joined("Amina"))
    id = place_weekly(amina, 420)
    tab = juma.open_tab("/counter/{id}")
    tab.click("Cancel order")
    tab.type("Reason, which the customer will see", " ")
    tab.click("Cancel it")
    expect tab.is_visible("Tell the customer why.")
    tab.type("Reason, which the customer will see", "We're closed today.")
    tab.click("Cancel it")
    why = "The shop canceled this order: We're closed today."
    expect tab.is_visible(why) and amina.open_tab("/orders/{id}").is_visible(why)
  })
}

test "a bag that a colleague has just packed isn't canceled unnoticed" {
  play(() => {
    (juma, (wairimu, _), amina) = (open_shop(), invited("Wairimu", :shopkeeper), joined("Amina"))
    id = place_weekly(amina, 420)
    tab = juma.open_tab("/counter/{id}")
    mark_packed(wairimu, id)
    wait(3s)
    tab.click("Cancel order")
    tab.type("Reason, which the customer will see", "We're closed today.")
    tab.click("Cancel it")
    expect amina.send(Server.orders.one(id)).status is :packed
  })
}

type Packer = nobody | himself | colleague_before_dialog | colleague_in_dialog | colleague_in_flight

test "canceling stops once if someone else has packed the bag, whenever that was, and only then" {
  play(() => {
    (juma, (wairimu, _), amina) = (open_shop(), invited("Wairimu", :shopkeeper), joined("Amina"))
    (id, packer) = (place_weekly(amina, 420), each(Packer.all))
    tab = juma.open_tab("/counter/{id}")
    if packer is :himself { tab.click("Mark packed") }
    if packer is :colleague_before_dialog { mark_packed(wairimu, id) }
    wait(3s)
    tab.click("Cancel order")
    tab.type("Reason, which the customer will see", "We're closed today.")
    if packer is :colleague_in_dialog { mark_packed(wairimu, id) }
    wait(3s)
    if packer is :colleague_in_flight { tab.set_network(:late_request(1s)) }
    tab.click("Cancel it")
    if packer is :colleague_in_flight { mark_packed(wairimu, id) }
    wait(10s)

    if packer is not :nobody | :himself {
      expect amina.send(Server.orders.one(id)).status is :packed
      tab.set_network(:ok)
      tab.click("Cancel it")
    }

    expect tab.is_visible("The shop canceled this order: We're closed today.")
  })
}
