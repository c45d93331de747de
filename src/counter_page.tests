// The shopkeeper's counter and packing screen. Every figure here was worked out by hand.
import test_tabs { BrowserTab, css }
import server/scenarios { becomes_true, wait }
import ../share/basket { ShoppingList }
import ./account { joined }
import ./counter { mark_packed }
import ./list_page { receipt }
import ./main { play }
import ./orders { contents, place_list, place_weekly, set_limit, weekly_list }
import ./people { invited }
import ./shelf { open_shop, sell_out, staple_id_of }

with scenarios, test_tabs

test "each person starts at the screen that they came for" {
  play(() => {
    (juma, amina) = (open_shop(), joined("Amina"))
    expect juma.open_tab("/").address() == "/counter"
    expect amina.open_tab("/").address() == "/list"
    _ = place_weekly(amina, 420)
    expect amina.open_tab("/").address() == "/orders"
  })
}

test "the counter lists what's to pack and what's ready, oldest first, as orders come in" {
  play(() => {
    juma = open_shop()
    tab = juma.open_tab("/counter")
    expect tab.is_visible("No bags are waiting.")
    ids = [("Wanjiku", 700), ("Baraka", 420), ("Otieno", 260), ("Amina", 200)].map(
      ((name, limit)) => place_weekly(joined(name), limit)
    )
    mark_packed(juma, ids[1])
    mark_packed(juma, ids[2])
    expect becomes_true(15s, () => tab.texts(css(".ready .customer")) == ["Baraka", "Otieno"])
    expect tab.texts(css(".to-pack .customer")) == ["Wanjiku", "Amina"]
    expect tab.texts(css(".to-pack .number")) == ["KSh 645", "KSh 175"]
    expect tab.texts(css(".stats dd"))[..2] == ["2", "KSh 675"]
    tab.type("Find an order", juma.send(Server.counter.one(ids[2])).code.lower_ascii())
    expect tab.texts(css(".customer")) == ["Otieno"]
  })
}

test "a shopkeeper finds a pack sold out halfway through a bag, and then hands it over" {
  play(() => {
    (juma, amina) = (open_shop(), joined("Amina"))
    id = place_weekly(amina, 420)
    tab = juma.open_tab("/counter/{id}")
    tab.click("Maize flour 2 kg")
    tab.click("Sugar 500 g")
    tab.click("Cooking oil 500 ml is sold out")
    expect tab.texts(css(".checklist strong"))
      == ["Maize flour 2 kg", "Cooking oil 250 ml", "Sugar 1 kg"]
    expect tab.is_checked("Maize flour 2 kg") and not tab.is_checked("Sugar 1 kg")
    expect tab.texts(css(".take-out span")) == ["Take Sugar 500 g out of the bag."]
    tab.click("I've taken out Sugar 500 g")
    tab.click("Mark packed")
    expect contents(amina, id) == "2 kg, 250 ml, 1 kg = 415"
    expect tab.texts(css(".due")) == ["KSh 415"]

    tab.click("Paid and collected")
    expect tab.is_visible("Has Amina paid KSh 415?")
    tab.click("Yes, it's paid")
    expect tab.address() == "/counter" and tab.count(css(".order-link")) == 0
    expect amina.send(Server.orders.one(id)).status is :collected
  })
}

test "a shopkeeper who sells a pack out from the shelf is told what to take out of the bag" {
  play(() => {
    (juma, amina) = (open_shop(), joined("Amina"))
    tab = juma.open_tab("/counter/{place_weekly(amina, 420)}")
    tab.click("Sugar 500 g")
    tab.click("Shelf")
    tab.click("Cooking oil 500 ml in stock")
    tab.back()
    expect tab.texts(css(".take-out span")) == ["Take Sugar 500 g out of the bag."]
  })
}

test "each bag keeps its own ticks, however the shopkeeper leaves it and comes back" {
  play(() => {
    (juma, amina) = (open_shop(), joined("Amina"))
    (id, other_id) = (place_weekly(amina, 420), place_weekly(amina, 420))
    var tab = juma.open_tab("/counter/{id}")
    for title in ["Maize flour 2 kg", "Cooking oil 500 ml", "Sugar 500 g", "Maize flour 2 kg"] {
      tab.click(title)
    }

    match each(0..3) {
      0 => tab.reload()
      1 => {
        tab.close()
        tab = juma.open_tab("/counter/{id}")
      }
      else => {
        tab.visit("/counter/{other_id}")
        expect ticks(tab) == [false, false, false]
        tab.click("Maize flour 2 kg")
        tab.back()
      }
    }

    expect ticks(tab) == [false, true, true]
  })
}

fn ticks(tab: BrowserTab) -> List<Bool> {
  tab.texts(css(".checklist strong")).map(title => tab.is_checked(title))
}

// Returns each row's title and tick, and what's to be taken out.
pub fn checklist(tab: BrowserTab) -> (List<Text>, List<Bool>, List<Text>) {
  (tab.texts(css(".checklist strong")), ticks(tab), tab.texts(css(".take-out span")))
}

test "a tick counts the packs in the bag, as the basket needs fewer and then more" {
  play(() => {
    (juma, amina) = (open_shop(), joined("Amina"))
    id = place_list(amina, 350, [("Milk", 1000, 3000)])
    tab = juma.open_tab("/counter/{id}")
    expect receipt(tab) == "Milk, 3 × 1 L, KSh 345 = KSh 345"
    tab.click("Milk 3 × 1 L")
    set_limit(amina, id, 120)
    wait(5s)
    expect checklist(tab) == (["Milk 1 L"], [true], ["Take Milk 2 × 1 L out of the bag."])
    tab.click("I've taken out Milk 2 × 1 L")
    expect checklist(tab) == (["Milk 1 L"], [true], [])
    set_limit(amina, id, 230)
    wait(5s)
    expect checklist(tab) == (["Milk 2 × 1 L"], [false], [])

    // One is still in the bag, though its row isn't ticked.
    tab.reload()
    tab.click("Milk 1 L is sold out")
    expect tab.is_visible("Milk 1\u{a0}L is sold out, for every order.")
    expect checklist(tab)
      == (["Milk 3 × 500 ml", "Milk 200 ml"], [false, false], ["Take Milk 1 L out of the bag."])
  })
}

test "each of an item's two sizes has its own tick, and is sold out by itself" {
  play(() => {
    (juma, amina) = (open_shop(), joined("Amina"))
    id = place_list(amina, 300, [("Maize flour", 3000, 4000)])
    tab = juma.open_tab("/counter")
    expect tab.texts(css(".items")) == ["Maize flour 2 kg + 3 × 500 g"]
    tab.visit("/counter/{id}")
    tab.click("Maize flour 3 × 500 g")
    expect checklist(tab) == (["Maize flour 2 kg", "Maize flour 3 × 500 g"], [false, true], [])
    tab.click("Maize flour 2 kg")
    tab.click("Maize flour 500 g is sold out")
    expect checklist(tab)
      == (
        ["Maize flour 2 kg", "Maize flour 1 kg"],
        [true, false],
        ["Take Maize flour 3 × 500 g out of the bag."],
      )
  })
}

test "on a narrow phone, a row's count and size stay on one line" {
  play(() => {
    (juma, amina) = (open_shop(), joined("Amina"))
    tab = juma.open_tab(
      "/counter/{place_list(amina, 3000, [("Eggs", 180, 180), ("Salt", 200, 200)])}"
    )
    tab.resize(320, 800)
    expect tab.texts(css(".packs")) == ["6 × 30 pieces", "200 g"]
    boxes = tab.bounding_boxes(css(".packs"))
    expect boxes[0].height == boxes[1].height
    expect not boxes[0].overlaps(tab.bounding_box("Eggs 30 pieces is sold out"))
  })
}

test "a tick from before there were counts is for one pack" {
  play(() => {
    (juma, amina) = (open_shop(), joined("Amina"))
    id = place_weekly(amina, 420)
    tab = juma.open_tab("/counter/{id}")
    tab.click("Sugar 500 g")
    key = tab.stored_keys(:local).first_where(it => it.contains("ticks")) else panic("it's ticked")
    entries = [
      `{"order_id":"ID","staple_id":"FLOUR","size":2000,"title":"Maize flour 2 kg","picture":"flour"}`,
      `{"order_id":"ID","staple_id":"eggs","size":6,"title":"Eggs 6 pieces","picture":"eggs"}`,
    ].map(it => it.replace("ID", id).replace("FLOUR", staple_id_of(juma, "Maize flour")))
    tab.store(:local, key, "\{\"entries\":[{entries.join(",")}]}")
    tab.reload()
    expect ticks(tab) == [true, false, false]
    expect tab.texts(css(".take-out span")) == ["Take Eggs 6 pieces out of the bag."]
  })
}

test "the counter shows the refigured total, and not the one that was first quoted" {
  play(() => {
    (juma, amina) = (open_shop(), joined("Amina"))
    id = amina.send(Server.orders.place(ShoppingList {
      ..weekly_list(amina, 420),
      note: "After 6",
    }))

    _ = place_weekly(joined("Baraka"), 260)
    sell_out(juma, "Maize flour", 2000)
    tab = juma.open_tab("/counter")
    expect tab.texts(css(".to-pack .number")) == ["KSh 420", "KSh 260"]
    expect tab.texts(css(".to-pack .badge")) == ["Refigured"]
    expect tab.texts(css(".order-link"))[0].contains("Refigured")

    tab.visit("/counter/{id}")
    expect tab.is_visible("Amina says: After 6")
    expect tab.is_visible("That fixes the basket at KSh 420, and can't be undone.")
    tab.click("Mark packed")
    expect tab.texts(css(".due")) == ["KSh 420"]
  })
}

test "a pack that was marked sold out by mistake is put back" {
  play(() => {
    (juma, amina) = (open_shop(), joined("Amina"))
    id = place_weekly(amina, 420)
    tab = juma.open_tab("/counter/{id}")
    tab.click("Maize flour 2 kg is sold out")
    tab.click("Undo")
    expect contents(amina, id) == "2 kg, 500 ml, 500 g = 415"
  })
}

test "Mark packed is stopped once if the customer has changed the basket meanwhile" {
  play(() => {
    (juma, amina) = (open_shop(), joined("Amina"))
    id = place_weekly(amina, 420)
    tab = juma.open_tab("/counter/{id}")
    set_limit(amina, id, 260)
    expect becomes_true(15s, () => receipt(tab).ends_with("= KSh 260"))
    tab.click("Mark packed")
    expect tab.has_text(css("body"), "has changed since")
    expect amina.send(Server.orders.one(id)).status is :waiting
    tab.click("Mark packed")
    expect tab.texts(css(".due")) == ["KSh 260"]
  })
}

test "a shopkeeper cancels an order, and the customer reads why" {
  play(() => {
    (juma, amina) = (open_shop(), joined("Amina"))
    id = place_weekly(amina, 420)
    tab = juma.open_tab("/counter/{id}")
    tab.click("Cancel order")
    tab.type("Reason, which the customer will see", " ")
    tab.click("Cancel it")
    expect tab.is_visible("Tell the customer why.")
    tab.type("Reason, which the customer will see", "We're closed today.")
    tab.click("Cancel it")
    why = "The shop canceled this order: We're closed today."
    expect tab.is_visible(why) and amina.open_tab("/orders/{id}").is_visible(why)
  })
}

test "a bag that a colleague has just packed isn't canceled unnoticed" {
  play(() => {
    (juma, (wairimu, _), amina) = (open_shop(), invited("Wairimu", :shopkeeper), joined("Amina"))
    id = place_weekly(amina, 420)
    tab = juma.open_tab("/counter/{id}")
    mark_packed(wairimu, id)
    wait(3s)
    tab.click("Cancel order")
    tab.type("Reason, which the customer will see", "We're closed today.")
    tab.click("Cancel it")
    expect amina.send(Server.orders.one(id)).status is :packed
  })
}

type Packer = nobody | himself | colleague_before_dialog | colleague_in_dialog | colleague_in_flight

test "canceling stops once if someone else has packed the bag, whenever that was, and only then" {
  play(() => {
    (juma, (wairimu, _), amina) = (open_shop(), invited("Wairimu", :shopkeeper), joined("Amina"))
    (id, packer) = (place_weekly(amina, 420), each(Packer.all))
    tab = juma.open_tab("/counter/{id}")
    if packer is :himself { tab.click("Mark packed") }
    if packer is :colleague_before_dialog { mark_packed(wairimu, id) }
    wait(3s)
    tab.click("Cancel order")
    tab.type("Reason, which the customer will see", "We're closed today.")
    if packer is :colleague_in_dialog { mark_packed(wairimu, id) }
    wait(3s)
    if packer is :colleague_in_flight { tab.set_network(:late_request(1s)) }
    tab.click("Cancel it")
    if packer is :colleague_in_flight { mark_packed(wairimu, id) }
    wait(10s)

    if packer is not :nobody | :himself {
      expect amina.send(Server.orders.one(id)).status is :packed
      tab.set_network(:ok)
      tab.click("Cancel it")
    }

    expect tab.is_visible("The shop canceled this order: We're closed today.")
  })
}
