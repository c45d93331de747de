// Orders whose items take several packs, from the list to the takings. Every figure here was worked
// out by hand.
import calls { Seen }
import test_tabs { css }
import server/scenarios { checkpoint, kill, start, wait }
import ../share/basket { ShoppingList, Want }
import ../share/choices { Batch, Packs }
import ../share/packing { Packing }
import ./account { joined }
import ./counter { mark_packed }
import ./list_page { receipt }
import ./main { play }
import ./order_mail { only_mail_to_amina }
import ./order_page { notices }
import ./orders { contents, place_list, weekly_list }
import ./shelf { open_shop, reprice, sell_out }

with scenarios, test_tabs

test "smaller packs stand in for one that's sold out, unless it's one pack only" {
  play(() => {
    (juma, amina) = (open_shop(), joined("Amina"))
    id = place_list(amina, 200, [("Maize flour", 2000, 2000)])
    tab = amina.open_tab("/orders/{id}")
    expect receipt(tab) == "Maize flour, 2 kg, KSh 160 = KSh 160"
    sell_out(juma, "Maize flour", 2000)
    expect notices(tab) == ["Maize flour is now 2 × 1 kg for KSh 170, instead of 2 kg for KSh 160."]
    expect tab.is_visible("Preferred size")
    sell_out(juma, "Maize flour", 1000)
    wait(5s)
    expect receipt(tab) == "Maize flour, 4 × 500 g, KSh 180 = KSh 180"

    tab.click("Change list or limit")
    tab.click("One pack only of Maize flour")
    tab.click("Save changes")
    expect tab.address() == "/orders/{id}" and receipt(tab) == "Maize flour, Sold out = KSh 0"
  })
}

test "several packs are one line on the list and in the letter, and are fixed once packed" {
  play(() => {
    (juma, amina) = (open_shop(), joined("Amina"))
    tab = amina.open_tab("/list")
    for button in ["500", "Maize flour", "Milk"] { tab.click(button) }
    for (name, smallest) in [("Maize flour", "2000"), ("Milk", "1000")] {
      tab.type("Smallest size of {name}", smallest)
      tab.type("Preferred size of {name}", "3000")
    }

    expect tab.texts(css(".result")) == ["Preferred size: 2 kg + 1 kg", "Smaller amount: 2 × 1 L"]
    expect receipt(tab) == "Maize flour, 2 kg + 1 kg, KSh 245, Milk, 2 × 1 L, KSh 230 = KSh 475"
    expect tab.texts(css(".legend dd")) == ["KSh 275", "KSh 200", "KSh 25"]
    expect tab.is_visible("A limit of KSh 590 would pay for every upgrade.")

    tab.click("Send to the shop")
    (id, since) = (amina.send(Server.orders.mine(none)).orders[0].id, checkpoint())
    mark_packed(juma, id)
    expect only_mail_to_amina(since)[..2]
      == ["Maize flour, 2 kg + 1 kg: KSh 245", "Milk, 2 × 1 L: KSh 230"]
    sell_out(juma, "Milk", 1000)
    kill()
    start([])
    expect contents(amina, id) == "2 kg + 1 kg, 2 × 1 L = 475"
    juma.send(Server.counter.hand_over(id))
    expect juma.open_tab("/counter").texts(css(".stats dd"))[2] == "KSh 475"
  })
}

test "a dearer stand-in can crowd out the next item, which leaves room for the one below" {
  play(() => {
    (juma, amina) = (open_shop(), joined("Amina"))
    id = place_list(amina, 250, [
      ("Maize flour", 2000, 2000), ("Sugar", 500, 1000), ("Salt", 200, 1000),
    ])
    expect contents(amina, id) == "2 kg, 500 g, none = 245"
    sell_out(juma, "Maize flour", 2000)
    tab = amina.open_tab("/orders/{id}/change")
    expect receipt(tab)
      == "Maize flour, 2 × 1 kg, KSh 170, Sugar, Doesn't fit, Salt, 1 kg, KSh 45 = KSh 215"
    expect tab.is_visible("A limit of KSh 267 would cover every item that's in stock.")
  })
}

test "other packs for the same amount and price are news to the customer and to the packer" {
  play(() => {
    (juma, amina) = (open_shop(), joined("Amina"))
    id = place_list(amina, 200, [("Bread", 1200, 1200)])
    (tab, as_seen) = (amina.open_tab("/orders/{id}"), counter.packing(juma, id))
    expect receipt(tab) == "Bread, 800 g + 400 g, KSh 190 = KSh 190"
    sell_out(juma, "Bread", 800)
    expect notices(tab)
      == ["Bread is now 2 × 600 g for KSh 190, instead of 800 g + 400 g for KSh 190."]
    expect juma.send(as_seen) fails e and e.message.starts_with("This basket has just changed.")
    mark_packed(juma, id)
  })
}

test "a bag isn't packed if just a count differs from what the packer saw" {
  play(() => {
    (juma, amina) = (open_shop(), joined("Amina"))
    id = place_list(amina, 300, [("Maize flour", 3000, 4000)])
    var seen = Packing(id, "", juma.send(Server.counter.one(id)).basket)
    (large, small) = (each(1, 2), each(2, 3))
    seen.items[0].packs = Packs {
      largest: Batch { size: 2000, count: large },
      smaller: Batch { size: 500, count: small },
    }

    status = juma.post_call(Server.counter.pack(Seen.of(seen))).status()
    expect (status == 200) == (large == 1 and small == 3)
  })
}

test "one pack gives way to two only once they're cheaper" {
  play(() => {
    (juma, amina) = (open_shop(), joined("Amina"))
    id = place_list(amina, 200, [("Sugar", 1000, 1000)])
    reprice(juma, "Sugar", 1000, 165, 170)
    expect contents(amina, id) == "1 kg = 170"
    reprice(juma, "Sugar", 1000, 170, 171)
    expect contents(amina, id) == "2 × 500 g = 170"
  })
}

// test/before_several_packs.py does this on data that was really saved before there was a switch.
test "a list from before has One pack only on, until the customer switches it off" {
  play(() => {
    (juma, amina) = (open_shop(), joined("Amina"))
    wants = weekly_list(amina, 520).wants.map(it => {
      Want { staple_id: it.staple_id, smallest: it.smallest, preferred: it.preferred }
    })

    without_switches = Server.orders.place(ShoppingList { limit: 520, wants })
    (packed, waiting) = (amina.send(without_switches), amina.send(without_switches))
    mark_packed(juma, packed)
    tab = amina.open_tab("/orders/{waiting}")
    expect contents(amina, waiting) == "2 kg, 500 ml, 1 kg = 495" and notices(tab).is_empty()
    tab.click("Change list or limit")
    tab.click("One pack only of Cooking oil")
    tab.click("Save changes")
    expect contents(amina, waiting) == "2 kg, 500 ml + 250 ml, 500 g = 505"
    expect contents(amina, packed) == "2 kg, 500 ml, 1 kg = 495"

    juma.send(Server.counter.hand_over(packed))
    tab.visit("/orders/{packed}")
    tab.click("Use this list again")
    tab.click("Salt")
    names = ["Maize flour", "Cooking oil", "Sugar", "Salt"]
    expect names.map(name => tab.is_checked("One pack only of {name}")) == [true, true, true, false]
  })
}
