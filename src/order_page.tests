// The screens where a customer follows their orders. Every figure here was worked out by hand.
import test_tabs { BrowserTab, css }
import server/scenarios { becomes_true, wait }
import ./account { joined }
import ./counter { mark_packed }
import ./list_page { receipt }
import ./main { play }
import ./orders { contents, place_list, place_weekly }
import ./shelf { open_shop, sell_out }

with scenarios, test_tabs

// Waits until the screen has heard of the shelf's changes.
pub fn notices(tab: BrowserTab) -> List<Text> {
  wait(5s)
  tab.texts(css(".changes li"))
}

test "a customer watches their basket be refigured, packed and collected" {
  play(() => {
    (juma, amina) = (open_shop(), joined("Amina"))
    id = place_weekly(amina, 420)
    tab = amina.open_tab("/orders/{id}")
    expect tab.texts(css(".asked small")) == ["1 kg to 2 kg", "250 ml to 1 L", "500 g to 1 kg"]
    expect tab.has_text(css(".next-step"), "It won't go over KSh 420.")
      and tab.count(css(".changes")) == 0

    sell_out(juma, "Maize flour", 2000)
    expect becomes_true(15s, () => tab.count(css(".changes")) == 1)
    expect tab.texts(css(".changes li")) == [
      "Maize flour is now 1 kg for KSh 85, instead of 2 kg for KSh 160.",
      "Sugar is now 1 kg for KSh 165, instead of 500 g for KSh 85.",
    ]
    sell_out(juma, "Sugar", 1000)
    mark_packed(juma, id)
    expect becomes_true(15s, () => tab.is_visible("Ready for pickup"))
    expect receipt(tab)
      == "Maize flour, 1 kg, KSh 85, Cooking oil, 500 ml, KSh 170, Sugar, 500 g, KSh 85 = KSh 340"
    expect tab.texts(css(".pickup dd")) == ["KSh 340"]
    expect not tab.is_visible("Change list or limit") and not tab.is_visible("Cancel order")

    juma.send(Server.counter.hand_over(id))
    expect becomes_true(15s, () => tab.has_text(css(".next-step"), "You paid KSh 340"))
  })
}

test "a customer changes their limit, which clears the news of earlier changes" {
  play(() => {
    (juma, amina) = (open_shop(), joined("Amina"))
    id = place_weekly(amina, 420)
    sell_out(juma, "Maize flour", 2000)
    tab = amina.open_tab("/orders/{id}")
    tab.click("Change list or limit")
    tab.type("Spending limit", "300")
    tab.click("Remove Cooking oil")
    tab.click("Save changes")
    expect tab.address() == "/orders/{id}" and tab.count(css(".changes")) == 0
    expect receipt(tab) == "Maize flour, 1 kg, KSh 85, Sugar, 1 kg, KSh 165 = KSh 250"
    expect tab.texts(css(".legend dd")) == ["KSh 170", "KSh 80", "KSh 50"]
  })
}

test "a change that's overtaken by the packing isn't saved, and the customer is told" {
  play(() => {
    (juma, amina) = (open_shop(), joined("Amina"))
    id = place_weekly(amina, 420)
    tab = amina.open_tab("/orders/{id}/change")
    tab.type("Spending limit", "260")
    tab.set_network(:late_request(5s))
    tab.click("Save changes")
    mark_packed(juma, id)
    wait(30s)
    expect tab.is_visible("This order has been packed, so it can't be changed any more.")
    expect contents(amina, id) == "2 kg, 500 ml, 500 g = 415"
  })
}

test "a customer cancels an order, and later sends the same list again" {
  play(() => {
    (_, amina) = (open_shop(), joined("Amina"))
    tab = amina.open_tab("/orders/{place_weekly(amina, 420)}")
    tab.click("Cancel order")
    tab.click("Keep it")
    expect tab.is_visible("Waiting to be packed")
    tab.click("Cancel order")
    tab.click("Cancel it")
    expect tab.is_visible("You canceled this order.")
    tab.click("Use this list again")
    expect tab.value("Spending limit") == "420"
    tab.click("200")
    tab.click("Send to the shop")

    tab.visit("/orders")
    expect tab.texts(css(".order-link .badge")) == ["Waiting to be packed", "Canceled"]
    expect tab.texts(css(".order-link .number")) == ["KSh 175", "KSh 415"]
    expect tab.texts(css(".order-link .items"))[0] == "Maize flour 1 kg, Cooking oil 250 ml"
  })
}

fn paging_links(tab: BrowserTab) -> List<Text> { tab.texts(css("main nav a")) }

test "My orders has the newest twenty, and links to the older ones and back" {
  play(() => {
    (_, amina) = (open_shop(), joined("Amina"))
    for limit in 201..=221 {
      amina.send(Server.orders.cancel(place_list(amina, limit, [("Sugar", 1000, 1000)])))
      if limit % 10 == 0 { wait(25h) }
    }

    tab = amina.open_tab("/orders")
    newest = tab.texts(css(".order-link .code"))
    expect newest.size == 20 and paging_links(tab) == ["Older orders"]
    tab.click("Older orders")
    expect tab.count(css(".order-link")) == 1 and paging_links(tab) == ["Newest orders"]
    tab.click(css(".order-link"))
    expect tab.is_visible("Left of 201")
    tab.back()
    tab.click("Newest orders")
    expect tab.texts(css(".order-link .code")) == newest and paging_links(tab) == ["Older orders"]
  })
}

test "another customer has no orders, and can't open this one" {
  play(() => {
    _ = open_shop()
    id = place_weekly(joined("Amina"), 420)
    tab = joined("Baraka").open_tab("/orders")
    expect tab.is_visible("The lists that you send to the shop will be here.")
    tab.visit("/orders/{id}")
    expect tab.is_visible("We can't find that order.")
  })
}

test "changes to a sent list last through a reload" {
  play(() => {
    (_, amina) = (open_shop(), joined("Amina"))
    id = place_weekly(amina, 420)
    tab = amina.open_tab("/orders/{id}/change")
    tab.type("Spending limit", "300")
    tab.click("Remove Cooking oil")
    tab.click("Salt")
    tab.reload()
    expect receipt(tab)
      == "Maize flour, 2 kg, KSh 160, Sugar, 500 g, KSh 85, Salt, 500 g, KSh 25 = KSh 270"
    tab.click("Save changes")
    expect contents(amina, id) == "2 kg, 500 g, 500 g = 270"
  })
}
