// Follows the example in README.md, so change the two together.
import test_tabs { css, open_tab }
import server/scenarios { wait }
import ./account { join_by_form, sign_in_by_form }
import ./list_page { receipt }
import ./main { play }
import ./order_page { notices }

test "one order is sent, refigured, packed and paid, as README.md shows" with scenarios, test_tabs {
  play(() => {
    counter_tab = open_tab("/")
    sign_in_by_form(counter_tab, "owner", "a-password")
    counter_tab.click("Shelf")
    counter_tab.click("Add the common staples")

    phone = open_tab("/", browser: "Amina's")
    join_by_form(phone, "Amina")
    phone.type("Spending limit", "420")
    for name in ["Maize flour", "Cooking oil", "Sugar"] { phone.click(name) }
    phone.click("Send to the shop")
    expect phone.texts(css(".asked small")) == ["500 g to 2 kg", "250 ml to 1 L", "250 g to 1 kg"]
    expect phone.texts(css(".legend dd")) == ["KSh 180", "KSh 235", "KSh 5"]
    expect receipt(phone)
      == "Maize flour, 2 kg, KSh 160, Cooking oil, 500 ml, KSh 170, Sugar, 500 g, KSh 85 = KSh 415"

    counter_tab.click("Counter")
    counter_tab.click(css(".order-link"))
    counter_tab.click("Maize flour 2 kg is sold out")
    expect notices(phone) == [
      "Maize flour is now 2 × 1 kg for KSh 170, instead of 2 kg for KSh 160.",
      "Sugar is now 250 g for KSh 45, instead of 500 g for KSh 85.",
    ]
    expect receipt(phone)
      == "Maize flour, 2 × 1 kg, KSh 170, Cooking oil, 500 ml, KSh 170, Sugar, 250 g, KSh 45 = KSh 385"

    for row in ["Maize flour 2 × 1 kg", "Cooking oil 500 ml", "Sugar 250 g"] {
      counter_tab.click(row)
    }

    counter_tab.click("Mark packed")
    wait(5s)
    expect phone.is_visible("Ready for pickup") and phone.texts(css(".pickup dd")) == ["KSh 385"]

    counter_tab.click("Paid and collected")
    expect counter_tab.is_visible("Has Amina paid KSh 385?")
    counter_tab.click("Yes, it's paid")
    expect counter_tab.texts(css(".stats dd"))[2..] == ["KSh 385", "1 order"]
  })
}
