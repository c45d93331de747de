// What becomes of a packer's ticks when a staple gets a new name or picture.
import test_tabs { css }
import server/scenarios { wait }
import ./account { joined }
import ./counter_page { change_limit, checklist }
import ./main { play }
import ./orders { place_list }
import ./shelf { id_of, open_shop, relabel }

with scenarios, test_tabs

test "a new picture or name leaves a row ticked, with nothing to take out" {
  play(() => {
    (juma, amina) = (open_shop(), joined("Amina"))
    sugar = id_of(juma, "Sugar")
    tab = juma.open_tab("/counter/{place_list(amina, 800, [("Sugar", 500, 1000)])}")
    tab.click("Sugar 1 kg")
    for name in ["Sugar", "White sugar"] {
      relabel(juma, sugar, name, :other)
      wait(5s)
      expect checklist(tab) == (["{name} 1 kg"], [true], [])
      tab.reload()
      expect checklist(tab) == (["{name} 1 kg"], [true], [])
    }

    tab.click("Mark packed")
    expect tab.texts(css(".due")) == ["KSh 165"]
  })
}

test "what's to be taken out goes by its new name" {
  play(() => {
    (juma, amina) = (open_shop(), joined("Amina"))
    id = place_list(amina, 350, [("Milk", 1000, 3000)])
    tab = juma.open_tab("/counter/{id}")
    tab.click("Milk 3 × 1 L")
    relabel(juma, id_of(juma, "Milk"), "Fresh milk", :milk)
    change_limit(amina, id, 120)
    expect checklist(tab)
      == (["Fresh milk 1 L"], [true], ["Take Fresh milk 2 × 1 L out of the bag."])
  })
}

test "a phone's older ticks are kept, and a row that it has under two names counts as last ticked" {
  play(() => {
    (juma, amina) = (open_shop(), joined("Amina"))
    id = place_list(amina, 800, [("Sugar", 1000, 1000), ("Milk", 2000, 2000)])
    tab = juma.open_tab("/counter/{id}")
    tab.click("Sugar 1 kg")
    key = tab.stored_keys(:local).first_where(it => it.contains("ticks")) else panic("it's ticked")
    (sugar, milk) = (id_of(juma, "Sugar"), id_of(juma, "Milk"))
    saved = `{"stet_version":2,"row":{"order_id":"ID","staple_id":"STAPLE","size":1000,"name":"NAME","size_name":"SIZE","picture":"other"},"count":COUNT}`
    entries = [
      (sugar, "Sukari", "1 kg", "3"),
      (milk, "Maziwa", "1 L", "4"),
      (sugar, "Sugar", "1 kg", "1"),
      (milk, "Milk", "1 L", "3"),
    ].map(((staple, name, size, count)) => {
      saved
        .replace("ID", id)
        .replace("STAPLE", staple)
        .replace("NAME", name)
        .replace("SIZE", size)
        .replace("COUNT", count)
    })

    tab.store(:local, key, "\{\"entries\":[{entries.join(",")}]}")
    tab.reload()
    rows: List<Text> = ["Sugar 1 kg", "Milk 2 × 1 L"]
    expect checklist(tab) == (rows, [true, true], ["Take Milk 1 L out of the bag."])
    tab.click("I've taken out Milk 1 L")
    tab.click("Sugar 1 kg")
    expect checklist(tab) == (rows, [false, true], [])
  })
}
