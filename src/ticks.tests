// A packer's ticks: how long they last, and what becomes of them when the shelf or the list
// changes.
import calls { Edit }
import test_tabs { BrowserTab, css }
import server/scenarios { wait }
import ../share/basket { Line, ShoppingList }
import ../share/filling { Limit }
import ../share/staples { Picture }
import ../share/wording { counted, plain_spaces, size_text }
import ./account { joined, sign_in_by_form }
import ./list_page { receipt }
import ./main { play }
import ./orders { list_of, place_list, place_weekly, set_limit }
import ./people { invited }
import ./shelf { open_shop, relabel, staple_id_of }

with scenarios, test_tabs

fn ticks(tab: BrowserTab) -> List<Bool> {
  tab.texts(css(".checklist strong")).map(title => tab.is_checked(title))
}

// Returns each row's title and tick, and what's to be taken out.
fn checklist(tab: BrowserTab) -> (List<Text>, List<Bool>, List<Text>) {
  (tab.texts(css(".checklist strong")), ticks(tab), tab.texts(css(".take-out span")))
}

test "a tick counts the packs in the bag, as the basket needs fewer and then more" {
  play(() => {
    (juma, amina) = (open_shop(), joined("Amina"))
    id = place_list(amina, 350, [("Milk", 1000, 3000)])
    tab = juma.open_tab("/counter/{id}")
    expect receipt(tab) == "Milk, 3 × 1 L, KSh 345 = KSh 345"
    tab.click("Milk 3 × 1 L")
    set_limit(amina, id, 120)
    wait(5s)
    expect checklist(tab) == (["Milk 1 L"], [true], ["Take Milk 2 × 1 L out of the bag."])
    tab.click("I've taken out Milk 2 × 1 L")
    expect checklist(tab) == (["Milk 1 L"], [true], [])
    set_limit(amina, id, 230)
    wait(5s)
    expect checklist(tab) == (["Milk 2 × 1 L"], [false], [])

    // One is still in the bag, though its row isn't ticked.
    tab.reload()
    tab.click("Milk 1 L is sold out")
    expect tab.is_visible("Milk 1\u{a0}L is sold out, for every order.")
    expect checklist(tab)
      == (["Milk 3 × 500 ml", "Milk 200 ml"], [false, false], ["Take Milk 1 L out of the bag."])
  })
}

test "each of an item's two sizes has its own tick, and is sold out by itself" {
  play(() => {
    (juma, amina) = (open_shop(), joined("Amina"))
    id = place_list(amina, 300, [("Maize flour", 3000, 4000)])
    tab = juma.open_tab("/counter")
    expect tab.texts(css(".items")) == ["Maize flour 2 kg + 3 × 500 g"]
    tab.visit("/counter/{id}")
    tab.click("Maize flour 3 × 500 g")
    expect checklist(tab) == (["Maize flour 2 kg", "Maize flour 3 × 500 g"], [false, true], [])
    tab.click("Maize flour 2 kg")
    tab.click("Maize flour 500 g is sold out")
    expect checklist(tab)
      == (
        ["Maize flour 2 kg", "Maize flour 1 kg"],
        [true, false],
        ["Take Maize flour 3 × 500 g out of the bag."],
      )
  })
}

test "a shopkeeper who sells a pack out from the shelf is told what to take out of the bag" {
  play(() => {
    (juma, amina) = (open_shop(), joined("Amina"))
    tab = juma.open_tab("/counter/{place_weekly(amina, 420)}")
    tab.click("Sugar 500 g")
    tab.click("Shelf")
    tab.click("Cooking oil 500 ml in stock")
    tab.back()
    expect tab.texts(css(".take-out span")) == ["Take Sugar 500 g out of the bag."]
  })
}

test "each bag keeps its own ticks, however the shopkeeper leaves it and comes back" {
  play(() => {
    (juma, amina) = (open_shop(), joined("Amina"))
    (id, other_id) = (place_weekly(amina, 420), place_weekly(amina, 420))
    var tab = juma.open_tab("/counter/{id}")
    for title in ["Maize flour 2 kg", "Cooking oil 500 ml", "Sugar 500 g", "Maize flour 2 kg"] {
      tab.click(title)
    }

    match each(0..3) {
      0 => tab.reload()
      1 => {
        tab.close()
        tab = juma.open_tab("/counter/{id}")
      }
      else => {
        tab.visit("/counter/{other_id}")
        expect ticks(tab) == [false, false, false]
        tab.click("Maize flour 2 kg")
        tab.back()
      }
    }

    expect ticks(tab) == [false, true, true]
  })
}

test "a tick stays on the packer's own phone, until they sign out" {
  play(() => {
    (juma, (wairimu, _), amina) = (open_shop(), invited("Wairimu", :shopkeeper), joined("Amina"))
    id = place_list(amina, 200, [("Sugar", 1000, 1000)])
    tab = juma.open_tab("/counter/{id}")
    tab.click("Sugar 1 kg")
    expect ticks(wairimu.open_tab("/counter/{id}", browser: "Wairimu's")) == [false]
    tab.reload()
    expect ticks(tab) == [true]
    tab.click("Sign out")
    sign_in_by_form(tab, "Juma", "a-password")
    tab.visit("/counter/{id}")
    expect ticks(tab) == [false]
  })
}

test "a new picture or name leaves a row ticked, with nothing to take out" {
  play(() => {
    (juma, amina) = (open_shop(), joined("Amina"))
    sugar = staple_id_of(juma, "Sugar")
    tab = juma.open_tab("/counter/{place_list(amina, 800, [("Sugar", 500, 1000)])}")
    tab.click("Sugar 1 kg")
    for name in ["Sugar", "White sugar"] {
      relabel(juma, sugar, name, :other)
      wait(5s)
      expect checklist(tab) == (["{name} 1 kg"], [true], [])
      tab.reload()
      expect checklist(tab) == (["{name} 1 kg"], [true], [])
    }

    tab.click("Mark packed")
    expect tab.texts(css(".due")) == ["KSh 165"]
  })
}

test "what's to be taken out goes by its new name" {
  play(() => {
    (juma, amina) = (open_shop(), joined("Amina"))
    id = place_list(amina, 350, [("Milk", 1000, 3000)])
    tab = juma.open_tab("/counter/{id}")
    tab.click("Milk 3 × 1 L")
    relabel(juma, staple_id_of(juma, "Milk"), "Fresh milk", :milk)
    set_limit(amina, id, 120)
    wait(5s)
    expect checklist(tab)
      == (["Fresh milk 1 L"], [true], ["Take Fresh milk 2 × 1 L out of the bag."])
  })
}

// ## Ticks that earlier releases saved

// Puts these in place of the phone's ticks. It needs to have one already, to show where they go.
fn store_ticks(tab: BrowserTab, entries: [Text]) {
  key = tab.stored_keys(:local).first_where(it => it.contains("ticks")) else panic("it's ticked")
  tab.store(:local, key, "\{\"entries\":[{entries.join(",")}]}")
  tab.reload()
}

test "a tick from before there were counts is for one pack" {
  play(() => {
    (juma, amina) = (open_shop(), joined("Amina"))
    id = place_weekly(amina, 420)
    tab = juma.open_tab("/counter/{id}")
    tab.click("Sugar 500 g")
    entries = [
      `{"order_id":"ID","staple_id":"FLOUR","size":2000,"title":"Maize flour 2 kg","picture":"flour"}`,
      `{"order_id":"ID","staple_id":"eggs","size":6,"title":"Eggs 6 pieces","picture":"eggs"}`,
    ].map(it => it.replace("ID", id).replace("FLOUR", staple_id_of(juma, "Maize flour")))
    store_ticks(tab, entries)
    expect ticks(tab) == [true, false, false]
    expect tab.texts(css(".take-out span")) == ["Take Eggs 6 pieces out of the bag."]
  })
}

test "a phone's older ticks are kept, and a row that it has under two names counts as last ticked" {
  play(() => {
    (juma, amina) = (open_shop(), joined("Amina"))
    id = place_list(amina, 800, [("Sugar", 1000, 1000), ("Milk", 2000, 2000)])
    tab = juma.open_tab("/counter/{id}")
    tab.click("Sugar 1 kg")
    (sugar, milk) = (staple_id_of(juma, "Sugar"), staple_id_of(juma, "Milk"))
    saved = `{"stet_version":2,"row":{"order_id":"ID","staple_id":"STAPLE","size":1000,"name":"NAME","size_name":"SIZE","picture":"other"},"count":COUNT}`
    entries = [
      (sugar, "Sukari", "1 kg", "3"),
      (milk, "Maziwa", "1 L", "4"),
      (sugar, "Sugar", "1 kg", "1"),
      (milk, "Milk", "1 L", "3"),
    ].map(((staple, name, size, count)) => {
      saved
        .replace("ID", id)
        .replace("STAPLE", staple)
        .replace("NAME", name)
        .replace("SIZE", size)
        .replace("COUNT", count)
    })

    store_ticks(tab, entries)
    rows: List<Text> = ["Sugar 1 kg", "Milk 2 × 1 L"]
    expect checklist(tab) == (rows, [true, true], ["Take Milk 1 L out of the bag."])
    tab.click("I've taken out Milk 1 L")
    tab.click("Sugar 1 kg")
    expect checklist(tab) == (rows, [false, true], [])
  })
}

// ## A plain model of what the packer has put in

// So many packs of one size. `name` is what the staple was called when they were last counted.
data Held { staple_id: Text, size: Int, count: Int, name: Text, size_name: Text }

fn Held.title(self, name: Str, count: Int) -> Text {
  plain_spaces("{name} {counted(count, @size_name)}")
}

fn Held.count_in(self, packs: [Held]) -> Int {
  packs.filter(it => it.staple_id == @staple_id and it.size == @size).sum(it => it.count)
}

fn put(edit put_in: List<Held>, packs: Held, count: Int) {
  put_in.retain(it => it.staple_id != packs.staple_id or it.size != packs.size)
  put_in.push(Held { ..packs, count })
}

fn needed_for(lines: [Line]) -> List<Held> {
  lines.flat_map(line => {
    :bought(it) = line.outcome else return List<Held>()
    it.packs.batches().map(batch => Held {
      staple_id: line.want.staple_id,
      size: batch.size,
      count: batch.count,
      name: line.label.name,
      size_name: size_text(batch.size, line.measure),
    })
  })
}

// Each number picks a row, a staple or a limit, and wraps around.
type Step =
  | press_row(u8)
  | take_out_everything
  | rename(staple: u8, suffix: u8)
  | set_picture(staple: u8, picture: Picture)
  | change_list(limit: u8, has_milk: Bool)
  | set_sold_out(staple: u8, is_sold_out: Bool)
  | reload

type Steps = List<Step> where 15 <= it.size <= 30

// At 85 the milk is skipped, and at 300 it's in two sizes.
const limits: List<Limit> = [85, 200, 300, 400, 800]

test "the packer is told to take out just what's in the bag and isn't needed" (steps: Steps) {
  set_time_limit(120s)
  play(() => {
    (juma, amina, names) = (open_shop(), joined("Amina"), ["Sugar", "Milk"])
    ids = names.map(name => staple_id_of(juma, name))
    list = list_of(amina, 800, [("Sugar", 500, 1500), ("Milk", 1000, 3000)])
    id = amina.send(Server.orders.place(list))
    tab = juma.open_tab("/counter/{id}")
    var put_in = List<Held>()
    for step in [Step.press_row(0), :press_row(2)] + steps {
      was = amina.send(Server.orders.one(id))
      rows = needed_for(was.basket.lines)
      match step {
        :press_row(at) => if not rows.is_empty() {
          row = rows[at % rows.size]
          tab.click(row.title(row.name, row.count))
          count = if row.count_in(put_in) >= row.count { 0 } else { row.count }
          put(edit put_in, row, count)
        }
        :take_out_everything => for held in copy put_in {
          if held.count <= held.count_in(rows) { continue }
          name = name_on(was.basket.lines, held)
          tab.click("I've taken out {held.title(name, held.count - held.count_in(rows))}")
          put(edit put_in, Held { ..held, name }, held.count_in(rows))
        }
        :rename(at, suffix) => relabel(juma, ids[at % 2], "{names[at % 2]} no. {suffix}", :other)
        :set_picture(at, picture) => relabel(juma, ids[at % 2], names[at % 2], picture)
        :change_list(limit, has_milk) => {
          wants = list.wants[..if has_milk { 2 } else { 1 }]
          now = ShoppingList { limit: limits[limit % limits.size], wants }
          _ = amina.send(Server.orders.change(id, Edit.of(was.list, now)))
        }
        :set_sold_out(at, is_sold_out) =>
          juma.send(Server.shelf.set_sold_out(ids[at % 2], 1000, is_sold_out))
        :reload => tab.reload()
      }

      wait(5s)
      lines = amina.send(Server.orders.one(id)).basket.lines
      needed = needed_for(lines)
      warnings = put_in.filter(it => it.count > it.count_in(needed)).map(it => {
        Text("Take {it.title(name_on(lines, it), it.count - it.count_in(needed))} out of the bag.")
      })

      expect checklist(tab)
        == (
          needed.map(it => it.title(it.name, it.count)),
          needed.map(it => it.count_in(put_in) >= it.count),
          warnings,
        )
    }
  })
}

fn name_on(lines: [Line], held: Held) -> Text {
  lines.first_where(it => it.want.staple_id == held.staple_id)?.label.name else held.name
}
