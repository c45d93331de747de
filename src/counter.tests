import calls { Edit, ExportCall }
import tasks
import server/scenarios { TestClient, kill, start }
import ../share/basket { ShoppingList }
import ./account { joined }
import ./main { play }
import ./orders { contents, place_weekly, set_limit, setting_limit, weekly_list }
import ./people { invited }
import ./shelf { Naming, open_shop, reprice, sell_out, staple_id_of }
import ./takings

with scenarios

// The call that "Mark packed" would make, for the basket as it is now.
pub fn packing(shopkeeper: TestClient, id: Str) -> ExportCall<()> {
  shown = shopkeeper.send(Server.counter.one(id))
  Server.counter.pack(Seen.of(Packing(id, shown.list.note, shown.basket)))
}

pub fn mark_packed(shopkeeper: TestClient, id: Str) { shopkeeper.send(packing(shopkeeper, id)) }

fn canceling(id: Str, status: Status) -> ExportCall<()> {
  Server.counter.cancel(id, Seen.of(status), "Nobody came.")
}

test "once it's packed, nothing that anyone does changes a basket" {
  play(() => {
    (juma, amina) = (open_shop(), joined("Amina"))
    id = place_weekly(amina, 420)
    mark_packed(juma, id)
    sell_out(juma, "Maize flour", 2000)
    reprice(juma, "Sugar", 500, 85, 300)
    juma.send(Server.shelf.remove_pack(staple_id_of(juma, "Cooking oil"), 500))
    too_late = "The shop has already packed this order, so it can't be changed."
    expect set_limit(amina, id, 260) fails e and e.message == too_late
    expect amina.send(Server.orders.cancel(id)) fails e and e.message == too_late
    expect mark_packed(juma, id) fails e and e.message == "This order has already been packed."
    kill()
    start([])
    expect contents(amina, id) == "2 kg, 500 ml, 500 g = 415"
    juma.send(Server.counter.hand_over(id))
    expect contents(amina, id) == "2 kg, 500 ml, 500 g = 415"
  })
}

test "a basket isn't packed if it has changed since the shopkeeper saw it" {
  play(() => {
    (juma, amina) = (open_shop(), joined("Amina"))
    (id, list) = (place_weekly(amina, 420), weekly_list(amina, 420))
    as_seen = packing(juma, id)
    match each(0..4) {
      0 => set_limit(amina, id, 300)
      1 => sell_out(juma, "Maize flour", 2000)
      2 => reprice(juma, "Sugar", 500, 85, 86)
      else => _ = amina.send(Server.orders.change(id, Edit.of(list, ShoppingList {
        ..list,
        note: "Brown sugar",
      })))
    }

    expect juma.send(as_seen) fails e and e.message.starts_with("This basket has just changed.")
    mark_packed(juma, id)
  })
}

test "a bag of sugar isn't packed under a name that the shopkeeper never saw" {
  play(() => {
    (juma, amina) = (open_shop(), joined("Amina"))
    id = place_weekly(amina, 420)
    as_seen = packing(juma, id)
    (white, brown) =
      (Naming { name: "Sugar", picture: :sugar }, Naming { name: "Brown sugar", picture: :sugar })
    _ = juma.send(Server.shelf.rename(staple_id_of(juma, "Sugar"), Edit.of(white, brown)))
    expect juma.send(as_seen) fails e and e.message.starts_with("This basket has just changed.")

    mark_packed(juma, id)
    _ = juma.send(Server.shelf.rename(staple_id_of(juma, "Brown sugar"), Edit.of(brown, white)))
    expect amina.send(Server.orders.one(id)).basket.lines[2].label.name == "Brown sugar"
  })
}

test "an order is handed over once, and only after it's packed" {
  play(() => {
    (juma, amina) = (open_shop(), joined("Amina"))
    id = place_weekly(amina, 420)
    expect juma.send(Server.counter.hand_over(id)) fails e
      and e.message == "This order hasn't been packed yet."
    mark_packed(juma, id)
    juma.send(Server.counter.hand_over(id))
    for again in [Server.counter.hand_over(id), canceling(id, :collected)] {
      expect juma.send(again) fails e and e.message == "This order has already been collected."
    }
  })
}

test "an empty or canceled basket isn't packed" {
  play(() => {
    (juma, amina) = (open_shop(), joined("Amina"))
    id = place_weekly(amina, 420)
    as_seen = packing(juma, id)
    set_limit(amina, id, 10)
    expect mark_packed(juma, id) fails e and e.message == "There's nothing in this basket to pack."
    amina.send(Server.orders.cancel(id))
    expect juma.send(as_seen) fails e and e.message == "This order has been canceled."
  })
}

test "a shopkeeper can cancel a packed order, once they've seen that it's packed" {
  play(() => {
    (juma, amina) = (open_shop(), joined("Amina"))
    id = place_weekly(amina, 420)
    mark_packed(juma, id)
    expect juma.send(canceling(id, :waiting)) fails e
      and e.message == "This order has just been packed."
    juma.send(canceling(id, :packed))
    expect amina.send(Server.orders.one(id)).cancel_reason == "Nobody came."
    expect juma.send(Server.counter.open_orders()).is_empty()
  })
}

test "a customer can't work the counter, even for their own order" {
  play(() => {
    (juma, amina) = (open_shop(), joined("Amina"))
    id = place_weekly(amina, 420)
    expect amina.send(Server.counter.open_orders()) fails e and e.kind is :forbidden
    for call in [packing(juma, id), Server.counter.hand_over(id), canceling(id, :waiting)] {
      expect amina.send(call) fails e and e.kind is :forbidden
    }
  })
}

test "when two shopkeepers pack as the customer lowers their limit, just one of them succeeds" {
  play(() => {
    (juma, (wairimu, _), amina) = (open_shop(), invited("Wairimu", :shopkeeper), joined("Amina"))
    id = place_weekly(amina, 420)
    (pack_it, lower) = (packing(juma, id), setting_limit(amina, id, 260))
    simulate(only: [], () => {
      statuses = tasks.map_index(3, i => match i {
        0 => amina.post_call(lower).status()
        1 => juma.post_call(pack_it).status()
        else => wairimu.post_call(pack_it).status()
      })

      expect statuses.count(status => status == 200) == 1
      is_lowered = statuses[0] == 200
      expect amina.send(Server.orders.one(id)).status == if is_lowered { :waiting } else { :packed }
      expect contents(amina, id).ends_with(if is_lowered { "= 260" } else { "= 415" })
    })
  })
}

test "when a pack sells out as its bag is marked packed, the bag is as it was seen, or is refigured" {
  play(() => {
    (juma, amina) = (open_shop(), joined("Amina"))
    id = place_weekly(amina, 420)
    calls = [
      packing(juma, id),
      Server.shelf.set_sold_out(staple_id_of(juma, "Maize flour"), 2000, true),
    ]
    simulate(only: [], () => {
      statuses = tasks.map(calls, call => juma.post_call(call).status())
      expect statuses[1] == 200
      shown = (amina.send(Server.orders.one(id)).status, contents(amina, id))
      if statuses[0] == 200 {
        expect shown == (:packed, "2 kg, 500 ml, 500 g = 415")
      } else {
        expect shown == (:waiting, "1 kg, 500 ml, 1 kg = 420")
      }
    })
  })
}

test "when a bag is handed over as it's canceled, it's counted in the takings or canceled, and not both" {
  play(() => {
    (juma, amina) = (open_shop(), joined("Amina"))
    id = place_weekly(amina, 420)
    mark_packed(juma, id)
    calls = [Server.counter.hand_over(id), canceling(id, :packed)]
    simulate(only: [], () => {
      statuses = tasks.map(calls, call => juma.post_call(call).status())
      expect statuses.count(status => status == 200) == 1
      shown =
        (amina.send(Server.orders.one(id)).status, juma.send(Server.takings.today()).shillings)
      if statuses[0] == 200 {
        expect shown == (:collected, 415)
      } else {
        expect shown == (:canceled, 0)
      }
    })
  })
}

test "an order is packed once, even if the server crashes or its disk fails" {
  play(() => {
    (juma, amina) = (open_shop(), joined("Amina"))
    id = place_weekly(amina, 420)
    (same_call, pack_it) = (juma.with_header("idempotency-key", "k1"), packing(juma, id))
    _ = simulate(() => same_call.post_call(pack_it))
    same_call.send(pack_it)
    sell_out(juma, "Maize flour", 2000)
    expect contents(amina, id) == "2 kg, 500 ml, 500 g = 415"
  })
}
