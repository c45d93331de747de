// What disabling an account does to its orders.
import tasks
import test_tabs { css }
import server/scenarios { Checkpoint, TestClient, checkpoint, wait }
import ../share/filling { Limit }
import ./account { joined, mail_to, signed_in }
import ./counter { mark_packed, packing }
import ./main { play }
import ./orders { list_of, place_weekly, weekly_list }
import ./people { account_id_of, invited }
import ./shelf { open_shop }
import ./takings

with scenarios

const reason = "Your account has been disabled."

fn set_disabled(staff: TestClient, name: Str, is_disabled: Bool) {
  staff.send(Server.people.set_disabled(account_id_of(staff, name), is_disabled))
}

fn open_ids(staff: TestClient) -> List<Text> {
  staff.send(Server.counter.open_orders()).map(it => copy it.id)
}

// The orders that they've been told are canceled for that reason.
fn told_of(name: Str, since: Checkpoint) -> List<Text> {
  wait(5m)
  mail_to(name, since)
    .map(letter => {
      lines = letter.body.lines()
      expect lines[0] == "The shop canceled your order: {reason}"
      Text(lines[2].cut_last('/').1 else panic("it ends with a link"))
    })
    .sorted()
}

test "disabling someone cancels their waiting orders, once, and touches no other" {
  play(() => {
    (juma, otieno, amina) = (open_shop(), joined("Otieno"), joined("Amina"))
    (packed, canceled) = (place_weekly(otieno, 420), place_weekly(otieno, 420))
    mark_packed(juma, packed)
    otieno.send(Server.orders.cancel(canceled))
    waiting = [Limit(200), 260, 420].map(limit => place_weekly(otieno, limit))
    others = [packed, canceled, place_weekly(amina, 420)]
    as_they_were = others.map(id => juma.send(Server.counter.one(id)))
    wait(1m)

    since = checkpoint()
    set_disabled(juma, "Otieno", true)
    set_disabled(juma, "Otieno", each(true, false))
    expect others.map(id => juma.send(Server.counter.one(id))) == as_they_were
    for id in waiting {
      shown = juma.send(Server.counter.one(id))
      expect shown.status is :canceled and shown.cancel_reason == reason
    }

    expect told_of("Otieno", since) == waiting and told_of("Amina", since).is_empty()
  })
}

test "enabling someone who isn't disabled cancels nothing" {
  play(() => {
    (juma, otieno) = (open_shop(), joined("Otieno"))
    id = place_weekly(otieno, 420)
    set_disabled(juma, "Otieno", false)
    expect open_ids(juma) == [id]
  })
}

test "a shopkeeper's own order stays if a colleague tries to disable her, but not if the owner does" {
  play(() => {
    (juma, (wanjiru, _)) = (open_shop(), invited("Wanjiru", :shopkeeper))
    (id, since) = (place_weekly(wanjiru, 420), checkpoint())
    expect set_disabled(juma, "Wanjiru", true) fails e and e.kind is :forbidden
    expect wanjiru.send(Server.orders.one(id)).status is :waiting
    expect told_of("Wanjiru", since).is_empty()
    set_disabled(signed_in("owner"), "Wanjiru", true)
    expect juma.send(Server.counter.one(id)).status is :canceled
    expect told_of("Wanjiru", since) == [id]
  })
}

test "an order that's sent as its customer is disabled is refused or canceled" {
  play(() => {
    (juma, otieno) = (open_shop(), joined("Otieno"))
    (placing, disabling) = (
      Server.orders.place(weekly_list(otieno, 420)),
      Server.people.set_disabled(account_id_of(juma, "Otieno"), true),
    )

    simulate(only: [], () => {
      statuses = tasks.map_index(3, i => {
        if i == 1 { juma.post_call(disabling).status() } else { otieno.post_call(placing).status() }
      })

      expect statuses[1] == 200 and open_ids(juma).is_empty()
      expect juma.send(Server.takings.past_orders()).size == statuses.count(it => it == 200) - 1
    })
  })
}

test "an order that's still arriving is refused if its own customer is disabled" {
  play(() => {
    (juma, otieno, _) = (open_shop(), joined("Otieno"), joined("Amina"))
    (placing, name) = (Server.orders.place(weekly_list(otieno, 420)), each("Otieno", "Amina"))
    statuses = tasks.map_index(2, i => {
      if i == 0 { return otieno.with_slow_body(4s).post_call(placing).status() }
      wait(2s)
      juma.post_call(Server.people.set_disabled(account_id_of(juma, name), true)).status()
    })

    if name == "Amina" {
      expect statuses == [200, 200] and open_ids(juma).size == 1
    } else {
      // A 503 has the page try again, and it then learns that he's signed out.
      expect statuses == [503, 200] and otieno.post_call(placing).status() == 401
      expect open_ids(juma).is_empty() and juma.send(Server.takings.past_orders()).is_empty()
    }
  })
}

test "a bag that's packed as its customer is disabled stays packed, or is canceled unpacked" {
  play(() => {
    (juma, otieno) = (open_shop(), joined("Otieno"))
    id = place_weekly(otieno, 420)
    calls = [packing(juma, id), Server.people.set_disabled(account_id_of(juma, "Otieno"), true)]
    simulate(only: [], () => {
      statuses = tasks.map(calls, call => juma.post_call(call).status())
      expect statuses[1] == 200
      expect juma.send(Server.counter.one(id)).status
        == if statuses[0] == 200 { :packed } else { :canceled }
    })
  })
}

test "the disabling and the canceling are saved together, even if the server or its disk fails" {
  play(() => {
    (juma, otieno) = (open_shop(), joined("Otieno"))
    ids = [place_weekly(otieno, 260), place_weekly(otieno, 420)]
    disabling = Server.people.set_disabled(account_id_of(juma, "Otieno"), true)
    _ = simulate(() => juma.post_call(disabling))
    is_disabled = juma.send(Server.people.list()).any(it => it.is_disabled)
    expect open_ids(juma) == if is_disabled { [] } else { ids[..] }
  })
}

// ## The page

test "a shopkeeper is asked first, Otieno's bag stays, and he sees why once he's back"
    with test_tabs {
  play(() => {
    (juma, otieno, amina) = (open_shop(), joined("Otieno"), joined("Amina"))
    sugar = list_of(otieno, 200, [("Sugar", 1000, 1000)], is_one_pack: true)
    packed = otieno.send(Server.orders.place(sugar))
    mark_packed(juma, packed)
    waiting = [Limit(260), 420].map(limit => place_weekly(otieno, limit))
    _ = place_weekly(amina, 420)
    wait(1m)

    (tab, since) = (juma.open_tab("/people"), checkpoint())
    tab.click("Disable otieno@example.com")
    expect tab.is_visible("Disable Otieno and cancel 2 waiting orders?")
    tab.click("Go back")
    expect otieno.send(Server.orders.mine(none)).orders.map(it => it.status)
      == [:waiting, :waiting, :packed]
    tab.visit("/counter")
    expect tab.texts(css(".stats dd"))[..3] == ["3", "KSh 165", "KSh 0"]

    tab.visit("/people")
    tab.click("Disable otieno@example.com")
    tab.click("Disable")
    tab.visit("/counter")
    expect tab.texts(css(".stats dd"))[..3] == ["1", "KSh 165", "KSh 0"]
    expect tab.texts(css(".to-pack .customer")) == ["Amina"]
    tab.click("Past orders")
    expect tab.texts(css(".row-link")) == ["Otieno", "Otieno"]
    expect tab.texts(css("td .badge")) == ["Canceled", "Canceled"]
    expect told_of("Otieno", since) == waiting

    tab.visit("/counter/{packed}")
    tab.click("Paid and collected")
    tab.click("Yes, it's paid")
    expect tab.texts(css(".stats dd"))[..3] == ["1", "KSh 0", "KSh 165"]

    tab.visit("/people")
    tab.click("Enable otieno@example.com")
    back = signed_in("Otieno")
    for id in waiting {
      expect back.open_tab("/orders/{id}").is_visible("The shop canceled this order: {reason}")
    }

    expect back.send(Server.orders.one(place_weekly(back, 420))).status is :waiting
  })
}

test "the page doesn't ask if they have only a packed order" with test_tabs {
  play(() => {
    (juma, otieno) = (open_shop(), joined("Otieno"))
    id = place_weekly(otieno, 420)
    mark_packed(juma, id)
    tab = juma.open_tab("/people")
    tab.click("Disable otieno@example.com")
    expect tab.is_visible("Enable otieno@example.com") and open_ids(juma) == [id]
  })
}

test "the page asks about an order that has only just come, and a later one doesn't stop it"
    with test_tabs {
  play(() => {
    (juma, otieno) = (open_shop(), joined("Otieno"))
    tab = juma.open_tab("/people")
    _ = place_weekly(otieno, 420)
    tab.click("Disable otieno@example.com")
    expect tab.is_visible("Disable Otieno and cancel 1 waiting order?")
    _ = place_weekly(otieno, 260)
    wait(each(0s, 20s))
    tab.click("Disable")
    expect tab.is_visible("Enable otieno@example.com") and open_ids(juma).is_empty()
  })
}
