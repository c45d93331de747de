import calls { Seen }
import server/scenarios { Checkpoint, checkpoint, kill, last_as_reply, set_peer, start, wait }
import ../share/wording { plain_spaces }
import ./account { joined, mail_to }
import ./counter { mark_packed }
import ./main { play }
import ./order { Status }
import ./orders { place_weekly }
import ./shelf { open_shop }

with scenarios

pub fn only_mail_to_amina(since: Checkpoint) -> List<Text> {
  wait(1m)
  sent = mail_to("Amina", since)
  expect sent.size == 1
  last_as_reply(sent).body.lines().map(line => plain_spaces(line))
}

test "a customer is mailed what was packed, and what it costs" {
  play(() => {
    (juma, amina) = (open_shop(), joined("Amina"))
    since = checkpoint()
    id = place_weekly(amina, 200)
    mark_packed(juma, id)
    expect only_mail_to_amina(since) == [
      "Maize flour, 1 kg: KSh 85",
      "Cooking oil, 250 ml: KSh 90",
      "Sugar: left out",
      "",
      "The total is KSh 175, to pay by phone at the counter.",
      "",
      "https://app.example/orders/{id}",
    ]
  })
}

test "a customer is mailed if the shop cancels their order, but not if they do" {
  play(() => {
    (juma, amina) = (open_shop(), joined("Amina"))
    since = checkpoint()
    amina.send(Server.orders.cancel(place_weekly(amina, 200)))
    juma.send(Server.counter.cancel(place_weekly(amina, 200), Seen.of(:waiting), "We're closed."))
    expect only_mail_to_amina(since)[0] == "The shop canceled your order: We're closed."
  })
}

test "a customer isn't called to pick up an order after they've been told that it's canceled" {
  play(() => {
    (juma, amina) = (open_shop(), joined("Amina"))
    (id, since) = (place_weekly(amina, 200), checkpoint())
    set_peer("smtp", :down)
    mark_packed(juma, id)
    wait(20m)
    set_peer("smtp", :ok)
    juma.send(Server.counter.cancel(id, Seen.of(:packed), "We're closed."))
    wait(20m)
    expect only_mail_to_amina(since)[0] == "The shop canceled your order: We're closed."
  })
}

// What the letters since then have said of this order.
fn news_of(id: Str, since: Checkpoint) -> List<Status> {
  letters = mail_to("Amina", since).filter(letter => letter.contains(id))
  letters.map(letter => if letter.contains("ready for pickup") { :packed } else { :canceled })
}

test "a letter that an outage held up is sent if it's still true, and only then" {
  set_time_limit(5m)
  play(() => {
    (juma, amina) = (open_shop(), joined("Amina"))
    (id, other_id, since) = (place_weekly(amina, 200), place_weekly(amina, 420), checkpoint())
    set_peer("smtp", :down)
    for it in [copy id, copy other_id] { mark_packed(juma, it) }
    wait(each(1s, 20m))

    status = each(Status.packed, :collected, :canceled)
    if status is :collected { juma.send(Server.counter.hand_over(id)) }
    if status is :canceled {
      juma.send(Server.counter.cancel(id, Seen.of(:packed), "Closed."))
    }

    if each(false, true) {
      kill()
      start([])
    }

    set_peer("smtp", :ok)
    wait(20m)
    expected: List<Status> = if status is :collected { [] } else { [status] }
    expect news_of(id, since) == expected and news_of(other_id, since) == [:packed]
  })
}
