// The number of new customers a day.
import server/scenarios { TestClient, anonymous, checkpoint, kill, start, wait }
import ./account { joined, signed_in }
import ./main { play }
import ./people

with scenarios

const day_is_full = "We can't take more new customers today. Ask at the counter for an invitation."

// Returns why they were refused, or "" if they weren't.
fn refusal(name: Str, code: Text? = none) -> Text {
  email = "{name.lower_ascii()}@example.com"
  anonymous().send(Server.account.join(name, email, "a-password", code)) catch e {
    return copy e.message
  }

  ""
}

test "a stranger with many addresses gets 50 accounts in a day, and is mailed no more codes" {
  play(() => {
    for number in 0..50 { _ = joined("a+{number}") }
    since = checkpoint()
    expect refusal("a+50") == day_is_full
    kill()
    start([])
    expect refusal("a+50") == day_is_full
    wait(1m)
    expect since.outgoing_calls("MAIL").is_empty()
    expect signed_in("admin").send(Server.people.list()).size == 51
  })
}
