// The number of new customers a day.
import tasks
import test_tabs { BrowserTab, css, open_tab }
import server/scenarios { TestClient, anonymous, becomes_true, checkpoint, kill, start, wait }
import ./account {
  ask_by_form, join_by_form, joined, mailed_code, post_join, sign_in_by_form, signed_in,
}
import ./main { play }
import ./orders { place_weekly }
import ./people { accept, account_id_of, invited, link_works, send_invitation }
import ./reset
import ./shelf { open_shop }
import ./shop { change_settings, changing_settings }
import ./state { DailyPlaces }

with scenarios, test_tabs

const day_is_full = "We can't take more new customers today. Ask at the counter for an invitation."
const no_joining = "Ask at the counter for an invitation."

// Returns why they were refused, or "" if they weren't.
fn refusal(name: Str, code: Text? = none) -> Text {
  reply = post_join(name, code)
  if reply.status() == 200 { "" } else { reply.text_at("message") }
}

// Asks to join, and returns the code that they're mailed.
fn code_for(name: Str) -> Text {
  since = checkpoint()
  expect refusal(name) == ""
  mailed_code(name, since)
}

// Returns the owner.
fn shop_with_places(places: DailyPlaces) -> TestClient {
  owner = signed_in("owner")
  change_settings(owner, it => it.daily_places = places)
  owner
}

fn joined_today(owner: TestClient) -> Int { owner.send(Server.shop.overview()).joined_today }

fn shown_count(office: BrowserTab) -> Text {
  Text(office.texts(css("#joined-today"))[0].cut('.').0)
}

fn customers(owner: TestClient) -> List<Text> {
  owner.send(Server.people.list()).filter(it => it.role is :customer).map(it => it.name.text())
}

test "a stranger with many addresses gets 50 accounts in a day, and is mailed no more codes" {
  play(() => {
    for number in 0..50 { _ = joined("a+{number}") }
    since = checkpoint()
    expect refusal("a+50") == day_is_full
    kill()
    start([])
    expect refusal("a+50") == day_is_full
    wait(1m)
    expect since.outgoing_calls("MAIL").is_empty()
    expect signed_in("owner").send(Server.people.list()).size == 51
  })
}

test "the owner takes two new customers a day, and a shopkeeper invites a third" {
  play(() => {
    ((juma, _), office) = (invited("Juma", :shopkeeper), signed_in("owner").open_tab("/account"))
    expect office.value("New customers a day") == "50"
    expect shown_count(office) == "0 have joined today"
    office.type("New customers a day", "2")
    office.click("Save shop details")
    _ = joined("Amina")
    expect becomes_true(15s, () => shown_count(office) == "1 has joined today")
    _ = joined("Baraka")
    expect becomes_true(15s, () => shown_count(office) == "2 have joined today")

    (tab, since) = (open_tab("/", browser: "Chebet's"), checkpoint())
    ask_by_form(tab, "Chebet")
    expect tab.is_visible(day_is_full) and not tab.is_visible("Code")
    kill()
    start([])
    expect refusal("Chebet") == day_is_full
    wait(1m)
    expect since.outgoing_calls("MAIL").is_empty()

    accept(send_invitation(juma, "Chebet", :customer))
    expect signed_in("Chebet").send(Server.account.me()).name.text() == "Chebet"
    office.reload()
    expect office.value("New customers a day") == "2"
    expect shown_count(office) == "2 have joined today"
  })
}

test "a code holds no place" {
  play(() => {
    owner = shop_with_places(1)
    (aminas, barakas) = (code_for("Amina"), code_for("Baraka"))
    expect joined_today(owner) == 0
    expect refusal("Amina", aminas) == ""
    expect refusal("Baraka", barakas) == day_is_full
    expect customers(owner) == ["Amina"]
  })
}

test "when several enter their codes at once, just as many join as there are places" {
  play(() => {
    (places, names) = (each(DailyPlaces(1), 2), ["Amina", "Baraka", "Chebet"])
    owner = shop_with_places(places)
    codes = names.map(name => code_for(name))
    simulate(only: [], () => {
      refusals = tasks.map_index(3, i => refusal(names[i], codes[i]))
      expect refusals.count(it => it == day_is_full) == 3 - places
      expect customers(owner).sorted()
        == [0, 1, 2].filter(i => refusals[i] == "").map(i => Text(names[i]))
      expect customers(owner).size == places and joined_today(owner) == places
    })
  })
}

test "an account and its place are saved together, even if the server crashes or its disk fails" {
  play(() => {
    owner = shop_with_places(1)
    (aminas, barakas) = (code_for("Amina"), code_for("Baraka"))
    _ = simulate(() => post_join("Amina", aminas))
    has_joined = customers(owner) == ["Amina"]
    expect refusal("Baraka", barakas) == if has_joined { day_is_full } else { "" }
    expect customers(owner).size == 1 and joined_today(owner) == 1
  })
}

test "the places come back at midnight in Nairobi, and not when someone is disabled" {
  play(() => {
    owner = shop_with_places(1)
    wait(11h + 58m)  // A scene starts at noon there.
    _ = joined("Amina")
    expect refusal("Baraka") == day_is_full
    wait(3m)
    expect joined_today(owner) == 0
    _ = joined("Baraka")
    owner.send(Server.people.set_disabled(account_id_of(owner, "Baraka"), true))
    expect refusal("Chebet") == day_is_full
    wait(3h)  // It's now past midnight in UTC too.
    expect refusal("Chebet") == day_is_full
    change_settings(owner, it => it.daily_places = 2)
    _ = joined("Chebet")
    expect joined_today(owner) == 2

    change_settings(owner, it => it.daily_places = 1)
    expect refusal("Daudi") == day_is_full
    expect signed_in("Chebet").send(Server.account.me()).name.text() == "Chebet"
  })
}

test "a join that fails for another reason takes no place" {
  play(() => {
    (owner, _) = (shop_with_places(2), joined("Amina"))
    owner.send(Server.people.invite("Baraka", "baraka@example.com", :customer))
    wait(1m)
    expect refusal("Amina", code_for("Amina")).contains("already has an account")
    expect refusal("Baraka", code_for("Baraka")).contains("invit")
    expect refusal("Chebet", "aaaa-bbbb-cccc").starts_with("That code is wrong")
    expect joined_today(owner) == 1
  })
}

test "someone whose invitation is deleted can join by themselves, and then takes a place" {
  play(() => {
    (juma, _) = invited("Juma", :shopkeeper)
    (link, tab) = (send_invitation(juma, "Chebet", :customer), juma.open_tab("/people"))
    tab.click("Delete chebet@example.com")
    expect not tab.screen().contains("Chebet") and not link_works(link)
    join_by_form(open_tab("/", browser: "Chebet's"), "Chebet")
    owner = signed_in("owner")
    expect customers(owner) == ["Chebet"]
    expect shown_count(owner.open_tab("/account")) == "1 has joined today"
  })
}

test "whoever takes the last place isn't turned away because the reply was lost" {
  play(() => {
    (owner, tab, since) = (shop_with_places(1), open_tab("/"), checkpoint())
    ask_by_form(tab, "Amina")
    tab.type("Code", mailed_code("Amina", since))
    tab.set_network(:lost_reply(1))
    tab.click("Join")
    wait(1m)
    expect tab.is_visible("Your account may have been created. If you can't sign in, try again.")
    expect customers(owner) == ["Amina"] and joined_today(owner) == 1
  })
}

test "at 0 nobody is offered an account or given one, and everything else goes on" {
  play(() => {
    (_, _, barakas) = (open_shop(), joined("Amina"), code_for("Baraka"))
    (_, tab, since) = (shop_with_places(0), open_tab("/"), checkpoint())
    expect tab.is_visible(no_joining) and not tab.is_visible("Create an account")
    expect refusal("Chebet") == no_joining and refusal("Baraka", barakas) == no_joining
    wait(1m)
    expect since.outgoing_calls("MAIL").is_empty()

    _ = place_weekly(signed_in("Amina"), 420)
    _ = invited("Chebet")
    anonymous().send(Server.reset.send_link("amina@example.com"))
    anonymous().send(Server.reset.set_password(mailed_code("Amina", since), "another-password"))
    sign_in_by_form(tab, "Amina", "another-password")
    expect tab.address() == "/orders"
  })
}

test "someone who is joining as the number goes to 0 is told, and can go back to signing in" {
  play(() => {
    tab = open_tab("/")
    expect not tab.is_visible(no_joining)
    _ = shop_with_places(0)
    ask_by_form(tab, "Amina")
    expect tab.is_visible(no_joining)
    tab.click("Back")
    expect tab.is_visible("Sign in")
  })
}

test "the form for a session that has ended follows the number too" {
  play(() => {
    (tab, places) = (joined("Amina").open_tab("/orders"), each(DailyPlaces(0), 1))
    owner = shop_with_places(places)
    owner.send(Server.people.set_disabled(account_id_of(owner, "Amina"), true))
    expect becomes_true(1m, () => tab.is_visible("Your session has ended."))
    wait(1s)
    expect tab.is_visible("Create an account") == (places == 1)
    expect tab.is_visible(no_joining) == (places == 0)
  })
}

test "only an owner can see or change the number" {
  play(() => {
    ((juma, _), amina) = (invited("Juma", :shopkeeper), joined("Amina"))
    setting = changing_settings(signed_in("owner"), it => it.daily_places = 51)
    for other in [juma, amina] {
      expect other.send(setting) fails e and e.kind is :forbidden
      expect other.send(Server.shop.overview()) fails e and e.kind is :forbidden
      expect not other.open_tab("/account").is_visible("New customers a day")
    }

    expect signed_in("owner").send(Server.shop.overview()).settings.daily_places == 50
  })
}

test "the number is a whole one from 0 to 1,000, whether it's typed or sent straight to the server" {
  play(() => {
    owner = signed_in("owner")
    office = owner.open_tab("/account")
    for (typed, message) in [
      ("-1", "Enter a whole number from 0 to 1,000."),
      ("2.5", "Enter a whole number."),
      ("1,001", "Enter a whole number from 0 to 1,000."),
      ("", "This is required."),
    ] {
      office.type("New customers a day", typed)
      office.click("Save shop details")
      expect office.texts(css(".field-error")) == [message]
    }

    for number in ["-1", "2.5", "1001"] { expect post_places(owner, number) == 400 }
    expect owner.send(Server.shop.overview()).settings.daily_places == 50
    expect post_places(owner, "1000") == 200
    expect owner.send(Server.shop.overview()).settings.daily_places == 1000
  })
}

// The page's types can't hold a number that's out of range, so this writes the call by hand.
fn post_places(owner: TestClient, number: Str) -> Int {
  start = `{"name": "Last Shilling", "pickup": "", "daily_places": `
  body = `{"change": {"was": ` + start + `50}, "now": ` + start + number + `}}}`
  owner.post("/_calls/shop/set_details", body).status()
}
