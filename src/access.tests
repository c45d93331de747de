import server/access_test { Customer }
import server/scenarios { anonymous }
import server/two_worlds
import ../share/basket { ShoppingList }
import ../share/staples { Unit }
import ./account { joined, signed_in }
import ./counter { mark_packed }
import ./main { play }
import ./orders { place_list, place_weekly, set_limit, weekly_list }
import ./people { invited }
import ./shelf { Naming, open_shop }
import ./shop { change_settings }

// This fails if a user can see or change what's another's, or use what's only for staff. It finds
// each export by itself. What's meant to be shared is listed here.
test "each route keeps users apart" with scenarios {
  set_time_limit(5m)
  access_test.run(play_with_stock, set_up_users, [
    :shared("/_calls/account/join"),
    :shared("/_calls/reset/*"),
    :shared("/_calls/shelf/list"),
    :shared("/_calls/shop/details"),
  ])
}

// The test above lets a `:shared` route send anything. This one plays a scene twice, changing only
// a secret, and fails if any route then sends an outsider something different.
test "only staff can tell what a member's email address is" with scenarios {
  set_time_limit(5m)
  two_worlds.run(play_with_stock, worlds => {
    (owner, (bo, _)) = (signed_in("owner"), invited("bo"))
    _ = worlds.secretly_either(
      owner: owner,
      outsiders: [bo, anonymous()],
      () => owner.post_call(Server.people.invite("Ann", "ann@example.com", :customer)),
      () => owner.post_call(Server.people.invite("Ann", "amy@example.com", :customer)),
    )

    set_limit(bo, place_weekly(bo, 420), 500)
  })
}

test "another customer can't tell what someone's limit is" with scenarios {
  set_time_limit(5m)
  two_worlds.run(play, worlds => {
    (_, amina, baraka) = (open_shop(), joined("Amina"), joined("Baraka"))
    (low, high) = (weekly_list(amina, 300), weekly_list(amina, 700))
    _ = worlds.secretly_either(
      owner: amina,
      outsiders: [baraka, anonymous()],
      () => amina.post_call(Server.orders.place(low)),
      () => amina.post_call(Server.orders.place(high)),
    )

    set_limit(baraka, place_weekly(baraka, 420), 500)
  })
}

test "another customer can't tell that someone has an order, or that it's been packed"
    with scenarios {
  set_time_limit(5m)
  two_worlds.run(play, worlds => {
    (juma, amina, baraka) = (open_shop(), joined("Amina"), joined("Baraka"))
    list = weekly_list(amina, 300)
    _ = worlds.secretly(owner: amina, outsiders: [baraka, anonymous()], () => {
      placed = amina.post_call(Server.orders.place(list))
      mark_packed(juma, amina.send(Server.orders.mine(none)).orders[0].id)
      placed
    })

    set_limit(baraka, place_weekly(baraka, 420), 500)
  })
}

fn play_with_stock(scene: fn()) {
  play(() => {
    signed_in("owner").send(Server.shelf.add_common_staples())
    scene()
  })
}

// List what a lower role may use after `except`, so that a route that's added later is refused too.
const only_for_owners = """
  /_calls/shop/* /_calls/people/* except /_calls/people/list /_calls/people/invite /_calls/people/withdraw
  /_calls/people/set_disabled /_calls/people/waiting_orders /_calls/shop/details
  """

// This is called for each of two users, on one server. If the test can't make an export work, it
// prints a line to add here, and a release waits for that.
fn set_up_users(name: Str) -> Customer {
  (user, signed_out, owner) = (joined(name), joined("old-{name}"), signed_in("owner"))
  expect signed_out.post("/_calls/sign_out", "").status() == 204
  ((clerk, _), (leaver, leaver_id)) =
    (invited("clerk-{name}", :shopkeeper), invited("left-{name}", :shopkeeper))
  _ = user.send(Server.orders.place(ShoppingList { ..weekly_list(user, 420), note: "For {name}" }))
  _ = place_list(user, 420, [("Milk", 1000, 3000)])
  for unit in Unit.all {
    naming = Naming { name: "{name} {unit.symbol}", picture: :other }
    id = clerk.send(Server.shelf.add_staple(naming, unit.measure))
    clerk.send(Server.shelf.add_pack(id, 2, unit, 50))
  }

  change_settings(owner, it => it.till = "552310")
  Customer {
    people: [user],
    staff: [copy owner, copy clerk],  // They may see every user's data.
    staff_only: [
      "/_calls/counter/*",
      "/_calls/people/*",
      "/_calls/shop/* except /_calls/shop/details",
      "/_calls/takings/*",
      "/_calls/shelf/* except /_calls/shelf/list",
    ],
    refused: [(signed_out, "/_calls/account/me"), (clerk, only_for_owners)],
    leavers: [(leaver, owner.new_call(Server.people.set_disabled(leaver_id, true)))],
  }
}
