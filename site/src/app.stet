// The page. Each screen is a view with an address. To add one, write it in a file of its own and
// import that file here.
import calls { CallError }
import router
import site
import ../../src/account
import ../../src/orders
import ./layout { Layout, Shell }
import ./account_screen
import ./counter_screen
import ./list_screens
import ./order_screens
import ./packing_screen
import ./past_orders_screen
import ./people_screen
import ./reset_screens
import ./shelf_screen
import ./staple_screen
import ./welcome { Welcome }

// The page's settings, which an ordinary app leaves as they are.
const config = site.Config {}

// Takes each person to the screen that they most likely came for.
view Home() at "/" in Shell {
  live me = await Server.account.me()
  live latest = await Server.orders.mine(none)

  task move_on {
    if @me.is_shopkeeper {
      router.replace("/counter")
    } else if @latest.orders.any(it => it.status is :waiting | :packed) {
      router.replace("/orders")
    } else {
      router.replace("/list")
    }
  }
}

// This takes a screen's place if there's no such address, or if a query that the screen awaits is
// refused.
view ErrorPage(error: CallError) at else in Layout {
  // If a session has just ended, the layout is already offering a sign-in.
  if error.kind is :signed_out and not Server.session_ended {
    <main class="flow"><Welcome/></main>
  } else {
    <main class="flow narrow">
      <h1>{error.message}</h1>
      <a href="/">"Back to the shop"</a>
    </main>
  }
}
