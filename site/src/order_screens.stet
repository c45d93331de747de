// A customer's orders, and the screen where they follow one.
import icons { Icon }
import locale
import widgets/dialog
import ../../share/basket
import ../../share/wording { shillings }
import ../../src/orders
import ../../src/shop { Details }
import ../../src/shown_order { ShownOrder }
import ./layout { BackLink, Shell }
import ./order_parts { Changes, OrderLink, StatusBadge, amounts_asked, is_refigured }
import ./pictures { StaplePicture }
import ./receipt { Receipt, verdict }
import ./shop_details { PickupDetails }

view MyOrdersScreen(before: Text? = none) at "/orders" in Shell {
  live page = await Server.orders.mine(before)

  <title>"My orders"</title>
  <header>
    <h1>"My orders"</h1>
    <a class="button primary" href="/list"><Icon name={icons.plus}/>"Start a list"</a>
  </header>
  if @page.orders.is_empty() {
    <p class="empty">"The lists that you send to the shop will be here."</p>
  }
  <div class="order-links">
    for order in @page.orders {
      <OrderLink order={order} href="/orders/{order.id}">
        <StatusBadge status={order.status}/>
        if is_refigured(order) { <span class="badge">"Refigured"</span> }
      </OrderLink>
    }
  </div>
  <nav class="row">
    if before is not none { <a href="/orders">"Newest orders"</a> }
    if @page.next is some(next) {
      <a href="/orders?before={next}" class="end">"Older orders"</a>
    }
  </nav>
}

view OrderScreen(id: Text) at "/orders/{id}" in Shell {
  live order = await Server.orders.one(id)
  live details = await Server.shop.details()

  <title>"Order {@order.code}"</title>
  <BackLink href="/orders">"My orders"</BackLink>
  <hgroup><h1>"Order {@order.code}"</h1><p>"Sent {locale.date_time(@order.placed_at)}"</p></hgroup>
  <div class="with-basket">
    <div class="stack">
      <section class="card stack next-step {@order.status.name}">
        <NextStep order={@order} details={@details}/>
      </section>
      <Changes order={@order}/>
      <section class="card stack asked">
        <h2>"What you asked for"</h2>
        <ol class="list">
          for line in @order.basket.lines key line.want.staple_id {
            <li>
              <StaplePicture picture={line.label.picture}/>
              <div>{line.label.name}<small>{amounts_asked(line)}</small></div>
              <span class="muted">{verdict(line)}</span>
            </li>
          }
        </ol>
        if not @order.list.note.is_blank() { <p class="note">"Your note: {@order.list.note}"</p> }
      </section>
    </div>
    <aside class="card stack">
      <h2>
        if @order.status is :waiting { "Your basket, as of now" } else { "Your basket" }
      </h2>
      <Receipt contents={@order.basket} limit={@order.list.limit}/>
    </aside>
  </div>
}

view NextStep(order: ShownOrder, details: Details) {
  live total = shillings(basket.total(order.basket))

  match order.status {
    :waiting => {
      <h2><Icon name={icons.hourglass}/>"Waiting to be packed"</h2>
      <p>
        "If a pack sells out or a price changes first, your basket is refigured. It won't go over {shillings(order.list.limit)}. We'll email you when it's ready."
      </p>
      <div class="row">
        <a class="button primary" href="/orders/{order.id}/change">"Change list or limit"</a>
        <button
          on.click={
            if await dialog.confirm(
              "Cancel this order?",
              accept: "Cancel it",
              decline: "Keep it",
              is_destructive: true,
            ) {
              await Server.orders.cancel(order.id)
            }
          }
        >
          "Cancel order"
        </button>
      </div>
    }
    :packed => {
      <h2><Icon name={icons.package_check}/>"Ready for pickup"</h2>
      <p>
        "Ask for order {order.code} at the counter, and pay by phone there. The total is now fixed."
      </p>
      <PickupDetails details={details} amount={@total}/>
    }
    :collected => {
      <h2><Icon name={icons.circle_check}/>"Collected. Asante!"</h2>
      <p>"You paid {@total} on {locale.moment_date(order.moved_at)}."</p>
    }
    :canceled => {
      <h2><Icon name={icons.circle_x}/>"Canceled"</h2>
      if order.cancel_reason is some(reason) {
        <p>"The shop canceled this order: {reason}"</p>
      } else {
        <p>"You canceled this order."</p>
      }
    }
  }
  if order.status is :collected | :canceled {
    <div class="row">
      <a class="button primary" href="/orders/{order.id}/again">"Use this list again"</a>
    </div>
  }
}
