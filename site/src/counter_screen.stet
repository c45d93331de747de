// The shopkeeper's counter, with the orders to pack and those that are waiting for pickup.
import ../../share/basket
import ../../share/wording { shillings }
import ../../src/counter
import ../../src/shown_order { ShownOrder }
import ../../src/takings
import ./layout { Shell }
import ./order_parts { OrderLink, is_refigured }
import ./searching

view CounterScreen(edit search: Text = "") at "/counter" in Shell {
  live orders = await Server.counter.open_orders()
  live today = await Server.takings.today()
  live waiting = @orders.filter(order => order.status is :waiting)
  live packed = @orders.filter(order => order.status is :packed)

  <title>"Counter"</title>
  <header>
    <h1>"Counter"</h1>
    <a class="button" href="/counter/past">"Past orders"</a>
  </header>
  <dl class="stats">
    <div><dt>"To pack"</dt><dd>"{@waiting.size}"</dd></div>
    <div>
      <dt>"Packed, unpaid"</dt>
      <dd>{shillings(@packed.sum(order => basket.total(order.basket)))}</dd>
    </div>
    <div>
      <dt>"Taken today"</dt>
      <dd>{shillings(@today.shillings)}</dd>
      <dd>{@today.orders.with_noun("order", "orders")}</dd>
    </div>
  </dl>
  <input
    class="search"
    type="search"
    aria-label="Find an order"
    placeholder="Find by name or code"
    value={edit @search}
  />
  <div class="queues">
    <section class="stack to-pack">
      <h2>"To pack, oldest first"</h2>
      <Queue
        orders={@waiting}
        search={@search}
        empty="Nothing to pack. New orders appear here by themselves."
      />
    </section>
    <section class="stack ready">
      <h2>"Ready for pickup"</h2>
      <Queue orders={@packed} search={@search} empty="No bags are waiting."/>
    </section>
  </div>
}

view Queue(orders: [ShownOrder], search: Str, empty: Str) {
  live found = orders.filter(order => searching.matches("{order.code} {order.customer}", search))

  if @found.is_empty() {
    <p class="empty">
      if orders.is_empty() { {empty} } else { "None of these match." }
    </p>
  }
  <div class="order-links">
    for order in @found {
      <OrderLink order={order} href="/counter/{order.id}">
        <strong class="customer">{order.customer}</strong>
        if order.status is :waiting and is_refigured(order) {
          <span class="badge warning">"Refigured"</span>
        }
      </OrderLink>
    }
  </div>
}
