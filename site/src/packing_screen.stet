// One order at the counter, where a shopkeeper packs it and later hands it over.
import calls { Seen }
import locale
import router
import widgets/dialog
import widgets/toasts
import ../../share/basket
import ../../share/packing { Packing }
import ../../share/wording { shillings }
import ../../src/counter
import ../../src/order { Status }
import ../../src/shown_order { ShownOrder }
import ./checklist { Checklist }
import ./layout { BackLink, Field, Shell }
import ./order_parts { Changes, StatusBadge }
import ./receipt { Receipt }

view PackingScreen(id: Text) at "/counter/{id}" in Shell {
  live order = await Server.counter.one(id)
  var is_canceling = false

  // This is here and not in the dialog, so that it notices a packing from before that opened.
  live canceling = calls.deciding_on(@order.status)

  <title>"{@order.code} for {@order.customer}"</title>
  <BackLink href="/counter">"Counter"</BackLink>
  <hgroup>
    <h1>"{@order.code} for {@order.customer}"</h1>
    <p><StatusBadge status={@order.status}/>" Sent {locale.date_time(@order.placed_at)}"</p>
  </hgroup>
  <div class="with-basket">
    <div class="stack">
      if not @order.list.note.is_blank() {
        <p class="alert note">"{@order.customer} says: {@order.list.note}"</p>
      }
      match @order.status {
        :waiting => <PackStep order={@order}/>
        :packed => <HandOverStep order={@order}/>
        :collected => <p class="card ending">
          "Paid and collected {locale.date_time(@order.moved_at)}."
        </p>
        :canceled => <p class="card ending">{cancel_text(@order)}</p>
      }
      <Changes order={@order}/>
      if @order.status is :waiting | :packed {
        <div><button on.click={@is_canceling = true}>"Cancel order"</button></div>
      }
    </div>
    <aside class="card stack">
      <h2>"Basket"</h2>
      <Receipt contents={@order.basket} limit={@order.list.limit}/>
    </aside>
  </div>
  if @is_canceling {
    <CancelDialog order={@order} seen={@canceling.seen} on.close={@is_canceling = false}/>
  }
}

fn cancel_text(order: ShownOrder) -> Text {
  reason = order.cancel_reason else return "{order.customer} canceled this order."
  "The shop canceled this order: {reason}"
}

view PackStep(order: ShownOrder) {
  live decision = calls.deciding_on(Packing(order.id, order.list.note, order.basket))
  live total = basket.total(order.basket)

  <section class="card stack step">
    <h2>"Pack the bag"</h2>
    if order.basket.bag is not none { <div class="alert">"Pack this in a carrier bag."</div> }
    <Checklist order_id={order.id} lines={order.basket.lines}/>
    <button
      class="primary"
      disabled={@total == 0}
      on.click={
        await Server.counter.pack(@decision.seen)
        toasts.show("Packed. Write {order.code} on the bag.", kind: :success)
      }
    >
      "Mark packed"
    </button>
    <small class="muted">
      "That fixes the basket at {shillings(@total)}, and can't be undone."
    </small>
  </section>
}

view HandOverStep(order: ShownOrder) {
  live total = shillings(basket.total(order.basket))

  <section class="card stack step">
    <h2>"To be paid by phone"</h2>
    <strong class="due number">{@total}</strong>
    <p>
      "The bag is marked {order.code}. Check that the payment has reached the shop's own phone before you hand it over."
    </p>
    <button
      class="primary"
      on.click={
        if await dialog.confirm(
          "Has {order.customer} paid {@total}?",
          accept: "Yes, it's paid",
          decline: "Not yet",
        ) {
          await Server.counter.hand_over(order.id)
          router.push("/counter")
        }
      }
    >
      "Paid and collected"
    </button>
  </section>
}

view CancelDialog(order: ShownOrder, seen: Seen<Status>, on.close) {
  <dialog.Dialog aria-label="Cancel this order" on.close={on.close()}>
    <h2>"Cancel {order.code} for {order.customer}?"</h2>
    <form
      on.submit={
        await Server.counter.cancel(order.id, seen, form)
        on.close()
      }
    >
      <Field label="Reason, which the customer will see" name="reason" required autofocus/>
      <footer>
        <button class="danger">"Cancel it"</button>
        <button type="button" on.click={on.close()}>"Keep it"</button>
      </footer>
    </form>
  </dialog.Dialog>
}
