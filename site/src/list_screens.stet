// Writing a shopping list, and changing one that has been sent.
import drafts
import editing { Draft }
import router
import ../../share/basket { ShoppingList }
import ../../share/staples { BagPrice, Shelf }
import ../../src/orders
import ../../src/shelf
import ../../src/shop
import ./layout { BackLink, Shell }
import ./list_fields { ListFields }

view NewListScreen() at "/list" in Shell {
  live stock = await Server.shelf.list()
  live details = await Server.shop.details()

  <NewList stock={@stock} bag_price={@details.bag_price} start={none}/>
}

view RepeatListScreen(id: Text) at "/orders/{id}/again" in Shell {
  live stock = await Server.shelf.list()
  live details = await Server.shop.details()
  live earlier = await Server.orders.one(id)

  <NewList
    stock={@stock}
    bag_price={@details.bag_price}
    start={ShoppingList { ..@earlier.list, note: "" }}
  />
}

view NewList(stock: Shelf, bag_price: BagPrice?, start: ShoppingList?) {
  var draft =
    Draft<ShoppingList>.blank().preset((edit new) => if start is some(list) { new.set(list) })

  <title>"New list"</title>
  <hgroup>
    <h1>"Shop to the last shilling"</h1>
    <p>
      "Your basket shrinks to smaller packs before it drops anything, and never goes over your limit."
    </p>
  </hgroup>
  if not stock.any((_, staple) => staple.is_offered()) {
    <p class="empty">"The shop hasn't put anything on its shelf yet. Please look again later."</p>
  } else {
    <form
      class="with-basket"
      edits={edit @draft}
      key={1}
      on.submit={
        id = await Server.orders.place(form)
        form.reset()
        router.push("/orders/{id}")
      }
    >
      <ListFields draft={edit @draft} shelf={stock} bag_price={bag_price}>
        <button class="primary" disabled={@draft.wants.is_empty()}>"Send to the shop"</button>
        <small class="muted">
          "You pay by phone at pickup, and can change this until it's packed."
        </small>
      </ListFields>
      <drafts.Autosave name="new list"/>
    </form>
  }
}

view ChangeListScreen(id: Text) at "/orders/{id}/change" in Shell {
  live stock = await Server.shelf.list()
  live details = await Server.shop.details()
  live order = await Server.orders.one(id)
  var draft = Draft.of(@order.list)

  <title>"Change order {@order.code}"</title>
  <BackLink href="/orders/{id}">"Order {@order.code}"</BackLink>
  <h1>"Change your list"</h1>
  if @order.status is :waiting {
    <form
      class="with-basket"
      edits={edit @draft}
      key={id}
      on.submit={
        await Server.orders.change(id, form)
        router.push("/orders/{id}")
      }
    >
      <ListFields draft={edit @draft} shelf={@stock} bag_price={@details.bag_price}>
        <button class="primary" disabled={@draft.wants.is_empty()}>"Save changes"</button>
        <button
          type="button"
          class="ghost"
          on.click={
            form.reset()
            router.push("/orders/{id}")
          }
        >
          "Leave it as it was"
        </button>
      </ListFields>
      <drafts.Autosave name="changed list"/>
    </form>
  } else {
    <p class="alert warning" role="status">
      "This order has been {@order.status.name}, so it can't be changed any more."
    </p>
  }
}
