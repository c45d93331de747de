// The fields of a shopping list, beside the basket that they give. The basket is figured here as
// the customer types, so trying a limit costs no airtime.
import editing { Draft }
import ../../share/advice
import ../../share/basket { ShoppingList, Want }
import ../../share/filling { Limit }
import ../../share/staples { BagPrice, Shelf }
import ../../share/wording { shillings }
import ./ranked_list { RankedList }
import ./receipt { Receipt }
import ./staple_tiles { StapleTiles }

const usual_limits: List<Limit> = [200, 500, 1000, 2000]

// `children` are the form's buttons.
pub view ListFields(
  edit draft: Draft<ShoppingList>,
  shelf: Shelf,
  bag_price: BagPrice?,
  children: view(),
) {
  live wants = @draft.wants.filter_map(previewed)
  live limit = @draft.limit.value()
  live wants_bag = @draft.wants_bag.value() == true
  live wanted_bag_price = if @wants_bag { bag_price } else { none }
  live figured = basket.figure(shelf, @wants, @limit else 1, @wanted_bag_price)

  <div class="steps">
    <section>
      <h2><span class="step">"1"</span>"How much can you spend?"</h2>
      <div class="row limit">
        <div>
          <span class="input">
            <span>"KSh"</span>
            <input
              aria-label="Spending limit"
              inputmode="numeric"
              autocomplete="off"
              value={edit @draft.limit}
              required
            />
          </span>
        </div>
        <div class="row">
          for usual in usual_limits {
            <button type="button" aria-pressed={@limit == usual} on.click={@draft.limit.set(usual)}>
              {usual.with_commas()}
            </button>
          }
        </div>
      </div>
    </section>
    <section>
      <h2><span class="step">"2"</span>"What do you need?"</h2>
      <StapleTiles
        shelf={shelf}
        chosen={@wants}
        on.add={@draft.wants.push(Draft.of(value))}
        on.remove={@draft.wants.retain(want => want.staple_id.text() != value)}
      />
    </section>
    <section>
      <h2><span class="step">"3"</span>"What comes first?"</h2>
      if @wants.is_empty() {
        <p class="empty">
          "Tap the staples above, starting with the one that you can't do without."
        </p>
      } else {
        <p class="muted">
          "The top of your list is covered first. Drag an item by its handle to move it."
        </p>
        <RankedList
          wants={edit @draft.wants}
          lines={@figured.lines}
          shelf={shelf}
          has_limit={@limit is not none}
        />
      }
    </section>
    if @limit is some(limit) and not @wants.is_empty() {
      <a class="running-total" href="#basket">
        <span>"{shillings(basket.total(@figured))} of {limit.with_commas()}"</span>
        <span>"See basket"</span>
      </a>
    }
  </div>
  <aside class="card stack basket" id="basket">
    <h2>"Your basket"</h2>
    if bag_price is not none or @wants_bag {
      <label>
        <input type="checkbox" role="switch" checked={edit @draft.wants_bag}/>
        "Add a carrier bag ({bag_price.map(price => shillings(price)) else "none today"})"
      </label>
    }
    if @limit is some(limit) and not @wants.is_empty() {
      <Receipt contents={@figured} limit={limit}/>
      if @figured.bag != @wanted_bag_price and basket.total(@figured) > 0 {
        <p class="alert warning" role="status">"The carrier bag doesn't fit within your limit."</p>
      }
    } else {
      <p class="muted">
        "Give a limit and add some items, and you'll see here what your money buys."
      </p>
    }
    <Advice
      shelf={shelf}
      wants={@wants}
      limit={@limit else 0}
      wanted_bag_price={@wanted_bag_price}
    />
    <label>
      "Note for the shop"
      <input value={edit @draft.note} placeholder="When you'll come, or your phone number"/>
    </label>
    children()
  </aside>
}

// Two phones' changes can merge into amounts that cross. The form isn't sent until that's settled,
// so the item has to stay in view.
fn previewed(want: Draft<Want>) -> Want? {
  (smallest, preferred) = (try want.smallest.value(), try want.preferred.value())
  Want {
    staple_id: want.staple_id.text(),
    smallest: min(smallest, preferred),
    preferred: max(smallest, preferred),
    is_one_pack: try want.is_one_pack.value(),
  }
}

// Says what the next step up would take, and leaves the limit to the customer.
view Advice(shelf: Shelf, wants: [Want], limit: Int, wanted_bag_price: BagPrice?) {
  step = advice.next_step(shelf, wants, limit, wanted_bag_price) else return

  <p class="advice">
    match step {
      :cover_all(it) => "A limit of {shillings(it)} would cover every item that's in stock."
      :upgrade_all(it) => "A limit of {shillings(it)} would pay for every upgrade."
    }
    if wanted_bag_price is not none { " That includes the carrier bag." }
  </p>
}
