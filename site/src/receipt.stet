// A basket, drawn as a till receipt with a bar that shows where the limit goes.
import ../../share/basket { Basket, Line }
import ../../share/filling { Limit }
import ../../share/wording { packs_text, shillings }

pub view Receipt(contents: Basket, limit: Limit) {
  live total = basket.total(contents)

  <ol class="lines">
    for line in contents.lines key line.want.staple_id {
      <li class.skipped={line.outcome is not :bought(_)}>
        <span class="item">{line.label.name}</span>
        if line.outcome is :bought(it) {
          <span class="size">{packs_text(it.packs, line.measure)}</span>
          <span class="amount number">{shillings(it.price)}</span>
        } else {
          <span class="amount">{verdict(line)}</span>
        }
      </li>
    }
    if contents.bag is some(price) {
      <li>
        <span class="item">"Carrier bag"</span><span class="amount number">{shillings(price)}</span>
      </li>
    }
  </ol>
  <p class="total"><span>"Total"</span><strong class="number">{shillings(@total)}</strong></p>
  <LimitBar contents={contents} limit={limit}/>
}

view LimitBar(contents: Basket, limit: Limit) {
  live covers = basket.covers_total(contents)
  live upgrades = basket.total(contents) - @covers - (contents.bag else 0)
  live left = limit - basket.total(contents)

  <div class="limit-bar" aria-hidden="true">
    <span class="covers" style.width="{percent_of(@covers, limit)}%"></span>
    <span class="upgrades" style.width="{percent_of(@upgrades, limit)}%"></span>
    if contents.bag is some(price) {
      <span class="bag" style.width="{percent_of(price, limit)}%"></span>
    }
  </div>
  <dl class="legend">
    <div><dt class="covers">"Smallest sizes"</dt><dd>{shillings(@covers)}</dd></div>
    <div><dt class="upgrades">"Upgrades"</dt><dd>{shillings(@upgrades)}</dd></div>
    if contents.bag is some(price) {
      <div><dt class="bag">"Bag"</dt><dd>{shillings(price)}</dd></div>
    }
    <div><dt class="left">"Left of {limit.with_commas()}"</dt><dd>{shillings(@left)}</dd></div>
  </dl>
}

fn percent_of(amount: Int, limit: Limit) -> F64 { F64(amount) * 100.0 / F64(limit) }

// Says in a few words how an item has fared.
pub fn verdict(line: Line) -> Text {
  match line.outcome {
    :bought(it) if it.packs.amount() == line.want.preferred => "Preferred size"
    :bought(_) => "Smaller amount"
    :too_dear(_) => "Doesn't fit"
    :unavailable => "Sold out"
  }
}
