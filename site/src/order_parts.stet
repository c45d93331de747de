// What the customer's and the shopkeeper's screens both show of an order.
import widgets/relative_time { RelativeTime }
import ../../share/basket { Line }
import ../../share/changes
import ../../share/wording { packs_text, shillings, size_text }
import ../../src/order { Status }
import ../../src/shown_order { ShownOrder }

pub table status_title(status: Status) -> Str {
  :waiting   => "Waiting to be packed"
  :packed    => "Ready for pickup"
  :collected => "Collected"
  :canceled  => "Canceled"
}

table status_tone(status: Status) -> Literal {
  :waiting                => "badge warning"
  :packed                 => "badge success"
  :collected or :canceled => "badge"
}

pub view StatusBadge(status: Status) {
  <span class={status_tone(status)}>{status_title(status)}</span>
}

// A row that opens an order. `children` are its title and badges.
pub view OrderLink(order: ShownOrder, children: view(), ...a) {
  <a class="card order-link" ...>
    <span class="code">{order.code}</span>
    <span class="about">
      <span class="heading">children()</span>
      <span class="muted items">{items_text(order.basket.lines)}</span>
    </span>
    <span class="figures">
      <strong class="number">{shillings(basket.total(order.basket))}</strong>
      <small class="muted"><RelativeTime at={order.placed_at} is_past={true}/></small>
    </span>
  </a>
}

fn items_text(lines: [Line]) -> Text {
  items = lines.filter_map(line => {
    :bought(it) = line.outcome else return none
    Text("{line.label.name} {packs_text(it.packs, line.measure)}")
  })

  if items.is_empty() { "Nothing in the basket" } else { items.join(", ") }
}

pub fn is_refigured(order: ShownOrder) -> Bool {
  order.status is :waiting | :packed and not changes.describe(order.quoted, order.basket).is_empty()
}

pub view Changes(order: ShownOrder) {
  if is_refigured(order) {
    <div class="alert warning changes" role="status">
      <strong>
        "The shelf has changed since this list was sent, so the basket was refigured."
      </strong>
      <ul>
        for i, change in changes.describe(order.quoted, order.basket) key i { <li>{change}</li> }
      </ul>
    </div>
  }
}

// The amounts that the customer asked for, such as "1 kg to 2 kg".
pub fn amounts_asked(line: Line) -> Text {
  (smallest, preferred) = (line.want.smallest, line.want.preferred)
  if smallest == preferred { return "{size_text(smallest, line.measure)} only" }
  "{size_text(smallest, line.measure)} to {size_text(preferred, line.measure)}"
}
