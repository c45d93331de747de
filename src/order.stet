// An order, as it's saved.
import bytes { Bytes }
import server/private_rows { Private }
import server/store
import ../share/basket { Basket, Line, Note, ShoppingList }
import ../share/staples { BagPrice, Shelf }

pub type Status = waiting | packed | collected | canceled

pub data Order {
  list: ShoppingList,

  // The basket when the customer last saved their list, so that they can be told what has changed.
  quoted: Basket,
  packed: Basket? = none,
  status: Status = :waiting,
  placed_at: Moment,
  moved_at: Moment,             // when it got its status
  cancel_reason: Note? = none,  // Only the shop gives one.
} where status is :canceled or (status is :waiting) == (packed is none)

pub Order is Bytes<bytes.InStore> {
  version = 2
  fn upgrade(take old: OrderV1) -> Order {
    OrderV1 { list, quoted, packed, status, placed_at, moved_at, cancel_reason } = old
    Order {
      list,
      quoted: Basket { lines: quoted },
      packed: packed.map(lines => Basket { lines }),
      status,
      placed_at,
      moved_at,
      cancel_reason,
    }
  }
}

// As it was saved when a basket was only its lines.
data OrderV1 {
  list: ShoppingList,
  quoted: List<Line>,
  packed: List<Line>? = none,
  status: Status = :waiting,
  placed_at: Moment,
  moved_at: Moment,
  cancel_reason: Note? = none,
} where status is :canceled or (status is :waiting) == (packed is none)

pub OrderV1 is Bytes<bytes.InStore>

// A basket that's waiting isn't saved, but figured from the shelf, so it can't be out of date.
pub fn Order.basket(self, shelf: Shelf, bag_price: BagPrice?) -> Basket {
  claim if @packed is some(fixed) { result == fixed }
  claim if @status is :waiting { result == @list.basket(shelf, bag_price) }
  claim if @status is :canceled and @packed is none { result == @quoted }
  claim if @is_within_limit() { basket.total(result) <= @list.limit }

  if @packed is some(fixed) { return fixed }
  if @status is :canceled { @quoted } else { @list.basket(shelf, bag_price) }
}

// `State.invariants` says that this is true of every saved order.
pub fn Order.is_within_limit(self) -> Bool {
  basket.total(@quoted) <= @list.limit
    and (@packed is not some(fixed) or basket.total(fixed) <= @list.limit)
}

// `State.invariants` says this of every saved order too.
pub fn Order.has_no_unasked_bag(self) -> Bool {
  @list.wants_bag or (@quoted.bag is none and @packed?.bag is none)
}

pub fn Order.is_open(self) -> Bool { @status is :waiting | :packed }

// What a packed order is marked with. It's the random end of the order's id.
pub fn pickup_code(id: Str) -> Text { id[max(0, id.size - 4)..].upper_ascii() }

pub data OrderIndexes {
  customer: store.Index<Text>,
  waiting: store.Index<Text>,    // by customer
  open: store.Index<Moment>,     // by when it was placed
  open_code: store.Index<Text>,  // Older orders may share one, so it isn't a unique index.
  closed: store.Index<Moment>,   // by when it was collected or canceled
}

pub OrderIndexes is store.Indexes<Text, Private<Order>> {
  fn add_keys(edit self, id: Text, stored: Private<Order>) {
    @customer.add(stored.owner)
    order = stored.read_for_index(@open)
    if order.status is :waiting { @waiting.add(stored.owner) }
    if order.is_open() { @open.add(order.placed_at) } else { @closed.add(order.moved_at) }
    if order.is_open() { @open_code.add(pickup_code(id)) }
  }
}
