// A packer's ticks, as they're saved on their own device. The server doesn't know of them.
import json { Json }
import ../../share/basket { Line }
import ../../share/choices { PackCount }
import ../../share/staples { PackSize, Picture }

// One size of one staple in an order. A tick saves its wording too, for when the staple is no
// longer on the list.
pub data Row {
  order_id: Text,
  staple_id: Text,
  size: PackSize,
  name: Text,
  size_name: Text,
  picture: Picture,
}

// A tick belongs to one size of a staple, whatever its name and picture are. It doesn't carry over
// to the pack that replaces it.
pub fn Row.is_same_as(self, other: Row) -> Bool {
  @order_id == other.order_id and @staple_id == other.staple_id and @size == other.size
}

// How many of a row's packs the packer has put in.
pub data Tick { row: Row, count: PackCount }

// Every order's, oldest first.
pub data Ticks { entries: List<Tick> = [] }
pub Ticks is Json { is_saved = true }

// That's ten of the largest orders at once. Older ticks are for orders that have long been packed.
const max_ticks = 600

// Records how many have been put in, which may be none.
pub fn Ticks.set(edit self, row: Row, count: Int) {
  @entries.retain(it => not it.row.is_same_as(row))
  if count > 0 { @entries.push(Tick { row, count }) }
  if @entries.size > max_ticks { _ = @entries.remove(0) }
}

// One order's ticks, under the names that `lines` has now.
pub fn Ticks.for_order(self, order_id: Str, lines: [Line]) -> List<Tick> {
  last_for_each_row(@entries.filter(it => it.row.order_id == order_id)).map(tick => {
    line = lines.first_where(it => it.want.staple_id == tick.row.staple_id)
    Tick { ..tick, row: Row { ..tick.row, name: line?.label.name else tick.row.name } }
  })
}

// ## Ticks that earlier releases saved

// When a tick went by its staple's name and picture too, one row could get several.
fn last_for_each_row(ticks: [Tick]) -> List<Tick> {
  var kept = List<Tick>()
  for at, tick in ticks {
    if not ticks[at + 1..].any(later => later.row.is_same_as(tick.row)) { kept.push(tick) }
  }

  kept
}

pub Tick is Json {
  version = 2
  fn upgrade(take old: TickV1) -> Tick {
    TickV1 { order_id, staple_id, size, title, picture } = old
    (rest, unit) = title.cut_last(' ')
    (name, number) = rest.cut_last(' ')
    size_name = "{number else ""} {unit else ""}"
    Tick { row: Row { order_id, staple_id, size, name, size_name, picture }, count: 1 }
  }
}

// As it was saved when an item only ever got one pack. Its title's last two words are the size.
data TickV1 { order_id: Text, staple_id: Text, size: PackSize, title: Text, picture: Picture }
pub TickV1 is Json
