// What a shopkeeper goes by when they fill a bag. The page sends it back with "Mark packed", which
// is refused if any of it has changed since.
import ./basket { Line }
import ./staples { Label, Measure, PackSize, Price }

pub data Packing { order_id: Text, note: Text, items: List<Item> }
pub data Item { staple_id: Text, label: Label, measure: Measure, size: PackSize, price: Price }

pub fn Packing.new(order_id: Str, note: Str, lines: [Line]) -> Packing {
  items = lines.filter_map(line => {
    :bought(it) = line.outcome else return none
    Item {
      staple_id: line.want.staple_id,
      label: line.label,
      measure: line.measure,
      size: it.size,
      price: it.price,
    }
  })

  Packing { order_id, note, items }
}
