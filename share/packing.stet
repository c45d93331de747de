// What a shopkeeper goes by when they pack an order. The page sends it back with "Mark packed",
// which is refused if any of it has changed since.
import ./basket { Basket, Line }
import ./choices { ChoicePrice, Packs }
import ./staples { BagPrice, Label, Measure }

pub data Packing { order_id: Text, note: Text, items: List<Item>, bag: BagPrice? }
pub data Item { staple_id: Text, label: Label, measure: Measure, packs: Packs, price: ChoicePrice }

pub fn Packing.new(order_id: Str, note: Str, contents: Basket) -> Packing {
  claim result.order_id == order_id and result.note == note and result.describes(contents)

  items = contents.lines.filter_map(line => {
    :bought(it) = line.outcome else return none
    Item {
      staple_id: line.want.staple_id,
      label: line.label,
      measure: line.measure,
      packs: it.packs,
      price: it.price,
    }
  })

  Packing { order_id, note, items, bag: contents.bag }
}

// Whether the items and the carrier bag are just what's bought in `contents`.
pub spec fn Packing.describes(self, contents: Basket) -> Bool {
  (every line in contents.lines {
    line.outcome is not :bought(_) or any item in @items { item.is_for(line) }
  })
    and (every item in @items {
      any line in contents.lines { item.is_for(line) }
    })
    and @bag == contents.bag
    and @items.sum(item => item.price) + (@bag else 0) == basket.total(contents)
}

spec fn Item.is_for(self, line: Line) -> Bool {
  line.outcome is :bought(it)
    and (@staple_id, @label, @measure) == (line.want.staple_id, line.label, line.measure)
    and (@packs, @price) == (it.packs, it.price)
}
