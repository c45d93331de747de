// The ways to make up an amount of a staple, from one to six packs in at most two sizes.
import ./staples { Pack, PackSize }

pub const max_count = 6

pub type PackCount = Int where 1 <= it <= max_count

// So many packs of one size.
pub data Batch { size: PackSize, count: PackCount }

// What goes in the bag for one item. There's only one way to write each, so `==` compares them.
pub data Packs { largest: Batch, smaller: Batch? = none }
  where smaller is not some(rest)
    or (rest.size < largest.size and largest.count + rest.count <= max_count)

pub fn Packs.single(size: PackSize) -> Packs { Packs { largest: Batch { size, count: 1 } } }

pub fn Packs.batches(self) -> List<Batch> {
  if @smaller is some(rest) { [@largest, rest] } else { [@largest] }
}

pub fn Packs.count(self) -> Int {
  @largest.count + if @smaller is some(rest) { rest.count } else { 0 }
}

// In grams, milliliters or pieces.
pub fn Packs.amount(self) -> Int {
  @largest.size * @largest.count + if @smaller is some(rest) { rest.size * rest.count } else { 0 }
}

// Six of the dearest pack cost more than any limit.
pub type ChoicePrice = Int where 1 <= it <= max_count * 100_000

pub data Choice { packs: Packs, price: ChoicePrice }

// The larger amount is better, then the lower price, then fewer packs, and then larger ones. If all
// of this is equal, so are the smaller packs.
pub fn Choice.merit(self) -> (Int, Int, Int, Int, Int) {
  (@packs.amount(), -@price, -@packs.count(), @packs.largest.size, @packs.largest.count)
}

// Every choice of up to `most` packs from `stock`. Eight sizes make 468 of them.
pub fn all(stock: [Pack], most: PackCount) -> List<Choice> {
  claim every choice: Choice {
    result.has(choice) == (choice.is_made_from(stock) and choice.packs.count() <= most)
  }

  var found = List<Choice>()
  for pack in stock {
    if pack.is_sold_out { continue }
    for count in 1..most + 1 {
      largest = Batch { size: pack.size, count }
      found.push(Choice { packs: Packs { largest }, price: count * pack.price })
      for other in stock {
        if other.is_sold_out or other.size >= pack.size { continue }
        for more in 1..most - count + 1 {
          found.push(Choice {
            packs: Packs { largest, smaller: Batch { size: other.size, count: more } },
            price: count * pack.price + more * other.price,
          })
        }
      }
    }
  }

  found
}

// Whether its packs are all in stock, and its price is the sum of theirs.
pub spec fn Choice.is_made_from(self, stock: [Pack]) -> Bool {
  any pack in stock {
    supplies(pack, @packs.largest)
      and if @packs.smaller is some(rest) {
        any other in stock {
          supplies(other, rest)
            and @price == @packs.largest.count * pack.price + rest.count * other.price
        }
      } else {
        @price == @packs.largest.count * pack.price
      }
  }
}

spec fn supplies(pack: Pack, batch: Batch) -> Bool {
  pack.size == batch.size and not pack.is_sold_out
}
