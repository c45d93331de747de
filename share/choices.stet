// The ways to make up an amount of a staple, from one to six packs in at most two sizes.
import ./staples { PackSize }

pub const max_count = 6

pub type PackCount = Int where 1 <= it <= max_count

// So many packs of one size.
pub data Batch { size: PackSize, count: PackCount }

// What goes in the bag for one item. There's only one way to write each, so `==` compares them.
pub data Packs { largest: Batch, smaller: Batch? = none }
  where smaller is not some(rest)
    or (rest.size < largest.size and largest.count + rest.count <= max_count)

pub fn Packs.single(size: PackSize) -> Packs { Packs { largest: Batch { size, count: 1 } } }

pub fn Packs.batches(self) -> List<Batch> {
  if @smaller is some(rest) { [@largest, rest] } else { [@largest] }
}

pub fn Packs.count(self) -> Int {
  @largest.count + if @smaller is some(rest) { rest.count } else { 0 }
}

// In grams, milliliters or pieces.
pub fn Packs.amount(self) -> Int {
  @largest.size * @largest.count + if @smaller is some(rest) { rest.size * rest.count } else { 0 }
}

// Six of the dearest pack cost more than any limit.
pub type ChoicePrice = Int where 1 <= it <= max_count * 100_000

pub data Choice { packs: Packs, price: ChoicePrice }

// The larger amount is better, then the lower price, then fewer packs, and then larger ones. If all
// of this is equal, so are the smaller packs.
pub fn Choice.merit(self) -> (Int, Int, Int, Int, Int) {
  (@packs.amount(), -@price, -@packs.count(), @packs.largest.size, @packs.largest.count)
}
