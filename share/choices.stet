// The ways to make up an amount of a staple, from one to six packs in at most two sizes.
import ./staples { Pack, PackSize }

pub const max_count = 6

pub type PackCount = Int where 1 <= it <= max_count

// So many packs of one size.
pub data Batch { size: PackSize, count: PackCount }

// What's packed for one item. There's only one way to write each, so `==` compares them.
pub data Packs { largest: Batch, smaller: Batch? = none }
  where smaller is not some(rest)
    or (rest.size < largest.size and largest.count + rest.count <= max_count)

pub fn Packs.single(size: PackSize) -> Packs { Packs { largest: Batch { size, count: 1 } } }

pub fn Packs.batches(self) -> List<Batch> {
  if @smaller is some(rest) { [@largest, rest] } else { [@largest] }
}

pub fn Packs.count(self) -> Int {
  claim result == @batches().sum(batch => Int(batch.count)) and 1 <= result <= 6

  @largest.count + if @smaller is some(rest) { rest.count } else { 0 }
}

// In grams, milliliters or pieces.
pub fn Packs.amount(self) -> Int {
  claim result == @batches().sum(batch => batch.size * batch.count)

  @largest.size * @largest.count + if @smaller is some(rest) { rest.size * rest.count } else { 0 }
}

// Six of the dearest pack cost more than any limit.
pub type ChoicePrice = Int where 1 <= it <= max_count * 100_000

pub data Choice { packs: Packs, price: ChoicePrice }

// The larger amount is better, then the lower price, then fewer packs, and then larger ones. If all
// of this is equal, so are the smaller packs.
pub fn Choice.merit(self) -> (Int, Int, Int, Int, Int) {
  (@packs.amount(), -@price, -@packs.count(), @packs.largest.size, @packs.largest.count)
}

// Every choice of up to `most` packs from `stock`. Eight sizes make 468 of them.
pub fn all(stock: [Pack], most: PackCount) -> List<Choice> {
  claim every choice: Choice {
    result.has(choice) == (choice.is_made_from(stock) and choice.packs.count() <= most)
  }

  var found = List<Choice>()
  for at, pack in stock {
    invariant every choice: Choice {
      found.has(choice)
        == (choice.packs.count() <= most
          and any done in stock[..at] { choice.begins_with(done, stock) })
    }

    if pack.is_sold_out { continue }
    spec before = found
    for count in 1..most + 1 {
      invariant every choice: Choice {
        found.has(choice)
          == (before.has(choice)
            or (choice.begins_with(pack, stock)
              and choice.packs.count() <= most
              and choice.packs.largest.count < count))
      }

      alone = Choice {
        packs: Packs { largest: Batch { size: pack.size, count } },
        price: count * pack.price,
      }

      found.push(alone)
      if count < most { add_topped_up(edit found, alone, stock, most) }
    }
  }

  found
}

// Adds each way to put packs of one smaller size beside those of `alone`.
fn add_topped_up(edit found: List<Choice>, alone: Choice, stock: [Pack], most: PackCount) {
  claim every choice: Choice {
    found.has(choice)
      == ((old found).has(choice)
        or (choice.packs.largest == alone.packs.largest
          and choice.packs.count() <= most
          and any pack in stock { choice.ends_with(pack, alone.price) }))
  }

  largest = alone.packs.largest
  for pack in stock {
    if pack.is_sold_out or pack.size >= largest.size { continue }
    spec before = found
    for count in 1..most - largest.count + 1 {
      invariant every choice: Choice {
        found.has(choice)
          == (before.has(choice)
            or (choice.packs.largest == largest
              and choice.packs.count() < largest.count + count
              and choice.ends_with(pack, alone.price)))
      }

      found.push(Choice {
        packs: Packs { largest, smaller: Batch { size: pack.size, count } },
        price: alone.price + count * pack.price,
      })
    }
  }
}

// Whether its packs are all in stock, and its price is the sum of theirs.
pub spec fn Choice.is_made_from(self, stock: [Pack]) -> Bool {
  any pack in stock { @begins_with(pack, stock) }
}

spec fn Choice.begins_with(self, pack: Pack, stock: [Pack]) -> Bool {
  paid = @packs.largest.count * pack.price
  supplies(pack, @packs.largest)
    and if @packs.smaller is none {
      @price == paid
    } else {
      any other in stock { @ends_with(other, paid) }
    }
}

// `paid` is the price of its larger packs.
spec fn Choice.ends_with(self, pack: Pack, paid: Int) -> Bool {
  @packs.smaller is some(rest) and supplies(pack, rest) and @price == paid + rest.count * pack.price
}

spec fn supplies(pack: Pack, batch: Batch) -> Bool {
  pack.size == batch.size and not pack.is_sold_out
}
