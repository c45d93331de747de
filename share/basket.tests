import random
import ./staples { Pack, Price, Staple }
import ./wording { packs_text, plain_spaces }

pub fn shelf_without(sold_out: [PackSize]) -> Shelf {
  prices: List<(PackSize, Price)> = [(500, 45), (1000, 85), (2000, 160), (5000, 390)]
  packs = prices.map(((size, price)) => Pack { size, price, is_sold_out: sold_out.has(size) })
  var shelf = Map<Text, Staple>()
  shelf["flour"] = Staple {
    label: Label { name: "Flour", picture: :flour },
    measure: :weight,
    packs,
  }

  shelf
}

pub const flour = Want { staple_id: "flour", smallest: 1000, preferred: 2000 }

fn outcome(shelf: Shelf, limit: Limit) -> Outcome {
  figure(shelf, [flour], limit, none).lines[0].outcome
}

fn amount_bought(shelf: Shelf, limit: Limit) -> Int {
  if outcome(shelf, limit) is :bought(it) { it.packs.amount() } else { 0 }
}

test "an amount is never below the smallest or above the preferred" {
  expect amount_bought(shelf_without([]), 1000) == 2000
  expect outcome(shelf_without([]), 84) == :too_dear(85)
}

test "another size in the range stands in for one that's sold out" {
  expect amount_bought(shelf_without([2000]), 1000) == 1000
  expect amount_bought(shelf_without([1000]), 160) == 2000
  expect outcome(shelf_without([1000]), 159) == :too_dear(160)
  expect outcome(shelf_without([1000, 2000]), 1000) == :unavailable
}

test "a staple that's off the shelf, or was never on it, is left out" {
  var shelf = shelf_without([])
  shelf["flour"].is_listed = false
  expect outcome(shelf, 1000) == :unavailable and outcome(Map(), 1000) == :unavailable
}

test "a list has from 1 to 30 items" {
  count = each(0, 1, 30, 31)
  wants = List.filled_by(count, i => Want { ..flour, staple_id: "{i}" })
  expect (Wants.of(wants) is not none) == (count is 1 | 30)
}

test "each line has its own staple's label and measure, whatever the ranking" {
  var shelf = shelf_without([])
  shelf["oil"] = Staple { label: Label { name: "Oil", picture: :oil }, measure: :volume }
  lines = figure(shelf, [Want { ..flour, staple_id: "oil" }, flour], 100, none).lines
  expect lines.map(line => "{line.label.name} {line.label.picture.name} {line.measure.name}")
    == ["Oil oil volume", "Flour flour weight"]
}

test "a basket has a carrier bag only if its list asks for one, and the shop has a price" {
  (wants_bag, bag_price) = (each(false, true), each(none, BagPrice.of(20)))
  figured =
    ShoppingList { limit: 500, wants: [flour], wants_bag }.basket(shelf_without([]), bag_price)
  expect total(figured) == if wants_bag and bag_price is not none { 180 } else { 160 }
}

// ## Several packs

fn several(smallest: PackSize, preferred: PackSize) -> Want {
  Want { staple_id: "flour", smallest, preferred, is_one_pack: false }
}

fn shelf_of(prices: [(PackSize, Price)]) -> Shelf {
  var shelf = shelf_without([])
  shelf["flour"].packs = prices.map(((size, price)) => Pack { size, price })
  shelf
}

fn given(shelf: Shelf, want: Want, limit: Limit) -> Text {
  match figure(shelf, [want], limit, none).lines[0].outcome {
    :bought(it) => "{plain_spaces(packs_text(it.packs, :weight))} for {it.price}"
    :too_dear(price) => "from {price}"
    :unavailable => "sold out"
  }
}

test "an item gets up to six packs, in up to two sizes" {
  expect given(shelf_without([]), several(3000, 4000), 300) == "2 kg + 3 × 500 g for 295"
  expect given(shelf_without([1000, 2000]), several(3000, 4000), each(300, 1000))
    == "6 × 500 g for 270"
  expect given(shelf_without([1000, 2000]), several(4000, 4000), 1000) == "sold out"
}

test "of the choices with one amount, it's the cheapest, then the fewest packs, then the larger" {
  expect given(shelf_of([(1, 10), (2, 21)]), several(2, 2), 100) == "2 × 1 g for 20"
  expect given(shelf_of([(1, 10), (3, 30), (4, 40)]), several(6, 6), 100) == "2 × 3 g for 60"
  expect given(shelf_of([(2, 20), (3, 30), (4, 40)]), several(6, 6), 100) == "4 g + 2 g for 60"

  // 5 g + 2 × 3 g has the same largest pack, so the next one decides.
  expect given(shelf_of([(1, 1), (3, 3), (5, 5)]), several(11, 11), 100) == "2 × 5 g + 1 g for 11"
}

test "packs may add up to more than any price or size can be" {
  expect given(shelf_of([(1, 100_000)]), several(6, 6), 100_000) == "from 600000"
  expect given(shelf_of([(500_000, 2), (1_000_000, 5)]), several(1, 1_000_000), 100)
    == "2 × 500 kg for 4"
}

// Each pack's size, with the largest first, and their price.
data Handful { sizes: List<Int> = [], price: Int = 0 }

// This follows NOTES.md a pack at a time, and shares no steps with `offers`.
fn suitable_handfuls(packs: [Pack], want: Want) -> List<Handful> {
  var handfuls: List<Handful> = [Handful {}]
  for pack in reverse packs {
    if pack.is_sold_out { continue }
    handfuls = handfuls.flat_map(held => List.filled_by(7 - held.sizes.size, more => Handful {
      sizes: held.sizes + List.filled(more, Int(pack.size)),
      price: held.price + more * pack.price,
    }))
  }

  handfuls.filter(it => {
    Set.of(it.sizes).size <= 2
      and want.smallest <= it.sizes.sum() <= want.preferred
      and (it.sizes.size == 1 or not want.is_one_pack)
  })
}

// Also returns what's paid for a carrier bag, whose price is 0 if none is wanted.
fn model_basket(
  shelf: Shelf,
  wants: [Want],
  limit: Int,
  wanted_bag_price: Int,
) -> (List<Handful>, Int) {
  suitable = wants.map(want => suitable_handfuls(shelf[want.staple_id].packs, want))
  var chosen = List<Handful>()
  for handfuls in suitable {
    left = limit - chosen.sum(it => it.price)
    chosen.push(handfuls.filter(it => it.price <= left).min_by(it => it.price) else Handful {})
  }

  has_bag = chosen.any(it => not it.sizes.is_empty())
    and chosen.sum(it => it.price) + wanted_bag_price <= limit
  for_bag = if has_bag { wanted_bag_price } else { 0 }
  for at, handfuls in suitable {
    if chosen[at].sizes.is_empty() { continue }
    left = limit - for_bag - chosen.sum(it => it.price) + chosen[at].price
    var best = handfuls.filter(it => it.price <= left)
    amount = best.map(it => it.sizes.sum()).max()
    best.retain(it => it.sizes.sum() == amount)
    price = best.map(it => it.price).min()
    best.retain(it => it.price == price)
    count = best.map(it => Int(it.sizes.size)).min()
    best.retain(it => it.sizes.size == count)
    chosen[at] = best.max_by(it => copy it.sizes) else panic("it can pay for its cover")
  }

  (chosen, for_bag)
}

fn handful_in(line: Line) -> Handful {
  :bought(it) = line.outcome else return Handful {}
  sizes = it.packs.batches().flat_map(batch => List.filled(batch.count, Int(batch.size)))
  Handful { sizes, price: it.price }
}

// Prices stay close to the sizes, so that choices often tie.
test "a basket is the one that a plain model gives" (seed: u64) {
  var rng = random.new(seed), shelf = Map<Text, Staple>(), wants = List<Want>()
  for staple_id in ["a", "b", "c"] {
    var packs = List<Pack>()
    for size in 1..=8 {
      price = max(1, size + [-2, 0, 0, 0, 1][rng.below(5)])
      if rng.below(2) == 0 {
        packs.push(Pack { size, price, is_sold_out: rng.below(4) == 0 })
      }
    }

    shelf[staple_id] = Staple {
      label: Label { name: "Any", picture: :other },
      measure: :count,
      packs,
    }

    smallest = 1 + rng.below(16)
    wants.push(Want {
      staple_id,
      smallest,
      preferred: smallest + rng.below(24),
      is_one_pack: rng.below(4) == 0,
    })
  }

  limit = 1 + rng.below(70)
  for wanted_bag_price in [0, 1 + rng.below(12)] {
    Basket { lines, bag } = figure(shelf, wants, limit, BagPrice.of(wanted_bag_price))
    expect (lines.map(handful_in), Int(bag else 0))
      == model_basket(shelf, wants, limit, wanted_bag_price)
  }
}
