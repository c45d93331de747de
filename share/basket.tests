import ./staples { Pack, Staple }

pub fn shelf_without(sold_out: [PackSize]) -> Shelf {
  prices: List<(PackSize, staples.Price)> = [(500, 45), (1000, 85), (2000, 160), (5000, 390)]
  packs = prices.map(((size, price)) => Pack { size, price, is_sold_out: sold_out.has(size) })
  var shelf = Map<Text, Staple>()
  shelf["flour"] = Staple {
    label: Label { name: "Flour", picture: :flour },
    measure: :weight,
    packs,
  }

  shelf
}

pub const flour = Want { staple_id: "flour", smallest: 1000, preferred: 2000 }

fn outcome(shelf: Shelf, limit: Limit) -> Outcome { figure(shelf, [flour], limit)[0].outcome }

fn size_bought(shelf: Shelf, limit: Limit) -> Int {
  if outcome(shelf, limit) is :bought(it) { it.packs.amount() } else { 0 }
}

test "a size is never below the smallest or above the preferred" {
  expect size_bought(shelf_without([]), 1000) == 2000
  expect outcome(shelf_without([]), 84) == :too_dear(85)
}

test "another size in the range stands in for one that's sold out" {
  expect size_bought(shelf_without([2000]), 1000) == 1000
  expect size_bought(shelf_without([1000]), 160) == 2000
  expect outcome(shelf_without([1000]), 159) == :too_dear(160)
  expect outcome(shelf_without([1000, 2000]), 1000) == :unavailable
}

test "a staple that's off the shelf, or was never on it, is left out" {
  var shelf = shelf_without([])
  shelf["flour"].is_listed = false
  expect outcome(shelf, 1000) == :unavailable and outcome(Map(), 1000) == :unavailable
}

test "a list has from 1 to 30 items" {
  count = each(0, 1, 30, 31)
  wants = List.filled_by(count, i => Want { ..flour, staple_id: "{i}" })
  expect (Wants.of(wants) is not none) == (count is 1 | 30)
}

test "each line has its own staple's label and measure, whatever the ranking" {
  var shelf = shelf_without([])
  shelf["oil"] = Staple { label: Label { name: "Oil", picture: :oil }, measure: :volume }
  lines = figure(shelf, [Want { ..flour, staple_id: "oil" }, flour], 100)
  expect lines.map(line => "{line.label.name} {line.label.picture.name} {line.measure.name}")
    == ["Oil oil volume", "Flour flour weight"]
}
