fn packs(prices: [(PackSize, Price)]) -> List<Choice> {
  prices.map(((size, price)) => Choice { packs: Packs.single(size), price })
}

fn flour() -> List<Choice> { packs([(500, 45), (1000, 85), (2000, 160)]) }
fn oil() -> List<Choice> { packs([(250, 90), (500, 170)]) }
fn salt() -> List<Choice> { packs([(200, 12), (500, 25)]) }

// The size that each item gets, or 0 if it's skipped.
fn sizes(offers: [List<Choice>], limit: Limit) -> List<Int> {
  fill(offers, limit, none).outcomes
    .map(outcome => if outcome is :bought(it) { it.packs.amount() } else { 0 })
}

test "as the limit falls, packs shrink before anything is dropped" {
  list = [flour(), oil(), salt()]
  expect sizes(list, 355) == [2000, 500, 500]
  expect sizes(list, 354) == [2000, 500, 200]
  expect sizes(list, 341) == [2000, 250, 500]
  expect sizes(list, 261) == [1000, 250, 500]
  expect sizes(list, 147) == [500, 250, 200]
  expect sizes(list, 146) == [500, 250, 0]
}

test "an item that's too dear doesn't block a cheaper one below it" {
  expect sizes([flour(), oil(), salt()], 60) == [500, 0, 200]
  expect fill([oil()], 89, none).outcomes == [:too_dear(90)]
}

test "money that can't cover a skipped item goes to upgrades" {
  expect sizes([flour(), oil()], 134) == [1000, 0]
}

test "rank decides who gets an upgrade" {
  expect sizes([flour(), oil()], 215) == [1000, 250]
  expect sizes([oil(), flour()], 215) == [500, 500]
}

test "a larger pack that costs no more is taken, and leaves room for the next item" {
  expect sizes([packs([(500, 50), (1000, 40)]), salt()], 52) == [1000, 200]
  expect sizes([packs([(500, 40), (1000, 40)])], 40) == [1000]
}

test "an empty list, and an item with no packs, cost nothing" {
  expect fill([], 100, none).outcomes.is_empty()
  expect fill([[], salt()], 12, none).outcomes
    == [:unavailable, :bought(Purchase { packs: Packs.single(200), price: 12, cover_price: 12 })]
}

// Each item's size, and then the bag's price. Either is 0 if it's left out.
fn with_bag(offers: [List<Choice>], limit: Limit) -> List<Int> {
  Filled { outcomes, bag } = fill(offers, limit, 20)
  outcomes.map(outcome => if outcome is :bought(it) { it.packs.amount() } else { 0 }) + [bag else 0]
}

test "as the limit falls, upgrades give way to a carrier bag, and the bag gives way to an item" {
  list = [flour(), oil(), salt()]
  expect with_bag(list, 375) == [2000, 500, 500, 20]
  expect with_bag(list, 374) == [2000, 500, 200, 20]
  expect with_bag(list, 167) == [500, 250, 200, 20]
  expect with_bag(list, 166) == [500, 250, 500, 0]
  expect with_bag(list, 147) == [500, 250, 200, 0]
  expect with_bag(list, 77) == [500, 0, 200, 20]
}

test "there's no carrier bag if no item is bought" {
  expect with_bag([oil()], 89) == [0, 0] and with_bag([[]], 89) == [0, 0]
}

type Few = Int where 1 <= it <= 4

// This tries every basket, and keeps the one that covers the highest ranks, and then has the
// largest packs at the highest ranks. It shares no steps with `fill`.
fn best_by_search(offers: [List<Choice>], limit: Int) -> List<Int> {
  var baskets: List<(List<Int>, Int)> = [([], 0)]
  for offered in offers {
    baskets = baskets.flat_map(((chosen, total)) => {
      [(chosen + [0], total)] + offered.map(it => (chosen + [it.packs.amount()], total + it.price))
    })
  }

  within_limit = baskets.filter(((_, total)) => total <= limit).map(((chosen, _)) => copy chosen)
  within_limit.max_by(chosen => (chosen.map(size => size > 0), copy chosen)) else []
}

test "it finds the same basket as a search of them all" (
  prices: List<List<(Few, Few)>>,
  limit: u8,
) {
  offers = prices[..min(prices.size, 4)].map(item => {
    item.first_items(5).map(((size, price)) => Choice { packs: Packs.single(size), price })
  })

  expect sizes(offers, limit % 14 + 1) == best_by_search(offers, limit % 14 + 1)
}
