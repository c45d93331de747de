// What a higher limit would buy, which a customer is told as they write their list.
import ./basket { Basket, Line, Want, figure, offers, suits }
import ./choices { Choice }
import ./filling { Limit, Outcome, cost, cover_cost, fill }
import ./staples { BagPrice, Shelf }

pub type Step = cover_all(Limit) | upgrade_all(Limit)

// The next limit that's worth having, unless it's more than a limit can be. `current` is 0 until
// the customer has given one. Each step pays for any carrier bag too.
pub fn next_step(shelf: Shelf, wants: [Want], current: Int, wanted_bag_price: BagPrice?) -> Step? {
  claim if result is some(:cover_all(advised)) {
    advised > current and every limit: Limit {
      covers_all(figure(shelf, wants, limit, wanted_bag_price), wanted_bag_price)
        == (limit >= advised)
    }
  }

  claim if result is some(:upgrade_all(advised)) {
    advised > current and every limit: Limit {
      is_in_full(shelf, figure(shelf, wants, limit, wanted_bag_price), wanted_bag_price)
        == (limit >= advised)
    }
  }

  to_cover = cost_to_cover(shelf, wants, wanted_bag_price)
  if current < to_cover { return Step.cover_all(try Limit.of(to_cover)) }
  in_full = cost_in_full(shelf, wants, wanted_bag_price)
  if current < in_full { Step.upgrade_all(try Limit.of(in_full)) } else { none }
}

// The lowest limit at which nothing is skipped for want of money.
fn cost_to_cover(shelf: Shelf, wants: [Want], wanted_bag_price: BagPrice?) -> Int {
  claim every limit: Limit {
    covers_all(figure(shelf, wants, limit, wanted_bag_price), wanted_bag_price) == (limit >= result)
  }

  by_item = wants.map(want => offers(shelf, want))
  needed = with_bag(by_item.sum(lowest_price), wanted_bag_price)
  prove every limit: Limit {
    covers_all(figure(shelf, wants, limit, wanted_bag_price), wanted_bag_price) == (limit >= needed)
  } by {
    cheapest_choices_cover(by_item, limit, wanted_bag_price)
  }

  needed
}

// The lowest limit at which every item has the largest amount that suits it.
fn cost_in_full(shelf: Shelf, wants: [Want], wanted_bag_price: BagPrice?) -> Int {
  claim every limit: Limit {
    is_in_full(shelf, figure(shelf, wants, limit, wanted_bag_price), wanted_bag_price)
      == (limit >= result)
  }

  by_item = wants.map(want => offers(shelf, want))
  needed = with_bag(by_item.sum(price_of_largest), wanted_bag_price)
  prove every limit: Limit {
    is_in_full(shelf, figure(shelf, wants, limit, wanted_bag_price), wanted_bag_price)
      == (limit >= needed)
  } by {
    largest_choices_fill(by_item, limit, wanted_bag_price)
    spec outcomes = fill(by_item, limit, wanted_bag_price).outcomes
    spec figured = figure(shelf, wants, limit, wanted_bag_price)
    prove basket.covers_total(figured) == outcomes.sum(cover_cost)
    prove every i in 0..wants.size {
      is_largest(shelf, figured.lines[i]) == has_largest(by_item[i], outcomes[i])
    }
  }

  needed
}

// With no item in stock, there's no bag at any limit.
fn with_bag(for_items: Int, wanted_bag_price: BagPrice?) -> Int {
  if for_items == 0 { 0 } else { for_items + (wanted_bag_price else 0) }
}

fn lowest_price(offered: [Choice]) -> Int { offered.min_by(choice => choice.price)?.price else 0 }

fn price_of_largest(offered: [Choice]) -> Int {
  offered.max_by(choice => choice.merit())?.price else 0
}

spec fn covers_all(figured: Basket, wanted_bag_price: BagPrice?) -> Bool {
  has_its_bag(figured, wanted_bag_price)
    and every line in figured.lines { line.outcome is not :too_dear(_) }
}

spec fn is_in_full(shelf: Shelf, figured: Basket, wanted_bag_price: BagPrice?) -> Bool {
  has_its_bag(figured, wanted_bag_price) and every line in figured.lines { is_largest(shelf, line) }
}

spec fn is_largest(shelf: Shelf, line: Line) -> Bool {
  every choice: Choice {
    if suits(shelf, line.want, choice) {
      line.outcome is :bought(it) and it.packs.amount() >= choice.packs.amount()
    }
  }
}

spec fn has_its_bag(figured: Basket, wanted_bag_price: BagPrice?) -> Bool {
  figured.bag == wanted_bag_price or basket.covers_total(figured) == 0
}

// ## Proofs

spec fn has_largest(offered: [Choice], outcome: Outcome) -> Bool {
  every choice in offered {
    outcome is :bought(it) and it.packs.amount() >= choice.packs.amount()
  }
}

spec fn pays_for(limit: Limit, for_items: Int, wanted_bag_price: BagPrice?) -> Bool {
  for_items == 0 or limit >= for_items + (wanted_bag_price else 0)
}

proof fn cheapest_choices_cover(
  by_item: [List<Choice>],
  limit: Limit,
  wanted_bag_price: BagPrice?,
) {
  spec outcomes = fill(by_item, limit, wanted_bag_price).outcomes
  spec has_bag =
    fill(by_item, limit, wanted_bag_price).bag == wanted_bag_price or outcomes.sum(cover_cost) == 0
  claim (has_bag and every outcome in outcomes { outcome is not :too_dear(_) })
    == pays_for(limit, by_item.sum(lowest_price), wanted_bag_price)

  prove every i in 0..by_item.size { cover_cost(outcomes[i]) <= lowest_price(by_item[i]) }
  sums_compare(outcomes, cover_cost, by_item, lowest_price)
  if every outcome in outcomes { outcome is not :too_dear(_) } {
    prove every i in 0..by_item.size { cover_cost(outcomes[i]) == lowest_price(by_item[i]) }
    prove outcomes.sum(cover_cost) <= limit
  }
}

proof fn largest_choices_fill(by_item: [List<Choice>], limit: Limit, wanted_bag_price: BagPrice?) {
  spec outcomes = fill(by_item, limit, wanted_bag_price).outcomes
  spec has_bag =
    fill(by_item, limit, wanted_bag_price).bag == wanted_bag_price or outcomes.sum(cover_cost) == 0
  claim (has_bag and every i in 0..by_item.size { has_largest(by_item[i], outcomes[i]) })
    == pays_for(limit, by_item.sum(price_of_largest), wanted_bag_price)

  // A smaller amount is only kept if the largest costs more.
  prove every i in 0..by_item.size { cost(outcomes[i]) <= price_of_largest(by_item[i]) }
  sums_compare(outcomes, cost, by_item, price_of_largest)
  sums_compare(outcomes, cover_cost, by_item, price_of_largest)
  if outcomes.sum(cover_cost) == 0 {
    prove every outcome in outcomes { cover_cost(outcome) == 0 }
    prove every outcome in outcomes { cost(outcome) == 0 }
    prove outcomes.sum(cost) == 0
  }

  if every i in 0..by_item.size { has_largest(by_item[i], outcomes[i]) } {
    prove every i in 0..by_item.size { cost(outcomes[i]) == price_of_largest(by_item[i]) }
    prove outcomes.sum(cost) == by_item.sum(price_of_largest)
  }

  if pays_for(limit, by_item.sum(price_of_largest), wanted_bag_price) {
    prove has_bag
    prove every i in 0..by_item.size { has_largest(by_item[i], outcomes[i]) }
  }
}

// If no item costs more than its `most`, then neither do all of them, nor all but one.
proof fn sums_compare(
  outcomes: [Outcome],
  paid: fn(Outcome) -> Int,
  by_item: [List<Choice>],
  most: fn(List<Choice>) -> Int,
) {
  require outcomes.size == by_item.size
  require every i in 0..by_item.size { paid(outcomes[i]) <= most(by_item[i]) }
  claim outcomes.sum(paid) <= by_item.sum(most)
  claim every i in 0..by_item.size {
    outcomes.sum(paid) - paid(outcomes[i]) <= by_item.sum(most) - most(by_item[i])
  }

  claim if every i in 0..by_item.size { paid(outcomes[i]) == most(by_item[i]) } {
    outcomes.sum(paid) == by_item.sum(most)
  }

  if by_item.size > 0 {
    sums_compare(outcomes[..outcomes.size - 1], paid, by_item[..by_item.size - 1], most)
  }
}
