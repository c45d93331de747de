// What a higher limit would buy, which a customer is told as they write their list.
import ./basket { Line, Want, figure, offers, suits }
import ./filling { Limit, Outcome, cost, cover_cost, fill }
import ./staples { Pack, Shelf }

pub type Step = cover_all(Limit) | upgrade_all(Limit)

// The next limit that's worth having, unless it's more than a limit can be. `current` is 0 until
// the customer has given one.
pub fn next_step(shelf: Shelf, wants: [Want], current: Int) -> Step? {
  claim if result is some(:cover_all(advised)) {
    advised > current and every limit: Limit {
      covers_all(figure(shelf, wants, limit)) == (limit >= advised)
    }
  }

  claim if result is some(:upgrade_all(advised)) {
    advised > current and every limit: Limit {
      is_in_full(shelf, figure(shelf, wants, limit)) == (limit >= advised)
    }
  }

  to_cover = cost_to_cover(shelf, wants)
  if current < to_cover { return Step.cover_all(try Limit.of(to_cover)) }
  in_full = cost_in_full(shelf, wants)
  if current < in_full { Step.upgrade_all(try Limit.of(in_full)) } else { none }
}

// The lowest limit at which nothing is skipped for want of money.
fn cost_to_cover(shelf: Shelf, wants: [Want]) -> Int {
  claim every limit: Limit { covers_all(figure(shelf, wants, limit)) == (limit >= result) }

  choices = wants.map(want => offers(shelf, want))
  needed = choices.sum(lowest_price)
  prove every limit: Limit { covers_all(figure(shelf, wants, limit)) == (limit >= needed) } by {
    cheapest_packs_cover(choices, limit)
  }

  needed
}

// The lowest limit at which every item has the largest pack that suits it.
fn cost_in_full(shelf: Shelf, wants: [Want]) -> Int {
  claim every limit: Limit {
    is_in_full(shelf, figure(shelf, wants, limit)) == (limit >= result)
  }

  choices = wants.map(want => offers(shelf, want))
  needed = choices.sum(price_of_largest)
  prove every limit: Limit {
    is_in_full(shelf, figure(shelf, wants, limit)) == (limit >= needed)
  } by {
    largest_packs_fill(choices, limit)
  }

  needed
}

fn lowest_price(packs: [Pack]) -> Int { packs.min_by(pack => pack.price)?.price else 0 }
fn price_of_largest(packs: [Pack]) -> Int { packs.max_by(pack => pack.size)?.price else 0 }

spec fn covers_all(lines: [Line]) -> Bool {
  every line in lines { line.outcome is not :too_dear(_) }
}

spec fn is_in_full(shelf: Shelf, lines: [Line]) -> Bool {
  every line in lines {
    every pack: Pack {
      if suits(shelf, line.want, pack) { line.outcome is :bought(it) and it.size >= pack.size }
    }
  }
}

// ## Proofs

spec fn has_largest(packs: [Pack], outcome: Outcome) -> Bool {
  every pack in packs { outcome is :bought(it) and it.size >= pack.size }
}

proof fn cheapest_packs_cover(choices: [List<Pack>], limit: Limit) {
  spec outcomes = fill(choices, limit)
  claim (every outcome in outcomes { outcome is not :too_dear(_) })
    == (limit >= choices.sum(lowest_price))

  prove every i in 0..choices.size { cover_cost(outcomes[i]) <= lowest_price(choices[i]) }
  sums_compare(outcomes, cover_cost, choices, lowest_price)
  if every outcome in outcomes { outcome is not :too_dear(_) } {
    prove every i in 0..choices.size { cover_cost(outcomes[i]) == lowest_price(choices[i]) }
    prove outcomes.sum(cover_cost) <= limit
  }
}

proof fn largest_packs_fill(choices: [List<Pack>], limit: Limit) {
  require every packs in choices {
    every a in packs {
      every b in packs { a.size != b.size or a == b }
    }
  }

  spec outcomes = fill(choices, limit)
  claim (every i in 0..choices.size { has_largest(choices[i], outcomes[i]) })
    == (limit >= choices.sum(price_of_largest))

  // A smaller pack is only kept if the largest costs more.
  prove every i in 0..choices.size { cost(outcomes[i]) <= price_of_largest(choices[i]) }
  sums_compare(outcomes, cost, choices, price_of_largest)
  sums_compare(outcomes, cover_cost, choices, price_of_largest)
}

// If no item costs more than its `most`, then neither do all of them, nor all but one.
proof fn sums_compare(
  outcomes: [Outcome],
  paid: fn(Outcome) -> Int,
  choices: [List<Pack>],
  most: fn(List<Pack>) -> Int,
) {
  require outcomes.size == choices.size
  require every i in 0..choices.size { paid(outcomes[i]) <= most(choices[i]) }
  claim outcomes.sum(paid) <= choices.sum(most)
  claim every i in 0..choices.size {
    outcomes.sum(paid) - paid(outcomes[i]) <= choices.sum(most) - most(choices[i])
  }

  claim if every i in 0..choices.size { paid(outcomes[i]) == most(choices[i]) } {
    outcomes.sum(paid) == choices.sum(most)
  }

  if choices.size > 0 {
    sums_compare(outcomes[..outcomes.size - 1], paid, choices[..choices.size - 1], most)
  }
}
