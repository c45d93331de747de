// Shares a spending limit among ranked items. It first covers each with its cheapest choice, then
// pays for any carrier bag, and upgrades them with what's left. This knows only choices and money,
// which basket.stet supplies.
import bytes { Bytes }
import ./choices { Choice, ChoicePrice, Packs }
import ./staples { BagPrice, PackSize, Price }

pub type Limit = Int where 1 <= it <= 100_000, "Enter a limit from 1 to 100,000 whole shillings."

// `cover_price` is what the item would have cost if it hadn't been upgraded.
pub data Purchase { packs: Packs, price: ChoicePrice, cover_price: ChoicePrice }

pub fn Purchase.choice(self) -> Choice { Choice { packs: @packs, price: @price } }

pub Purchase is Bytes<bytes.InStore> {
  version = 2
  fn upgrade(take old: PurchaseV1) -> Purchase {
    Purchase { packs: Packs.single(old.size), price: old.price, cover_price: old.cover_price }
  }
}

// As it was saved when an item only ever got one pack.
data PurchaseV1 { size: PackSize, price: Price, cover_price: Price }
pub PurchaseV1 is Bytes<bytes.InStore>

pub type Outcome = bought(Purchase) | too_dear(cheapest: ChoicePrice) | unavailable

pub fn cost(outcome: Outcome) -> Int {
  if outcome is :bought(it) { it.price } else { 0 }
}

pub fn cover_cost(outcome: Outcome) -> Int {
  if outcome is :bought(it) { it.cover_price } else { 0 }
}

// `bag` is what the carrier bag costs, if there is one.
pub data Filled { outcomes: List<Outcome>, bag: BagPrice? }

// `offers` has the choices that would suit each item, with the item that's needed most first.
pub fn fill(offers: [List<Choice>], limit: Limit, wanted_bag_price: BagPrice?) -> Filled {
  claim result.outcomes.size == offers.size
  claim result.outcomes.sum(cost) + (result.bag else 0) <= limit

  // Items are covered in rank order, from what the covers above them leave.
  claim every i in 0..offers.size {
    is_covered(offers[i], result.outcomes[i], limit - result.outcomes[..i].sum(cover_cost))
  }

  // The bag comes next, if there's something to put in it and the covers leave enough.
  claim result.bag
    == if 0 < result.outcomes.sum(cover_cost) <= limit - (wanted_bag_price else 0) {
      wanted_bag_price
    } else {
      none
    }

  // Items are upgraded in rank order too, from what's left after every cover, the bag and the
  // upgrades above.
  claim every i in 0..offers.size {
    is_upgraded(
      offers[i],
      result.outcomes[i],
      limit
        - result.outcomes.sum(cover_cost)
        - (result.bag else 0)
        - result.outcomes[..i].sum(extra_cost),
    )
  }

  // Nobody goes without an item that they could have had by giving up their upgrades and their bag.
  claim every i in 0..offers.size {
    result.outcomes[i] is :bought(_)
      or every choice in offers[i] { result.outcomes.sum(cover_cost) + choice.price > limit }
  }

  // Nobody is left with change that would have bought a larger amount.
  claim every i in 0..offers.size {
    is_maxed(offers[i], result.outcomes[i], limit - result.outcomes.sum(cost) - (result.bag else 0))
  }

  covers = cover_all(offers, limit)
  bag = bag_for(covers, limit, wanted_bag_price)
  for_upgrades = limit - covers.sum(cover_cost) - (bag else 0)
  var outcomes = List<Outcome>(), left = for_upgrades
  for at, covered in covers {
    invariant outcomes.size == at and outcomes.sum(cover_cost) == covers[..at].sum(cover_cost)
    invariant outcomes.sum(cost) == outcomes.sum(cover_cost) + outcomes.sum(extra_cost)
    invariant 0 <= left == for_upgrades - outcomes.sum(extra_cost)

    // An upgrade leaves each item's cover as it was.
    invariant every i in 0..at {
      is_covered(offers[i], outcomes[i], limit - outcomes[..i].sum(cover_cost))
    }

    invariant every i in 0..at {
      is_upgraded(offers[i], outcomes[i], for_upgrades - outcomes[..i].sum(extra_cost))
    }

    invariant every i in 0..at { is_maxed(offers[i], outcomes[i], left) }

    outcome = upgrade(offers[at], covered, left)
    left -= extra_cost(outcome)
    outcomes.push(outcome)
  }

  Filled { outcomes, bag }
}

fn cover_all(offers: [List<Choice>], limit: Limit) -> List<Outcome> {
  claim result.size == offers.size and result.sum(cover_cost) <= limit
  claim every i in 0..offers.size {
    is_covered(offers[i], result[i], limit - result[..i].sum(cover_cost))
  }

  claim every i in 0..offers.size { is_plain(offers[i], result[i]) }

  var covers = List<Outcome>(), left: Int = limit
  for at, offered in offers {
    invariant covers.size == at and 0 <= left == limit - covers.sum(cover_cost)

    outcome = cover(offered, left)
    left -= cover_cost(outcome)
    covers.push(outcome)
  }

  covers
}

// The cheapest choice is nearly always the smallest. When it isn't, taking the smallest could crowd
// out a lower item for nothing.
fn cover(offered: [Choice], left: Int) -> Outcome {
  claim is_covered(offered, result, left) and is_plain(offered, result)

  Choice { packs, price } = offered.min_by(choice => choice.price) else return :unavailable
  if price <= left {
    :bought(Purchase { packs, price, cover_price: price })
  } else {
    :too_dear(price)
  }
}

// A bag may take the place of an upgrade, but never of an item.
fn bag_for(covers: [Outcome], limit: Limit, wanted_bag_price: BagPrice?) -> BagPrice? {
  price = try wanted_bag_price
  spent = covers.sum(cover_cost)
  if spent > 0 and spent + price <= limit { price } else { none }
}

fn upgrade(offered: [Choice], covered: Outcome, left: Int) -> Outcome {
  proved require left >= 0 and is_plain(offered, covered)
  claim is_upgraded(offered, result, left)
  claim if covered is :bought(was) {
    result is :bought(it) and it.cover_price == was.cover_price
  } else {
    result == covered
  }

  :bought(purchase) = covered else return covered
  var best = purchase
  for choice in offered {
    if choice.price - best.cover_price <= left and choice.merit() > best.choice().merit() {
      best = Purchase { ..best, packs: choice.packs, price: choice.price }
    }
  }

  :bought(best)
}

pub fn extra_cost(outcome: Outcome) -> Int { cost(outcome) - cover_cost(outcome) }

// An item is bought if, and only if, `left` pays for its cheapest choice.
pub spec fn is_covered(offered: [Choice], outcome: Outcome, left: Int) -> Bool {
  match outcome {
    :bought(it) => is_lowest_price(offered, it.cover_price) and it.cover_price <= left
    :too_dear(price) => is_lowest_price(offered, price) and price > left
    :unavailable => offered.is_empty()
  }
}

// An item that's bought gets the best of its choices that `left` pays the difference for.
pub spec fn is_upgraded(offered: [Choice], outcome: Outcome, left: Int) -> Bool {
  :bought(it) = outcome else return true
  offered.has(it.choice()) and it.price - it.cover_price <= left and every choice in offered {
    not is_better(choice, it.choice()) or choice.price - it.cover_price > left
  }
}

// This is written apart from `Choice.merit`, so that it checks it.
pub spec fn is_better(choice: Choice, other: Choice) -> Bool {
  (these, those) = (choice.packs, other.packs)
  if these.amount() != those.amount() { return these.amount() > those.amount() }
  if choice.price != other.price { return choice.price < other.price }
  if these.count() != those.count() { return these.count() < those.count() }
  if these.largest.size != those.largest.size { return these.largest.size > those.largest.size }
  these.largest.count > those.largest.count
}

pub spec fn is_lowest_price(offered: [Choice], price: Int) -> Bool {
  (any choice in offered { choice.price == price })
    and every choice in offered { price <= choice.price }
}

// `change` doesn't pay the difference for any larger amount.
pub spec fn is_maxed(offered: [Choice], outcome: Outcome, change: Int) -> Bool {
  :bought(it) = outcome else return true
  every choice in offered {
    choice.packs.amount() <= it.packs.amount() or choice.price - it.price > change
  }
}

// The item hasn't been upgraded yet.
spec fn is_plain(offered: [Choice], outcome: Outcome) -> Bool {
  if outcome is :bought(it) { offered.has(it.choice()) and it.price == it.cover_price }
}
