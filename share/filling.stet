// Shares a spending limit among ranked items. It first covers each with its cheapest pack, and then
// upgrades them with what's left. This knows only packs and money, and basket.stet supplies those.
import ./staples { Pack, PackSize, Price }

pub type Limit = Int where 1 <= it <= 100_000, "Enter a limit from 1 to 100,000 whole shillings."

// `cover_price` is what the item would have cost if it hadn't been upgraded.
pub data Purchase { size: PackSize, price: Price, cover_price: Price }

pub type Outcome = bought(Purchase) | too_dear(cheapest: Price) | unavailable

pub fn cost(outcome: Outcome) -> Int {
  if outcome is :bought(it) { it.price } else { 0 }
}

pub fn cover_cost(outcome: Outcome) -> Int {
  if outcome is :bought(it) { it.cover_price } else { 0 }
}

// `offers` has the packs that would suit each item, with the item that's needed most first.
pub fn fill(offers: [List<Pack>], limit: Limit) -> List<Outcome> {
  claim result.size == offers.size
  claim result.sum(cost) <= limit

  // Items are covered in rank order, from what the covers above them leave.
  claim every i in 0..offers.size {
    is_covered(offers[i], result[i], limit - result[..i].sum(cover_cost))
  }

  // They're upgraded in rank order too, from what's left after every cover and the upgrades above.
  claim every i in 0..offers.size {
    is_upgraded(offers[i], result[i], limit - result.sum(cover_cost) - result[..i].sum(extra_cost))
  }

  // Nobody goes without an item that they could have had by giving up their upgrades.
  claim every i in 0..offers.size {
    result[i] is :bought(_)
      or every pack in offers[i] { result.sum(cover_cost) + pack.price > limit }
  }

  // Nobody is left with change that would have bought a larger pack.
  claim every i in 0..offers.size { is_maxed(offers[i], result[i], limit - result.sum(cost)) }

  covers = cover_all(offers, limit)
  var outcomes = List<Outcome>(), left = limit - covers.sum(cover_cost)
  for at, covered in covers {
    invariant outcomes.size == at and outcomes.sum(cover_cost) == covers[..at].sum(cover_cost)
    invariant outcomes.sum(cost) == outcomes.sum(cover_cost) + outcomes.sum(extra_cost)
    invariant 0 <= left == limit - covers.sum(cover_cost) - outcomes.sum(extra_cost)
    invariant every i in 0..at {
      is_covered(offers[i], outcomes[i], limit - outcomes[..i].sum(cover_cost))
    }

    invariant every i in 0..at {
      is_upgraded(
        offers[i],
        outcomes[i],
        limit - covers.sum(cover_cost) - outcomes[..i].sum(extra_cost),
      )
    }

    invariant every i in 0..at { is_maxed(offers[i], outcomes[i], left) }

    outcome = upgrade(offers[at], covered, left)
    left -= extra_cost(outcome)
    outcomes.push(outcome)
  }

  outcomes
}

fn cover_all(offers: [List<Pack>], limit: Limit) -> List<Outcome> {
  claim result.size == offers.size and result.sum(cover_cost) <= limit
  claim every i in 0..offers.size {
    is_covered(offers[i], result[i], limit - result[..i].sum(cover_cost))
  }

  claim every i in 0..offers.size { is_plain(offers[i], result[i]) }

  var covers = List<Outcome>(), left: Int = limit
  for at, packs in offers {
    invariant covers.size == at and 0 <= left == limit - covers.sum(cover_cost)

    outcome = cover(packs, left)
    left -= cover_cost(outcome)
    covers.push(outcome)
  }

  covers
}

// The cheapest pack is nearly always the smallest. When it isn't, taking the smallest could crowd
// out a lower item for nothing.
fn cover(packs: [Pack], left: Int) -> Outcome {
  claim is_covered(packs, result, left) and is_plain(packs, result)

  Pack { size, price, .. } = packs.min_by(pack => pack.price) else return :unavailable
  if price <= left {
    :bought(Purchase { size, price, cover_price: price })
  } else {
    :too_dear(price)
  }
}

fn upgrade(packs: [Pack], covered: Outcome, left: Int) -> Outcome {
  proved require left >= 0 and is_plain(packs, covered)
  claim is_upgraded(packs, result, left)
  claim if covered is :bought(was) {
    result is :bought(it) and it.cover_price == was.cover_price
  } else {
    result == covered
  }

  :bought(purchase) = covered else return covered
  var best = purchase
  for pack in packs {
    if pack.size > best.size and pack.price - best.cover_price <= left {
      best = Purchase { ..best, size: pack.size, price: pack.price }
    }
  }

  :bought(best)
}

pub fn extra_cost(outcome: Outcome) -> Int { cost(outcome) - cover_cost(outcome) }

// An item is bought if, and only if, `left` pays for its cheapest pack.
pub spec fn is_covered(packs: [Pack], outcome: Outcome, left: Int) -> Bool {
  match outcome {
    :bought(it) => is_lowest_price(packs, it.cover_price) and it.cover_price <= left
    :too_dear(price) => is_lowest_price(packs, price) and price > left
    :unavailable => packs.is_empty()
  }
}

// An item that's bought gets the largest of its packs that `left` pays the difference for.
pub spec fn is_upgraded(packs: [Pack], outcome: Outcome, left: Int) -> Bool {
  :bought(it) = outcome else return true
  has_pack(packs, it)
    and it.price - it.cover_price <= left
    and every pack in packs { pack.size <= it.size or pack.price - it.cover_price > left }
}

pub spec fn is_lowest_price(packs: [Pack], price: Int) -> Bool {
  (any pack in packs { pack.price == price }) and every pack in packs { price <= pack.price }
}

// `change` doesn't pay the difference for any larger pack.
pub spec fn is_maxed(packs: [Pack], outcome: Outcome, change: Int) -> Bool {
  :bought(it) = outcome else return true
  every pack in packs { pack.size <= it.size or pack.price - it.price > change }
}

// The item hasn't been upgraded yet.
spec fn is_plain(packs: [Pack], outcome: Outcome) -> Bool {
  if outcome is :bought(it) { has_pack(packs, it) and it.price == it.cover_price }
}

pub spec fn has_pack(packs: [Pack], purchase: Purchase) -> Bool {
  any pack in packs { pack.size == purchase.size and pack.price == purchase.price }
}
