// Tells a customer how their basket has changed since they saved their list.
import ./basket { Basket, Line }
import ./filling { Outcome, Purchase }
import ./staples { BagPrice }
import ./wording { packs_text, unbroken_shillings }

pub fn describe(quoted: Basket, current: Basket) -> List<Text> {
  // They're told if, and only if, the carrier bag or some item's packs or price differ. A list
  // names each staple once.
  claim if quoted.lines.all_distinct(line => line.want.staple_id) {
    result.is_empty()
      == (quoted.bag == current.bag and every now in current.lines {
        every was in quoted.lines {
          was.want.staple_id != now.want.staple_id or is_same_purchase(was.outcome, now.outcome)
        }
      })
  }

  var news = current.lines.filter_map(line => {
    earlier = try quoted.lines.first_where(it => it.want.staple_id == line.want.staple_id)
    describe_line(earlier.outcome, line)
  })

  if describe_bag(quoted.bag, current.bag) is some(text) { news.push(text) }
  news
}

fn describe_bag(earlier: BagPrice?, later: BagPrice?) -> Text? {
  match (earlier, later) {
    (some(was), some(now)) if was != now =>
      "Carrier bag is now {unbroken_shillings(now)}, instead of {unbroken_shillings(was)}."
    (some(_), none) => "Carrier bag is no longer in the basket."
    (none, some(now)) => "Carrier bag is now in the basket: {unbroken_shillings(now)}."
    else => none
  }
}

fn describe_line(earlier: Outcome, line: Line) -> Text? {
  name = line.label.name
  match (earlier, line.outcome) {
    (:bought(was), :bought(now)) if was.packs == now.packs and was.price == now.price => none
    (:bought(was), :bought(now)) =>
      "{name} is now {purchase_text(now, line)}, instead of {purchase_text(was, line)}."
    (:bought(_), :too_dear(_)) => "{name} no longer fits the limit."
    (:bought(_), :unavailable) => "{name} has sold out in the sizes on the list."
    (_, :bought(now)) => "{name} is now in the basket: {purchase_text(now, line)}."
    else => none
  }
}

fn purchase_text(purchase: Purchase, line: Line) -> Text {
  "{packs_text(purchase.packs, line.measure)} for {unbroken_shillings(purchase.price)}"
}

spec fn is_same_purchase(earlier: Outcome, later: Outcome) -> Bool {
  :bought(was) = earlier else return later is not :bought(_)
  later is :bought(now) and now.packs == was.packs and now.price == was.price
}
