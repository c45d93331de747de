// Tells a customer how their basket has changed since they saved their list.
import ./basket { Line }
import ./filling { Outcome, Purchase }
import ./wording { shillings, size_text }

pub fn describe(quoted: [Line], current: [Line]) -> List<Text> {
  // They're told if, and only if, some item's pack or price differs. A list names each staple once.
  claim if quoted.all_distinct(line => line.want.staple_id) {
    result.is_empty() == every now in current {
      every was in quoted {
        was.want.staple_id != now.want.staple_id or is_same_pack(was.outcome, now.outcome)
      }
    }
  }

  current.filter_map(line => {
    earlier = try quoted.first_where(it => it.want.staple_id == line.want.staple_id)
    describe_line(earlier.outcome, line)
  })
}

fn describe_line(earlier: Outcome, line: Line) -> Text? {
  name = line.label.name
  match (earlier, line.outcome) {
    (:bought(was), :bought(now)) if was.size == now.size and was.price == now.price => none
    (:bought(was), :bought(now)) =>
      "{name} is now {pack_text(now, line)}, instead of {pack_text(was, line)}."
    (:bought(_), :too_dear(_)) => "{name} no longer fits the limit."
    (:bought(_), :unavailable) => "{name} has sold out in the sizes on the list."
    (_, :bought(now)) => "{name} is now in the basket: {pack_text(now, line)}."
    else => none
  }
}

fn pack_text(purchase: Purchase, line: Line) -> Text {
  "{size_text(purchase.size, line.measure)} for {shillings(purchase.price)}"
}

spec fn is_same_pack(earlier: Outcome, later: Outcome) -> Bool {
  :bought(was) = earlier else return later is not :bought(_)
  later is :bought(now) and now.size == was.size and now.price == was.price
}
