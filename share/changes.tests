import ./basket { Want }
import ./choices { Packs }
import ./staples { Label, PackSize, Price }
import ./wording { plain_spaces }

fn sugar(outcome: Outcome) -> Basket {
  want = Want { staple_id: "sugar", smallest: 500, preferred: 1000 }
  label = Label { name: "Sugar", picture: :sugar }
  Basket { lines: [Line { want, label, measure: :weight, outcome }] }
}

fn bought(size: PackSize, price: Price, cover_price: Price = 85) -> Outcome {
  :bought(Purchase { packs: Packs.single(size), price, cover_price })
}

fn news(was: Outcome, now: Outcome) -> Text {
  plain_spaces(describe(sugar(was), sugar(now)).join(""))
}

test "each change to what's in the bag, or to its price, is described" {
  expect news(bought(1000, 165), bought(500, 85))
    == "Sugar is now 500 g for KSh 85, instead of 1 kg for KSh 165."
  expect news(bought(500, 85), bought(500, 90))
    == "Sugar is now 500 g for KSh 90, instead of 500 g for KSh 85."
  expect news(bought(500, 85), :too_dear(165)) == "Sugar no longer fits the limit."
  expect news(bought(500, 85), :unavailable) == "Sugar has sold out in the sizes on the list."
  expect news(:unavailable, bought(500, 85)) == "Sugar is now in the basket: 500 g for KSh 85."
}

test "a change that makes no difference to the bag isn't mentioned" {
  expect news(bought(1000, 165), bought(1000, 165, cover_price: 165)) == ""
  expect news(:too_dear(85), :unavailable) == ""
}

test "a notice can't wrap between KSh and its figure" {
  [notice] = describe(sugar(bought(1000, 1650)), sugar(bought(500, 85))) else panic("it's news")
  expect notice.replace("\u{a0}", "_")
    == "Sugar is now 500_g for KSh_85, instead of 1_kg for KSh_1,650."
}

test "news of the carrier bag comes last, with KSh kept beside each figure" {
  (was, now, told) = each(
    (20, 30, "Carrier bag is now KSh_30, instead of KSh_20."),
    (20, 0, "Carrier bag is no longer in the basket."),
    (0, 20, "Carrier bag is now in the basket: KSh_20."),
    (20, 20, "Sugar no longer fits the limit."),
  )
  quoted = Basket { ..sugar(bought(500, 85)), bag: BagPrice.of(was) }
  current = Basket { ..sugar(:too_dear(165)), bag: BagPrice.of(now) }
  expect describe(quoted, current).last()?.replace("\u{a0}", "_") == told
}
