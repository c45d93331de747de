// A customer's list, and the basket that it gives from a shelf. The server and the page both figure
// it with this code, so a preview is the basket that's ordered, unless the shelf changes in
// between.
import json { Json }
import ./choices { Choice }
import ./filling { Filled, Limit, Outcome, cost, cover_cost }
import ./staples { BagPrice, Label, Measure, PackSize, Shelf }

pub const max_wants = 30

// Any amount from `smallest` to `preferred` will do, even in a size that the shop adds later.
pub data Want {
  key staple_id: Text,
  smallest: PackSize,
  preferred: PackSize,
  is_one_pack: Bool = true,  // The default is for lists that were saved before there was a switch.
} where smallest <= preferred, "The smallest size can't be larger than the preferred one."

pub type Wants = List<Want>
  where 1 <= it.size <= max_wants and names_each_once(it), "List from 1 to 30 different items."

fn names_each_once(wants: [Want]) -> Bool {
  wants.all(want => wants.count(other => other.staple_id == want.staple_id) == 1)
}

pub type Note = Text where it.char_count() <= 200, "Keep it to 200 characters."

// All that a customer decides about an order.
pub data ShoppingList { limit: Limit, wants: Wants, note: Note = "", wants_bag: Bool = false }

pub ShoppingList is Json

pub fn ShoppingList.basket(self, shelf: Shelf, bag_price: BagPrice?) -> Basket {
  claim result == figure(shelf, @wants, @limit, if @wants_bag { bag_price } else { none })

  // Nobody pays for a bag that they didn't ask for.
  claim result.bag is none or (@wants_bag and result.bag == bag_price)

  figure(shelf, @wants, @limit, if @wants_bag { bag_price } else { none })
}

// What became of one Want. It has its own copy of the label, so that a packed one never changes.
pub data Line { want: Want, label: Label, measure: Measure, outcome: Outcome }

pub Line is Json

// All that a customer is charged for. `bag` is what the carrier bag costs, if there is one.
pub data Basket { lines: List<Line>, bag: BagPrice? = none }

pub Basket is Json

pub fn total(basket: Basket) -> Int {
  claim result
    == basket.lines.sum(line => if line.outcome is :bought(it) { it.price } else { 0 })
      + (basket.bag else 0)

  basket.lines.sum(line => cost(line.outcome)) + (basket.bag else 0)
}

// What the items would cost with none of their upgrades.
pub fn covers_total(basket: Basket) -> Int {
  claim result
    == basket.lines.sum(line => if line.outcome is :bought(it) { it.cover_price } else { 0 })

  basket.lines.sum(line => cover_cost(line.outcome))
}

// `wants` has the item that's needed most first, and the basket has a line for each.
pub fn figure(shelf: Shelf, wants: [Want], limit: Limit, wanted_bag_price: BagPrice?) -> Basket {
  claim result.lines.map(line => line.want) == wants
  claim result.lines.map(line => line.outcome)
    == filling.fill(wants.map(want => offers(shelf, want)), limit, wanted_bag_price).outcomes
  claim result.bag
    == filling.fill(wants.map(want => offers(shelf, want)), limit, wanted_bag_price).bag
  claim total(result) <= limit

  // Each line has its own staple's name, picture and measure, which the packer goes by.
  claim every line in result.lines {
    if shelf.get(line.want.staple_id) is some(staple) {
      line.label == staple.label and line.measure == staple.measure
    }
  }

  // Whatever is bought is on sale at that price, in an amount that the customer accepts.
  claim every line in result.lines {
    if line.outcome is :bought(it) { suits(shelf, line.want, it.choice()) }
  }

  // Nobody overpays: no choice that suits gives as much or more for less money.
  claim every line in result.lines {
    line.outcome is not :bought(it) or every choice: Choice {
      if suits(shelf, line.want, choice) and choice.packs.amount() >= it.packs.amount() {
        choice.price >= it.price
      }
    }
  }

  // No choice for a skipped item could be afforded, even with every upgrade undone and no bag.
  claim every line in result.lines {
    line.outcome is :bought(_) or every choice: Choice {
      if suits(shelf, line.want, choice) { covers_total(result) + choice.price > limit }
    }
  }

  // Nobody pays for a bag with nothing to put in it.
  claim result.bag is none or any line in result.lines { line.outcome is :bought(_) }

  // Nobody goes without a bag that they could have had by giving up their upgrades.
  claim if wanted_bag_price is some(price)
      and any line in result.lines { line.outcome is :bought(_) } {
    result.bag == price or covers_total(result) + price > limit
  }

  Filled { outcomes, bag } =
    filling.fill(wants.map(want => offers(shelf, want)), limit, wanted_bag_price)
  Basket { lines: List.filled_by(wants.size, i => line_for(shelf, wants[i], outcomes[i])), bag }
}

fn line_for(shelf: Shelf, want: Want, outcome: Outcome) -> Line {
  if shelf.get(want.staple_id) is some(staple) {
    return Line { want, label: staple.label, measure: staple.measure, outcome }
  }

  Line { want, label: Label { name: "Unknown item", picture: :other }, measure: :count, outcome }
}

pub fn offers(shelf: Shelf, want: Want) -> List<Choice> {
  claim every choice: Choice { result.has(choice) == suits(shelf, want, choice) }

  staple = shelf.get(want.staple_id) else return []
  if not staple.is_listed { return [] }
  choices.all(staple.packs, if want.is_one_pack { 1 } else { choices.max_count })
    .filter(choice => want.smallest <= choice.packs.amount() <= want.preferred)
}

pub spec fn suits(shelf: Shelf, want: Want, choice: Choice) -> Bool {
  shelf.get(want.staple_id) is some(staple)
    and staple.is_listed
    and want.smallest <= choice.packs.amount() <= want.preferred
    and choice.is_made_from(staple.packs)
    and if want.is_one_pack { choice.packs.count() == 1 }
}
