// What the shop sells: staples, each in several pack sizes.
import json { Json }

pub const max_packs = 8

// A form shows the message that follows each `where`.
pub type StapleName = Text
  where not it.is_blank() and it.char_count() <= 40, "Enter a name of up to 40 characters."

pub type Price = Int where 1 <= it <= 100_000, "Enter a price from 1 to 100,000 whole shillings."

pub type BagPrice = Int where 1 <= it <= 500, "Enter a price from 1 to 500 whole shillings."

// In grams, milliliters or pieces, as the staple's Measure says.
pub type PackSize = Int where 1 <= it <= 1_000_000, "That size is too small or too large."

pub table Measure | title: Str {
  weight          | "By weight"
  volume          | "By volume"
  count           | "By the piece"
}

// A shopkeeper types a size as an amount and a unit, such as 1.5 and L.
pub type Amount = Decimal(3)

pub table Unit | symbol: Str | measure: Measure | factor: Int {
  kilograms    | "kg"        | :weight          | 1000
  grams        | "g"         | :weight          | 1
  liters       | "L"         | :volume          | 1000
  milliliters  | "ml"        | :volume          | 1
  pieces       | "pieces"    | :count           | 1
}

// Returns none unless that's a whole number of grams, milliliters or pieces, and in range.
pub fn size_of(amount: Amount, unit: Unit) -> PackSize? {
  thousandths = try amount.units.checked_mul(unit.factor)
  if thousandths % 1000 == 0 { PackSize.of(thousandths / 1000) } else { none }
}

expect size_of(1.5, :liters) == 1500 and size_of(250, :grams) == 250
expect size_of(1.5, :pieces) is none and size_of(each(0, -1, 1001), :kilograms) is none

pub type Picture =
  | flour
  | oil
  | sugar
  | rice
  | beans
  | milk
  | bread
  | eggs
  | tea
  | salt
  | vegetables
  | soap
  | fuel
  | other

pub data Label { name: StapleName, picture: Picture }

pub data Pack { key size: PackSize, price: Price, is_sold_out: Bool = false }

pub data Staple { label: Label, measure: Measure, packs: List<Pack> = [], is_listed: Bool = true }
  where packs.size <= max_packs and is_smallest_first(packs)

fn is_smallest_first(packs: [Pack]) -> Bool {
  every i in 1..packs.size { packs[i - 1].size < packs[i].size }
}

// Whether it can go on a list, even if it's sold out for now.
pub fn Staple.is_offered(self) -> Bool { @is_listed and not @packs.is_empty() }

pub fn Staple.on_sale(self) -> List<Pack> {
  if @is_listed { @packs.filter(pack => not pack.is_sold_out) } else { [] }
}

// All of a staple is meant for customers to see, so the page is sent the saved row as it is.
pub Staple is Json

// Every staple by its id, including those that are no longer listed.
pub type Shelf = Map<Text, Staple>
