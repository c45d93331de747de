// What the shop sells: staples, each in several pack sizes.
import json { Json }

pub const max_packs = 8

// A form shows the message that follows each `where`.
pub type StapleName = Text
  where not it.is_blank() and it.char_count() <= 40, "Enter a name of up to 40 characters."

pub type Price = Int where 1 <= it <= 100_000, "Enter a price from 1 to 100,000 whole shillings."

// In grams, milliliters or pieces, as the staple's Measure says.
pub type PackSize = Int where 1 <= it <= 1_000_000, "That size is too small or too large."

pub type Measure = weight | volume | count

pub type Picture =
  | flour
  | oil
  | sugar
  | rice
  | beans
  | milk
  | bread
  | eggs
  | tea
  | salt
  | vegetables
  | soap
  | fuel
  | other

pub data Label { name: StapleName, picture: Picture }

pub data Pack { key size: PackSize, price: Price, is_sold_out: Bool = false }

// `packs` goes from the smallest to the largest.
pub data Staple { label: Label, measure: Measure, packs: List<Pack> = [], is_listed: Bool = true }

// All of a staple is meant for customers to see, so the page is sent the saved row as it is.
pub Staple is Json

// Every staple by its id, including those that are no longer listed.
pub type Shelf = Map<Text, Staple>
