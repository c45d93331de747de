// The shelf, which everyone who is signed in can see, and only a shopkeeper can change.
import calls { Edit }
import unicode
import server/backend { Staff, Tx, User }
import ../share/basket { Want }
import ../share/choices { Choice }
import ../share/common_staples
import ../share/staples {
  Amount, Label, Measure, Pack, PackSize, Picture, Price, Shelf, Staple, StapleName, Unit,
  max_packs,
}
import ../share/wording { size_text }
import ./state { State }

// This is apart from the saved Label, so that a field that's added there can't be set from a page.
pub data Naming { name: StapleName, picture: Picture }

export query list(_user: User, db: State) -> Shelf { db.shelf() }

// This is `list` for the shopkeeper's screen, which a customer is then turned away from.
export query manage(_: Staff, db: State) -> Shelf { db.shelf() }

export query one(_: Staff, db: State, id: Text) -> Staple { saved_staple(db, id) }

export mutation add_staple(
  _: Staff,
  edit db: State,
  edit tx: Tx,
  naming: Naming,
  measure: Measure,
) -> Text {
  id = tx.new_id()
  db.staples.insert(id, Staple { label: unique_label(db, id, naming), measure })
  id
}

// Saves a new shop from typing in its first dozen staples.
export mutation add_common_staples(_: Staff, edit db: State, edit tx: Tx) {
  if db.staples.size() > 0 { fail calls.invalid("The shelf already has staples on it.") }
  for staple in common_staples.all() { db.staples.insert(tx.new_id(), staple) }
}

export mutation rename(_: Staff, edit db: State, id: Text, change: Edit<Naming>) -> Naming {
  claim stays_sold_out(old db, db)

  staple = saved_staple(db, id)
  naming = change.over(Naming { name: staple.label.name, picture: staple.label.picture })
  db.staples.put(id, Staple { ..staple, label: unique_label(db, id, naming) })
  naming
}

export mutation set_listed(_: Staff, edit db: State, id: Text, is_listed: Bool) {
  claim stays_sold_out(old db, db)

  db.staples.put(id, Staple { ..saved_staple(db, id), is_listed })
}

export mutation add_pack(
  _: Staff,
  edit db: State,
  id: Text,
  amount: Amount,
  unit: Unit,
  price: Price,
) {
  claim stays_sold_out(old db, db)

  staple = saved_staple(db, id)
  if unit.measure != staple.measure {
    fail calls.invalid("{staple.label.name} isn't sold in {unit.symbol}.", field: "unit")
  }

  size = staples.size_of(amount, unit)
    else fail calls.invalid("Enter a size that a pack can have, such as 2.", field: "amount")
  if staple.packs.any(pack => pack.size == size) {
    fail calls.invalid(
      "There's already a pack of {size_text(size, unit.measure)}.",
      field: "amount",
    )
  }

  if staple.packs.size >= max_packs {
    fail calls.invalid("A staple can have up to {max_packs} sizes. Remove one first.")
  }

  packs = (staple.packs + [Pack { size, price }]).sorted_by(pack => pack.size)
  db.staples.put(id, Staple { ..staple, packs })
}

export mutation remove_pack(_: Staff, edit db: State, id: Text, size: PackSize) {
  claim stays_sold_out(old db, db)

  staple = saved_staple(db, id)
  db.staples.put(id, Staple { ..staple, packs: staple.packs.filter(pack => pack.size != size) })
}

export mutation set_price(
  _: Staff,
  edit db: State,
  id: Text,
  size: PackSize,
  change: Edit<Price>,
) -> Price {
  claim stays_sold_out(old db, db)

  pack = saved_pack(db, id, size)
  price = change.over(pack.price)
  put_pack(edit db, id, Pack { ..pack, price })
  price
}

// No order is touched. A basket that's waiting is figured from the shelf each time it's read.
export mutation set_sold_out(
  _: Staff,
  edit db: State,
  id: Text,
  size: PackSize,
  is_sold_out: Bool,
) {
  claim succeeds
    == (old db.staples.row(id) is some(was) and was.packs.any(pack => pack.size == size))
  claim db.staples.differs_only_at(old db.staples, id)
  claim if succeeds {
    old db.staples.row(id) is some(was)
      and db.staples.row(id) is some(now)
      and now.is_listed == was.is_listed
      and now.packs == was.packs.map(pack => if pack.size == size {
        Pack { ..pack, is_sold_out }
      } else {
        pack
      })
  }

  // Once it's marked sold out, no list's basket has that pack.
  claim if succeeds and is_sold_out {
    every want: Want {
      every choice: Choice {
        if want.staple_id == id and basket.suits(db.shelf(), want, choice) {
          choice.packs.largest.size != size and choice.packs.smaller?.size != size
        }
      }
    }
  }

  put_pack(edit db, id, Pack { ..saved_pack(db, id, size), is_sold_out })
}

// No pack that was sold out has come back on sale.
spec fn stays_sold_out(before: State, after: State) -> Bool {
  every id: Text {
    if before.staples.row(id) is some(was) and after.staples.row(id) is some(now) {
      every earlier in was.packs {
        every pack in now.packs {
          if earlier.is_sold_out and pack.size == earlier.size { pack.is_sold_out }
        }
      }
    }
  }
}

fn saved_staple(db: State, id: Str) -> Staple {
  db.staples.get(id) else fail calls.not_found("That staple isn't on the shelf.")
}

fn saved_pack(db: State, id: Str, size: PackSize) -> Pack {
  saved_staple(db, id).packs.first_where(pack => pack.size == size)
    else fail calls.not_found("That size has been removed.")
}

fn put_pack(edit db: State, id: Str, changed: Pack) {
  staple = saved_staple(db, id)
  packs = staple.packs.map(pack => if pack.size == changed.size { changed } else { pack })
  db.staples.put(id, Staple { ..staple, packs })
}

// Customers couldn't tell two staples with the same name apart.
fn unique_label(db: State, id: Str, naming: Naming) -> Label {
  name_key = unicode.name_key(naming.name)
  if db.shelf()
      .any((other_id, other) => other_id != id and unicode.name_key(other.label.name) == name_key) {
    fail calls.invalid("Another staple already has that name.", field: "name")
  }

  Label { name: naming.name, picture: naming.picture }
}
