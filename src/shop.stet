// The shop's name, where to find it and how to pay it. These are on its signboard, so anyone may
// see them.
import calls { Edit }
import server/backend { Staff, Tx, User }
import ../share/basket { Note }
import ./roles
import ./state { Shop, ShopName, State, TillNumber }

pub data Details { name: ShopName, pickup: Note, till: TillNumber? }

fn Details.new(shop: Shop) -> Details {
  Details { name: shop.name, pickup: shop.pickup, till: shop.till }
}

export query details(_user: User?, db: State) -> Details by anyone { Details(db.shop) }

export mutation set_details(
  _: Staff,
  edit db: State,
  edit tx: Tx,
  change: Edit<Details>,
) -> Details {
  roles.check_at_least(tx.role, :owner)
  Details { name, pickup, till } = change.over(Details(db.shop))
  db.shop = Shop { ..db.shop, name, pickup, till }
  Details(db.shop)
}
