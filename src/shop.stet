// The shop's name, where to find it, how to pay it and what a carrier bag costs. These are on its
// signboard, so anyone may see them. Only an owner sees how many new customers it takes.
import calls { Edit }
import server/backend { Now, Staff, Tx, User }
import ../share/basket { Note }
import ../share/staples { BagPrice }
import ./nairobi
import ./roles { Role }
import ./state { DailyPlaces, Shop, ShopName, State, TillNumber }

pub data Details {
  name: ShopName,
  pickup: Note,
  till: TillNumber?,
  bag_price: BagPrice?,
  offers_joining: Bool,
}

export query details(_user: User?, db: State) -> Details by anyone {
  claim if succeeds { result.bag_price == db.shop.bag_price }

  Shop { name, pickup, till, daily_places, bag_price } = db.shop
  Details { name, pickup, till, bag_price, offers_joining: daily_places > 0 }
}

// What the owner sets.
pub data Settings {
  name: ShopName,
  pickup: Note,
  till: TillNumber?,
  daily_places: DailyPlaces,
  bag_price: BagPrice?,
}

fn Settings.new(shop: Shop) -> Settings {
  Settings {
    name: shop.name,
    pickup: shop.pickup,
    till: shop.till,
    daily_places: shop.daily_places,
    bag_price: shop.bag_price,
  }
}

pub data Overview { settings: Settings, joined_today: Int }

export query overview(staff: Staff, db: State, now: Now) -> Overview {
  claim succeeds == (staff.role >= Role.owner.rank())
  claim if succeeds {
    result.settings.daily_places == db.shop.daily_places
      and result.joined_today == (db.joins.row(nairobi.midnight_before(now)) else 0)
  }

  roles.check_at_least(staff.role, :owner)
  Overview { settings: Settings(db.shop), joined_today: db.joined_today(now) }
}

export mutation set_details(
  _: Staff,
  edit db: State,
  edit tx: Tx,
  change: Edit<Settings>,
) -> Settings {
  claim if succeeds {
    result == change.over(Settings(old db.shop))
      and db.shop.daily_places == result.daily_places
      and db.shop.bag_price == result.bag_price
  }

  roles.check_at_least(tx.role, :owner)
  Settings { name, pickup, till, daily_places, bag_price } = change.over(Settings(db.shop))
  db.shop = Shop { name, pickup, till, daily_places, bag_price }
  Settings(db.shop)
}
