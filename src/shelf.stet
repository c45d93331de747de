// The shelf, which everyone who is signed in can see.
import server/backend { User }
import ../share/staples { Shelf }
import ./state { State }

export query list(_user: User, db: State) -> Shelf { db.shelf() }
