// Joining, signing in, and a user's own account.
import error
import server/backend { Now, Password, Session, User }
import ../share/joining { ask_for_invitation }
import ../share/person_name { PersonName }
import ./access
import ./account_mail
import ./nairobi { midnight_before }
import ./state { database, State }

pub type UserName = state.UserName

pub fn name_of(db: State, user_id: Str) -> PersonName { PersonName(db.names.get(user_id) else "") }

pub data Me { name: PersonName, is_shopkeeper: Bool, is_owner: Bool }

export query me(user: User, db: State) -> Me {
  Me {
    name: name_of(db, user.id),
    is_shopkeeper: access.is_shopkeeper(user),
    is_owner: access.is_owner(user),
  }
}

// The page calls this twice: the first call mails a code, and the second brings it. Without that, a
// stranger could take someone's address, and be given their records by staff who go by it. The
// function that's passed last runs in the transaction that adds the user. It can refuse them or
// save rows.
export mutation join(
  edit session: Session,
  now: Now,
  name: UserName,
  email: Text,
  password: Password,
  code: Text?,
) by anyone {
  safe to repeat

  check_for_a_place(database.state(), now)  // so that no code is mailed in vain
  account_mail.check_can_send()
  backend.sign_up_with_code(edit session, email, password, code, database, (draft, user) => {
    claim if succeeds { take_a_place.calls.size == 1 and take_a_place never failed }

    take_a_place(edit draft.state, draft.tx.now)
    draft.state.names.insert(user.id, name)
  })
}

// Several people may have passed the first check, but their transactions run one at a time.
fn take_a_place(edit db: State, now: Now) {
  spec taken = (old db).joins.row(midnight_before(now)) else 0
  claim succeeds == (taken < old db.shop.daily_places)
  claim if succeeds { db.joins.row(midnight_before(now)) == taken + 1 }

  check_for_a_place(db, now)
  db.joins.put(midnight_before(now), db.joined_today(now) + 1)
}

fn check_for_a_place(db: State, now: Now) {
  if db.shop.daily_places == 0 { fail error.forbidden("{ask_for_invitation}") }
  if db.joined_today(now) >= db.shop.daily_places {
    fail error.forbidden("We can't take more new customers today. {ask_for_invitation}")
  }
}

export mutation sign_in(edit session: Session, email: Text, password: Password) by anyone {
  safe to repeat

  backend.sign_in(edit session, email, password, database)
}

export mutation change_password(
  edit session: Session,
  user: User,
  old_password: Password,
  new_password: Password,
) {
  backend.change_password(edit session, user, old_password, new_password, database, (_, _) => {})
}
