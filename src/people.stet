// What shopkeepers and owners do to other people's accounts. Each can change those of a lower rank,
// and owners can also demote or disable each other. Nobody can change their own, so an owner is
// always left.
//
// Nothing here sets a password or an address, since whoever can do that can sign in as anyone, and
// read what's private to them. People choose their own passwords, by a link that's mailed to them.
import server/backend { After, Staff, Tx }
import server/members
import ../share/person_name { PersonName }
import ./account
import ./account { UserName }
import ./account_mail
import ./counter
import ./disabling
import ./invitations { Invitation }
import ./removing_an_owner { withdrawing_invitations, withdrew_just_those_ended }
import ./roles
import ./roles { Role }
import ./state { database, State }

// If the role went to whoever joined first, a stranger could take over a new server. If no owner
// can sign in, a new ADMIN_EMAIL adds another, who can then disable the old ones.
pub fn add_first_admin() {
  members.add_admin_from_env_with(
    "ADMIN_EMAIL",
    "ADMIN_PASSWORD",
    database,
    Role.owner.rank(),
    (draft, admin) => { draft.state.names.insert(admin.id, "Owner") },
  )
}

pub data Person {
  key id: Text,
  name: PersonName,
  email: Text,
  role: Role,
  is_invited: Bool,
  is_disabled: Bool,
  may_change: Bool,
}

export query list(staff: Staff) -> List<Person> {
  database.members().list().items.map(member => Person {
    id: member.id,
    name: account.name_of(database.state(), member.id),
    email: member.name,
    role: roles.with_rank(member.role),
    is_invited: member.invited,
    is_disabled: member.disabled,
    may_change: member.role < staff.role
      or (member.role == staff.role and staff.role >= Role.owner.rank() and member.id != staff.id),
  })
}

// Adds a member, and mails them a link. Until they've used it, inviting them again sends a new one.
// Checking the mail settings needs a port, which a transaction can't use. So this returns `After`,
// and Invitation's `save` is the transaction.
export mutation invite(_: Staff, name: UserName, email: Text, role: Role) -> After<Invitation, ()> {
  account_mail.check_can_send()
  After(Invitation { name, email, role })
}

export mutation withdraw(staff: Staff, edit db: State, edit tx: Tx, id: Text) {
  invitations.withdraw(staff, edit db, edit tx, id)
}

export mutation set_role(staff: Staff, edit db: State, edit tx: Tx, id: Text, role: Role) {
  claim before members.set_role(_) { staff.role >= Role.owner.rank() }
  claim if succeeds {
    withdrew_just_those_ended(old tx.members, id, role is not :owner)
  }

  roles.check_at_least(staff.role, :owner)
  if role is :owner {
    members.set_role(edit tx, id, role.rank(), members.as_staff(staff), database)
  } else {
    withdrawing_invitations(staff, edit db, edit tx, id, (edit it) => {
      members.set_role(edit it, id, role.rank(), members.as_staff(staff), database)
    })
  }
}

// How many orders disabling them would cancel.
export query waiting_orders(_: Staff, db: State, id: Text) -> Int {
  claim if succeeds {
    result == min(db.orders.rows_with(it => it.waiting, id).size(), 1 << 50)
  }

  db.orders.count_by(it => it.waiting, id)
}

// Someone who is disabled is signed out and can't sign in, and their waiting orders are canceled.
// The store refuses any order of theirs that's still on its way.
export mutation set_disabled(
  staff: Staff,
  edit db: State,
  edit tx: Tx,
  id: Text,
  is_disabled: Bool,
) {
  claim if succeeds and is_disabled {
    disabling.has_canceled_just_theirs(db, old db, id, tx.now)
  } else if succeeds {
    identical(db.orders, old db.orders)
  }

  claim before counter.cancel(_) { members.disable(_, id) returned _ }
  claim if succeeds { withdrew_just_those_ended(old tx.members, id, is_disabled) }

  if is_disabled {
    withdrawing_invitations(staff, edit db, edit tx, id, (edit it) => {
      members.disable(edit it, id, members.as_staff(staff), database)
    })

    disabling.cancel_waiting_orders(staff, edit db, edit tx, id)
  } else {
    members.enable(edit tx, id, members.as_staff(staff), database)
  }
}
