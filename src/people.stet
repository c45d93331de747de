// What shopkeepers and owners do to other people's accounts. Each can change those of a lower rank,
// and owners can also demote or disable each other. Nobody can change their own, so an owner is
// always left. Removing an owner withdraws every staff invitation, or they could come back by one.
//
// Nothing here sets a password or an address, since whoever can do that can sign in as anyone, and
// read what's private to them. People choose their own passwords, by a link that's mailed to them.
import server/backend { After, Staff, Tx }
import server/members
import server/password_reset
import ../share/person_name { PersonName }
import ./account
import ./account { UserName }
import ./account_mail
import ./counter
import ./disabling
import ./roles
import ./roles { Role }
import ./state { database, State }

// If the role went to whoever joined first, a stranger could take over a new server. If no owner
// can sign in, a new ADMIN_EMAIL adds another, who can then disable the old ones.
pub fn add_first_admin() {
  members.add_admin_from_env_with(
    "ADMIN_EMAIL",
    "ADMIN_PASSWORD",
    database,
    Role.owner.rank(),
    (draft, admin) => { draft.state.names.insert(admin.id, "Owner") },
  )
}

pub data Person {
  key id: Text,
  name: PersonName,
  email: Text,
  role: Role,
  is_invited: Bool,
  is_disabled: Bool,
  may_change: Bool,
}

export query list(staff: Staff) -> List<Person> {
  database.members().list().items.map(member => Person {
    id: member.id,
    name: account.name_of(database.state(), member.id),
    email: member.name,
    role: roles.with_rank(member.role),
    is_invited: member.invited,
    is_disabled: member.disabled,
    may_change: member.role < staff.role
      or (member.role == staff.role and staff.role >= Role.owner.rank() and member.id != staff.id),
  })
}

// Adds a member, and mails them a link. Until they've used it, inviting them again sends a new one.
// Checking the mail settings needs a port, which a transaction can't use. So this returns `After`,
// and Invitation's `save` is the transaction.
export mutation invite(_: Staff, name: UserName, email: Text, role: Role) -> After<Invitation, ()> {
  account_mail.check_can_send()
  After(Invitation { name, email, role })
}

data Invitation { name: UserName, email: Text, role: Role }

Invitation is backend.Change {
  fn save(self, staff: Staff, edit db: State, edit tx: Tx) {
    claim before members.set_role(_, _, rank) {
      rank == Role.customer.rank() or staff.role >= Role.owner.rank()
    }

    if @role is not :customer { roles.check_at_least(staff.role, :owner) }
    member = password_reset.invite(edit tx, @email, members.as_staff(staff), database)
    members.set_role(edit tx, member.id, @role.rank(), members.as_staff(staff), database)
    db.names.put(member.id, @name)
  }
}

// Removes someone who hasn't accepted, which ends their link and frees their address.
export mutation withdraw(staff: Staff, edit db: State, edit tx: Tx, id: Text) {
  members.withdraw_invitation(edit tx, id, members.as_staff(staff), database)
  db.names.remove(id)
}

export mutation set_role(staff: Staff, edit db: State, edit tx: Tx, id: Text, role: Role) {
  claim before members.set_role(_) { staff.role >= Role.owner.rank() }

  // Demoting an owner withdraws every staff invitation, and nothing else is ever withdrawn.
  claim if succeeds and role is not :owner {
    every invitee in ended_by_removing(old tx.members, id) {
      members.withdraw_invitation(_, invitee) returned _
    }
  }

  claim before members.withdraw_invitation(_, invitee) {
    role is not :owner and ended_by_removing(old tx.members, id).has(invitee)
  }

  roles.check_at_least(staff.role, :owner)
  ended = ended_by_removing(tx.members, id)
  members.set_role(edit tx, id, role.rank(), members.as_staff(staff), database)
  if role is not :owner { withdraw_each(staff, edit db, edit tx, ended) }
}

// How many orders disabling them would cancel.
export query waiting_orders(_: Staff, db: State, id: Text) -> Int {
  claim if succeeds {
    result == min(db.orders.rows_with(it => it.waiting, id).size(), 1 << 50)
  }

  db.orders.count_by(it => it.waiting, id)
}

// Someone who is disabled is signed out and can't sign in, and their waiting orders are canceled.
// The store refuses any order of theirs that's still on its way.
export mutation set_disabled(
  staff: Staff,
  edit db: State,
  edit tx: Tx,
  id: Text,
  is_disabled: Bool,
) {
  claim if succeeds and is_disabled {
    disabling.has_canceled_just_theirs(db, old db, id, tx.now)
  } else if succeeds {
    identical(db.orders, old db.orders)
  }

  claim before counter.cancel(_) { members.disable(_, id) returned _ }

  // Disabling an owner withdraws every staff invitation, and nothing else is ever withdrawn.
  claim if succeeds and is_disabled {
    every invitee in ended_by_removing(old tx.members, id) {
      members.withdraw_invitation(_, invitee) returned _
    }
  }

  claim before members.withdraw_invitation(_, invitee) {
    is_disabled and ended_by_removing(old tx.members, id).has(invitee)
  }

  if is_disabled {
    ended = ended_by_removing(tx.members, id)
    members.disable(edit tx, id, members.as_staff(staff), database)
    disabling.cancel_waiting_orders(staff, edit db, edit tx, id)
    withdraw_each(staff, edit db, edit tx, ended)
  } else {
    members.enable(edit tx, id, members.as_staff(staff), database)
  }
}

// The invitations that end if this member is disabled or demoted. Who sent one doesn't matter,
// since an owner can also raise the role of an invitation that someone else sent.
fn ended_by_removing(everyone: members.Members, id: Str) -> List<Text> {
  member = everyone.get(id) else return []
  if member.role < Role.owner.rank() or member.invited { return [] }
  everyone.list().items
    .filter(it => it.invited and it.role > Role.customer.rank())
    .map(it => copy it.id)
}

fn withdraw_each(staff: Staff, edit db: State, edit tx: Tx, ids: [Text]) {
  for done, id in ids {
    invariant every earlier in ids[..done] { members.withdraw_invitation(_, earlier) returned _ }

    withdraw(staff, edit db, edit tx, id)
  }
}
