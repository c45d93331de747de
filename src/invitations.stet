// Inviting someone, and withdrawing an invitation that they haven't accepted.
import server/backend { Staff, Tx }
import server/members
import server/password_reset
import ./account { UserName }
import ./roles
import ./roles { Role }
import ./state { database, State }

pub data Invitation { name: UserName, email: Text, role: Role }

pub Invitation is backend.Change {
  fn save(self, staff: Staff, edit db: State, edit tx: Tx) {
    claim before members.set_role(_, _, rank) {
      rank == Role.customer.rank() or staff.role >= Role.owner.rank()
    }

    if @role is not :customer { roles.check_at_least(staff.role, :owner) }
    member = password_reset.invite(edit tx, @email, members.as_staff(staff), database)
    members.set_role(edit tx, member.id, @role.rank(), members.as_staff(staff), database)
    db.names.put(member.id, @name)
  }
}

// Removes someone who hasn't accepted, which ends their link and frees their address.
pub fn withdraw(staff: Staff, edit db: State, edit tx: Tx, id: Text) {
  members.withdraw_invitation(edit tx, id, members.as_staff(staff), database)
  db.names.remove(id)
}
