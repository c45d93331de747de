// Disabling or demoting an owner withdraws every staff invitation, or they could come back by one.
import server/backend { Staff, Tx }
import server/members
import ./invitations
import ./roles { Role }
import ./state { State }

// Runs `removal`, which disables or demotes this member, and withdraws the invitations that it
// ends.
pub fn withdrawing_invitations<E>(
  staff: Staff,
  edit db: State,
  edit tx: Tx,
  id: Text,
  removal: fn(edit Tx) fails E,
) {
  // This comes first, since nothing shows that someone who has been demoted was an owner.
  ended = ended_by_removing(tx.members, id)
  removal(edit tx)
  for done, invitee in ended {
    invariant every earlier in ended[..done] { members.withdraw_invitation(_, earlier) returned _ }

    invitations.withdraw(staff, edit db, edit tx, invitee)
  }
}

// The invitations that end if this member is disabled or demoted. Who sent one doesn't matter,
// since an owner can also raise the role of an invitation that someone else sent.
fn ended_by_removing(everyone: members.Members, id: Str) -> List<Text> {
  member = everyone.get(id) else return []
  if member.role < Role.owner.rank() or member.invited { return [] }
  everyone.list().items
    .filter(it => it.invited and it.role > Role.customer.rank())
    .map(it => copy it.id)
}

// ## For the claims

// A removal has withdrawn each invitation that it ends, and nothing else has been withdrawn.
pub spec fn withdrew_just_those_ended(before: members.Members, id: Str, is_removal: Bool) -> Bool {
  ended = ended_by_removing(before, id)
  (not is_removal or every invitee in ended { members.withdraw_invitation(_, invitee) returned _ })
    and every members.withdraw_invitation(_, invitee) returned _ {
      is_removal and ended.has(invitee)
    }
}
