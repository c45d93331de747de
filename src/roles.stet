// Each account has one role, which is saved as its rank (`user.role`). An export that takes `Staff`
// in place of `User` refuses anyone whose rank is below a shopkeeper's.
import calls

pub type Role = customer | shopkeeper | owner

// The gap is for roles that you add later, since a saved rank can't change its meaning.
pub table Role.rank(self) -> Int {
  :customer   => 0
  :shopkeeper => 1
  :owner      => 5
}

// The rules and the checks both go by these ranks. Whoever joins by themselves has rank 0.
claim 0 == Role.customer.rank() < Role.shopkeeper.rank() < Role.owner.rank()

pub fn with_rank(rank: Int) -> Role {
  Role.all.filter(role => role.rank() <= rank).max_by(role => role.rank()) else :customer
}

pub fn check_at_least(rank: Int, least: Role) {
  if rank < least.rank() { fail calls.forbidden("You aren't allowed to do that.") }
}
