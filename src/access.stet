// Who may see and do what. Queries and mutations ask these functions, and don't test the user
// themselves.
import server/backend { User }
import ./roles { Role }

pub fn is_shopkeeper(user: User) -> Bool { user.role >= Role.shopkeeper.rank() }
pub fn is_owner(user: User) -> Bool { user.role >= Role.owner.rank() }
