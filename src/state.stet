// What the server saves, and the rules that it follows. Rows are held in memory, and each change is
// synced to a log on disk before the reply is sent.
import server/members
import server/saved_state
import server/store
import ../share/staples { Shelf, Staple }
import ./roles { Role }

// A form shows the message that follows each `where`.
pub type UserName = Text
  where not it.is_blank() and it.char_count() <= 100, "Enter a name of up to 100 characters."

pub type State {
  // By user id. Show these to others, and not email addresses.
  pub names: store.Table<Text, UserName> = store.Table(),
  pub staples: store.Table<Text, Staple> = store.Table(),  // by id
}

pub State is store.Tables

pub const database = saved_state.Database<State>.new()

// Users sign in with an email address that they've shown is theirs. Their session is in a cookie.
pub const store_options: saved_state.Options = saved_state.Options {
  members: members.Options {
    token_transport: :cookie,
    names: :confirmed_emails,
    // So that an owner who leaves can be removed by another.
    top_role: Role.owner.rank(),
  },
}

pub State is saved_state.Stored {
  keeps_members = true
  keeps_jobs = true
  staff_role = Role.shopkeeper.rank()  // The lowest rank for an export that takes `Staff`.

  // This runs after every change, whichever mutation, job or sign-up made it. If a rule is broken,
  // nothing is saved. Each `proved require` has `stet prove` show that nothing can break its rule.
  fn rules(before: State, after: State, edit tx: saved_state.Tx) {
    State { names, staples } = after
    is_shopkeeper = tx.role >= Role.shopkeeper.rank()

    only_own_name = names.all_changes(before.names, (member_id, _, _) => member_id == tx.user_id)
    tx.guard_rule("only a shopkeeper can set someone else's name", only_own_name or is_shopkeeper)

    shelf_is_guarded = staples.all_changes(before.staples, (_, _, _) => is_shopkeeper)
    kept_shelf = tx.keeps_rule("only a shopkeeper can change the shelf", shelf_is_guarded)
    proved require kept_shelf

    staples_last = staples.all_changes(before.staples, (_, old_staple, new_staple) => {
      old_staple is none or old_staple?.measure == new_staple?.measure
    })

    kept_staples = tx.keeps_rule("a staple is never erased, and keeps its measure", staples_last)
    proved require kept_staples
  }
}

pub fn State.shelf(self) -> Shelf { @staples.all().to_map() }
