// The rules in `State.rules` for people's names, the shop's details, joining and the shelf.
import server/saved_state { Tx }
import ./nairobi { midnight_before }
import ./roles { Role }
import ./state { State }

// This is the only rule that isn't proved.
pub fn only_a_shopkeeper_names_others(before: State, after: State, edit tx: Tx) {
  tx.guard_rule(
    "only a shopkeeper can set someone else's name",
    after.names.all_changes(before.names, (member_id, _, _) => member_id == tx.user_id)
      or tx.role >= Role.shopkeeper.rank(),
  )
}

pub fn only_an_owner_changes_the_details(before: State, after: State, edit tx: Tx) {
  kept = tx.keeps_rule(
    "only the owner can change the shop's details",
    after.shop == before.shop or tx.role >= Role.owner.rank(),
  )
  proved require kept
}

pub fn joins_count_up_to_the_daily_places(before: State, after: State, edit tx: Tx) {
  kept = tx.keeps_rule(
    "today's joins go up one at a time, to the shop's number",
    after.joins.all_changes(before.joins, (day, was, now) => {
      day == midnight_before(tx.now)
        and (was else 0) < before.shop.daily_places
        and now == (was else 0) + 1
    }),
  )
  proved require kept
}

pub fn only_a_shopkeeper_changes_the_shelf(before: State, after: State, edit tx: Tx) {
  kept = tx.keeps_rule(
    "only a shopkeeper can change the shelf",
    after.staples.all_changes(before.staples, (_, _, _) => tx.role >= Role.shopkeeper.rank()),
  )
  proved require kept
}

pub fn a_staple_stays_and_keeps_its_measure(before: State, after: State, edit tx: Tx) {
  kept = tx.keeps_rule(
    "a staple is never erased, and keeps its measure",
    after.staples.all_changes(before.staples, (_, was, now) => {
      was is none or was?.measure == now?.measure
    }),
  )
  proved require kept
}
