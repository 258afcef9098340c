// How saved data may change. `State.rules` runs all of these on every change, and `stet prove`
// shows that no mutation breaks one that's followed by `proved require`. The mutations still refuse
// a call themselves, in words that suit the person who made it.
import server/saved_state { Tx }
import ./roles { Role }
import ./state { State }

pub fn check_names(before: State, after: State, edit tx: Tx) {
  is_own_name = after.names.all_changes(before.names, (id, _, _) => id == tx.user_id)
  tx.guard_rule(
    "only a lead can set someone else's name",
    is_own_name or tx.role >= Role.lead.rank(),
  )
}

pub fn check_disputes(before: State, after: State, edit tx: Tx) {
  is_by_its_lead = after.disputes.all_changes(before.disputes, (_, _, dispute) => {
    dispute?.lead_id == tx.user_id and tx.role >= Role.lead.rank()
  })

  kept_lead = tx.keeps_rule("only its lead posts or changes a dispute", is_by_its_lead)
  proved require kept_lead
}
