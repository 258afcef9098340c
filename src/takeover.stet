// Keeps a dispute from being stuck when its lead has left, or is no longer a lead.
import calls
import server/backend { Tx, User }
import ./access
import ./state { database, Dispute, State }

export query is_offered(user: User, id: Text) -> Bool {
  db = database.state()
  dispute = access.dispute_to_read(db, user, id)
  access.takeover_refusal(db, user, id, dispute, database.members().get(dispute.lead_id)) is none
}

export mutation take_over(user: User, edit db: State, edit tx: Tx, id: Text) {
  dispute = access.dispute_to_read(db, user, id)
  lead = tx.members.get(dispute.lead_id)
  if access.takeover_refusal(db, user, id, dispute, lead) is some(reason) {
    fail calls.forbidden(reason)
  }

  db.disputes.put(id, Dispute { ..dispute, lead_id: user.id })
}
