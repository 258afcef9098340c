// Keeps a dispute from being stuck when its lead has left, or is no longer a lead.
import calls
import server/backend { Tx, User }
import server/members { Member }
import ./access
import ./roles { Role }
import ./state { database, Dispute, State }

export query is_offered(user: User, id: Text) -> Bool {
  db = database.state()
  dispute = access.dispute_to_read(db, user, id)
  access.takeover_refusal(db, user, id, dispute, database.members().get(dispute.lead_id)) is none
}

export mutation take_over(user: User, edit db: State, edit tx: Tx, id: Text) {
  // Once a dispute's lead has gone, any lead without a side in it can step in.
  claim succeeds
    == (old db.disputes.row(id) is some(saved)
      and saved.stage is not (:settled | :withdrawn)
      and not saved.deadlines.are_overdue(tx.now)
      and user.role >= Role.lead.rank()
      and old db.stances.row((id, user.id)) is none
      and has_gone(old tx.members.get(saved.lead_id)))
  claim if succeeds { db.disputes.row(id)?.lead_id == user.id }

  access.check_not_overdue(db, id, tx.now)
  dispute = access.dispute_to_read(db, user, id)
  lead = tx.members.get(dispute.lead_id)
  if access.takeover_refusal(db, user, id, dispute, lead) is some(reason) {
    fail calls.forbidden(reason)
  }

  db.disputes.put(id, Dispute { ..dispute, lead_id: user.id })
}

spec fn has_gone(lead: Member?) -> Bool {
  member = lead else return true
  member.disabled or member.role < Role.lead.rank()
}
