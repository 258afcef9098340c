// How a lead moves their dispute from one stage to the next.
import calls { Seen }
import server/backend { User }
import ./access
import ./account
import ./state { database, Dispute, State }

// Returns the names of those who could still take a side, and would be left out if sides locked.
export query undecided(user: User, id: Text) -> List<Text> {
  db = database.state()
  lead_id = access.dispute_to_read(db, user, id).lead_id
  database.members()
    .list().items
    .filter(
      member => not member.disabled and member.id != lead_id and not db.stances.has((id, member.id))
    )
    .map(member => account.name_of(db, member.id))
}

// Locks the sides. `writer_ids` is who the lead saw taking part, so that nobody who has just
// stepped out is left out unnoticed.
export mutation open_review(user: User, edit db: State, id: Text, writer_ids: Seen<List<Text>>) {
  dispute = access.dispute(db, user, id, :open_review)
  writer_ids.check_unchanged(
    db.stances.all().under(id).map(row => row.key().1),
    message: "Someone has just taken or left a side. Check who is in, and try again.",
  )

  db.disputes.put(id, Dispute { ..dispute, stage: :reviewing })
}

export mutation open_vote(user: User, edit db: State, id: Text) {
  dispute = access.dispute(db, user, id, :open_vote)
  db.disputes.put(id, Dispute { ..dispute, stage: :voting })
}

export mutation withdraw(user: User, edit db: State, id: Text) {
  dispute = access.dispute(db, user, id, :withdraw)
  db.disputes.put(id, Dispute { ..dispute, stage: :withdrawn })
}
