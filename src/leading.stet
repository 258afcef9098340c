// How a lead moves their dispute from one stage to the next.
import calls { Edit, Seen }
import server/backend { Tx, User }
import server/members { Members }
import ../share/locking
import ../share/outcome { Outcome, TieBreak }
import ../share/schedule { Schedule }
import ../share/stage { Stage }
import ../share/turnout { Turnout }
import ./access
import ./account
import ./counting
import ./roles { Role }
import ./state { database, Dispute, State }

// Someone who could still take a side, and would be left out if sides locked.
pub data Undecided { id: Text, name: Text }

export query undecided(user: User, id: Text) -> List<Undecided> {
  access.check_may_list_people(user)
  db = database.state()
  without_a_side(db, database.members(), id, access.dispute_to_read(db, user, id))
}

fn without_a_side(db: State, accounts: Members, id: Str, dispute: Dispute) -> List<Undecided> {
  accounts.list().items
    .filter(it => not it.disabled and it.id != dispute.lead_id and not db.stances.has((id, it.id)))
    .map(it => Undecided { id: it.id, name: account.name_of(db, it.id) })
}

// Locks the sides. `left_out` is whom the lead was told about, so nobody is left out unnoticed.
export mutation open_review(
  user: User,
  edit db: State,
  edit tx: Tx,
  id: Text,
  left_out: Seen<List<Undecided>>,
) {
  dispute = access.dispute(db, user, id, :open_review, tx.now)
  refusal = locking.refusal(dispute.proposal, side => db.has_enabled_writer(tx.members, id, side))
  if refusal is some(reason) { fail calls.forbidden(reason) }
  left_out.check_unchanged(
    without_a_side(db, tx.members, id, dispute),
    message: "Someone has just taken or left a side, or joined or left the room. Check who is in.",
  )

  db.disputes.put(id, dispute.moved_to(:reviewing))
}

export mutation open_vote(user: User, edit db: State, edit tx: Tx, id: Text) {
  claim succeeds == leads_at(old db, user, id, :reviewing, tx.now)
  claim if succeeds { db.stage(id) == :voting }

  dispute = access.dispute(db, user, id, :open_vote, tx.now)
  db.disputes.put(id, dispute.moved_to(:voting))
}

// `seen` is the turnout that the lead was shown, so they don't cut off a ballot unawares.
export mutation close_vote(user: User, edit db: State, edit tx: Tx, id: Text, seen: Seen<Turnout>) {
  claim succeeds
    == (leads_at(old db, user, id, :voting, tx.now) and seen.value == (old db).turnout(id))
  claim if succeeds { db.stage(id) is some(:tied | :settled) }

  dispute = access.dispute(db, user, id, :close_vote, tx.now)
  seen.check_unchanged(
    db.turnout(id),
    message: "The turnout has just changed. Check it, and try again.",
  )
  db.disputes.put(id, dispute.closed(counting.tally(db, id), tx.now))
}

export mutation break_tie(user: User, edit db: State, edit tx: Tx, id: Text, tie_break: TieBreak) {
  claim succeeds == leads_at(old db, user, id, :tied, tx.now)
  claim if succeeds { db.stage(id) == :settled }
  claim if succeeds { db.disputes.row(id)?.outcome?.tie_break == tie_break }

  dispute = access.dispute(db, user, id, :break_tie, tx.now)
  tied = dispute.outcome else panic("a tied dispute has been counted")
  db.disputes.put(id, Dispute {
    ..dispute,
    stage: :settled,
    outcome: Outcome { ..tied, tie_break },
  })
}

// A held dispute has no deadlines, so any that it's given is new, and ends the hold.
export mutation set_deadlines(
  user: User,
  edit db: State,
  edit tx: Tx,
  id: Text,
  change: Edit<Schedule>,
) -> Schedule {
  dispute = access.dispute(db, user, id, :set_deadlines, tx.now)
  entered = change.over(dispute.deadlines.schedule())
  deadlines = dispute.deadlines.changed_to(entered, dispute.stage, tx.now)
  if deadlines != dispute.deadlines {
    hold = if deadlines.next() is none { dispute.hold } else { none }
    db.disputes.put(id, Dispute { ..dispute, deadlines, hold })
  }

  deadlines.schedule()
}

export mutation withdraw(user: User, edit db: State, edit tx: Tx, id: Text) {
  dispute = access.dispute(db, user, id, :withdraw, tx.now)
  db.disputes.put(id, dispute.moved_to(:withdrawn))
}

// Whether the dispute is at this stage with no deadline to act on first, and `user` is its lead and
// still has that role.
spec fn leads_at(db: State, user: User, id: Str, stage: Stage, now: Moment) -> Bool {
  db.disputes.row(id) is some(dispute)
    and dispute.stage == stage
    and not dispute.deadlines.are_overdue(now)
    and dispute.lead_id == user.id
    and user.role >= Role.lead.rank()
}
