// Works out one person's prompts: what a dispute is waiting for from them.
import server/backend { User }
import ../share/prompt { Prompt }
import ../share/proposal { Side }
import ./access
import ./state { Dispute, State }

// All that someone's prompts take from other people's rows. It's the same for everyone.
pub data Progress { unreviewed_on_a: Int, unreviewed_on_b: Int, all_earned: Bool, all_voted: Bool }

pub fn progress(db: State, id: Str) -> Progress {
  writer_ids = db.writer_ids(id)
  standings = writer_ids.map(it => (db.starting_side(id, it), db.standing(id, it)))
  Progress {
    unreviewed_on_a: standings.count(it => it.0 == Side.a and it.1 is :waiting),
    unreviewed_on_b: standings.count(it => it.0 == Side.b and it.1 is :waiting),
    all_earned: standings.all(it => it.1 is :earned),
    all_voted: writer_ids.all(it => db.ballots.has((id, it))),
  }
}

pub fn list(db: State, user: User, id: Str, dispute: Dispute) -> List<Prompt> {
  list_for(db, user.id, user.role, id, dispute, progress(db, id))
}

// The most pressing comes first.
pub fn list_for(
  db: State,
  user_id: Str,
  role: Int,
  id: Str,
  dispute: Dispute,
  others: Progress,
) -> List<Prompt> {
  allowed = access.allowed(db, user_id, role, id, dispute)
  (side, standing) = (db.starting_side(id, user_id), db.standing(id, user_id))
  needs_rewording = standing is :returned and db.has_wordings_left(id, user_id)
  to_review = if side == Side.a { others.unreviewed_on_b } else { others.unreviewed_on_a }

  var found = List<Prompt>()
  if allowed.has(:set_deadlines) and dispute.hold is not none { found.push(:end_hold) }
  if allowed.has(:take_side) and side is none { found.push(:take_side) }
  if allowed.has(:vote) and not db.ballots.has((id, user_id)) { found.push(:vote) }
  if allowed.has(:summarize) and standing is :unwritten { found.push(:write_summary) }
  if allowed.has(:summarize) and needs_rewording { found.push(:reword_summary) }
  if allowed.has(:review) and to_review > 0 { found.push(:review(to_review)) }

  // The lead may move on sooner, but is only prompted once nobody would be left behind.
  if allowed.has(:open_vote) and others.all_earned { found.push(:open_vote) }
  if allowed.has(:close_vote) and others.all_earned and others.all_voted { found.push(:close_vote) }
  if allowed.has(:break_tie) { found.push(:break_tie) }
  found
}
