// What a dispute is waiting for from one person.
import server/backend { User }
import ./access
import ./state { Dispute, State }

pub type ToDo =
  | take_side
  | write_summary
  | reword_summary
  | review(summaries: Int)
  | vote
  | open_vote
  | close_vote
  | break_tie
  | end_hold

// The most pressing comes first.
pub fn list(db: State, user: User, id: Str, dispute: Dispute) -> List<ToDo> {
  allowed = access.allowed(db, user, id, dispute)
  writer_ids = db.writer_ids(id)
  standing = db.standing(id, user.id)
  needs_rewording = standing is :returned and db.has_wordings_left(id, user.id)
  to_review = writer_ids.count(
    other => db.are_opponents(id, other, user.id) and db.standing(id, other) is :waiting
  )

  var found = List<ToDo>()
  if allowed.has(:set_deadlines) and dispute.hold is not none { found.push(:end_hold) }
  if allowed.has(:take_side) and not writer_ids.has(user.id) { found.push(:take_side) }
  if allowed.has(:vote) and not db.ballots.has((id, user.id)) { found.push(:vote) }
  if allowed.has(:summarize) and standing is :unwritten { found.push(:write_summary) }
  if allowed.has(:summarize) and needs_rewording { found.push(:reword_summary) }
  if allowed.has(:review) and to_review > 0 { found.push(:review(to_review)) }

  // The lead may move on sooner, but is only prompted once nobody would be left behind.
  all_earned = writer_ids.all(writer_id => db.has_earned_ballot(id, writer_id))
  all_voted = writer_ids.all(writer_id => db.ballots.has((id, writer_id)))
  if allowed.has(:open_vote) and all_earned { found.push(:open_vote) }
  if allowed.has(:close_vote) and all_earned and all_voted { found.push(:close_vote) }
  if allowed.has(:break_tie) { found.push(:break_tie) }
  found
}
