// What happens when a deadline comes. This may run late, as after a restart. But until it has,
// `access.check_not_overdue` puts off every other change, so it finds the dispute as it was then.
import server/backend { Tx }
import server/jobs
import server/members { Members }
import ../share/hold { Hold, Reason }
import ../share/proposal { Side }
import ../share/schedule { Timed }
import ./counting
import ./deadlines { Deadlines }
import ./state { database, Dispute, State }

// A wording that has waited this long for a review holds up the close.
const time_to_review = 24h

// Acts on each deadline until the server stops.
pub fn run() {
  jobs.when_due(database, db => db.disputes.times(it => it.next_deadline), act)
}

pub fn act(edit db: State, edit tx: Tx, id: Str) {
  dispute = db.disputes.get(id) else panic("a row that's due is there")
  (timed, at) = dispute.deadlines.next() else panic("a row that's due has a deadline")
  if timed.has_ended(dispute.stage) { panic("a deadline goes when its stage ends") }
  if at > tx.now { return }  // The clock has just been set back.

  reasons = reasons_to_hold(db, tx.members, id, dispute, timed, at)
  later = match timed {
    _ if not reasons.is_empty() => Dispute {
      ..dispute,
      deadlines: Deadlines {},
      hold: Hold { deadline: timed, reasons },
    }
    :sides => dispute.moved_to(:reviewing)
    :reviewing => dispute.moved_to(:voting)
    :voting => dispute.closed(counting.tally(db, id), at)
  }

  db.disputes.put(id, later)
}

fn reasons_to_hold(
  db: State,
  accounts: Members,
  id: Str,
  dispute: Dispute,
  timed: Timed,
  at: Moment,
) -> List<Reason> {
  if dispute.stage != timed.stage { return [:stage_not_reached] }
  var reasons = List<Reason>()
  if timed is :sides {
    if not db.has_enabled_writer(accounts, id, :a) { reasons.push(:no_writer(:a)) }
    if not db.has_enabled_writer(accounts, id, :b) { reasons.push(:no_writer(:b)) }
  }

  if timed is :voting {
    if not has_ballot_that_counts(db, id) { reasons.push(:no_ballot) }
    if owes_reviews(db, id, :a, at) { reasons.push(:owes_reviews(:a)) }
    if owes_reviews(db, id, :b, at) { reasons.push(:owes_reviews(:b)) }
  }

  reasons
}

// This opens no ballot, so a hold says no more about the vote than the roster does.
fn has_ballot_that_counts(db: State, id: Str) -> Bool {
  db.writer_ids(id)
    .any(writer_id => db.has_earned_ballot(id, writer_id) and db.ballots.has((id, writer_id)))
}

fn owes_reviews(db: State, id: Str, side: Side, deadline: Moment) -> Bool {
  db.writer_ids(id).any(writer_id => {
    db.starting_side(id, writer_id) == side.opposite()
      and db.standing(id, writer_id) is :waiting
      and db.summaries.get((id, writer_id)) is some(summary)
      and summary.current.written_at <= deadline - time_to_review
  })
}
