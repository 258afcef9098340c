// What happens when a deadline comes. This may run late, as after a restart. But until it has,
// `access.check_not_overdue` puts off every other change, so it finds the dispute as it was then.
import server/backend { Tx }
import server/jobs
import server/members { Members }
import ../share/hold { Hold, Reason }
import ../share/proposal { Side }
import ../share/schedule { Timed }
import ../share/stage { Stage }
import ./counting
import ./deadlines { Deadlines }
import ./state { database, Dispute, State }

// A wording that has waited this long for a review holds up the close.
const time_to_review = 24h

// Acts on each deadline until the server stops.
pub fn run() {
  jobs.when_due(database, db => db.disputes.times(it => it.next_deadline), act)
}

pub fn act(edit db: State, edit tx: Tx, id: Str) {
  // The first deadline that has come either holds the dispute, for just the reasons that apply, or
  // moves it on. `State.rules` says what else holds of each.
  claim if old db.disputes.row(id) is some(earlier)
      and earlier.deadlines.next() is some((deadline, time))
      and time <= tx.now {
    db.disputes.row(id) is some(acted_on)
      and (acted_on.hold is none) == (acted_on.stage != earlier.stage)
      and acted_on.hold?.reasons.size != 0
      and every reason: Reason {
        (acted_on.hold?.reasons.has(reason) == true)
          == applies(old db, tx.members, id, earlier.stage, deadline, time, reason)
      }
  }

  // No side wins by never reviewing: the clock doesn't close a vote on a day-old summary.
  claim if old db.disputes.row(id) is some(earlier)
      and earlier.stage is :voting
      and db.disputes.row(id)?.stage != earlier.stage {
    db.disputes.row(id)?.outcome is some(outcome) and every writer_id: Text {
      if db.stances.row((id, writer_id)) is not none
          and db.summaries.row((id, writer_id)) is some(summary)
          and summary.current.written_at <= outcome.closed_at - 24h {
        summary.current.acceptance is not none or summary.current.returns.size > 0
      }
    }
  }

  dispute = db.disputes.get(id) else panic("a row that's due is there")
  (timed, at) = dispute.deadlines.next() else panic("a row that's due has a deadline")
  if timed.has_ended(dispute.stage) { panic("a deadline goes when its stage ends") }
  if at > tx.now { return }  // The clock has just been set back.

  reasons = reasons_to_hold(db, tx.members, id, dispute, timed, at)
  later = match timed {
    _ if not reasons.is_empty() => Dispute {
      ..dispute,
      deadlines: Deadlines {},
      hold: Hold { deadline: timed, reasons },
    }
    :sides => dispute.moved_to(:reviewing)
    :reviewing => dispute.moved_to(:voting)
    :voting => dispute.closed(counting.tally(db, id), at)
  }

  db.disputes.put(id, later)
}

// Whether this is a reason to hold the dispute at that deadline, in terms of the saved rows. It
// checks `reasons_to_hold`, so it has its own wording.
spec fn applies(
  db: State,
  accounts: Members,
  id: Str,
  stage: Stage,
  deadline: Timed,
  time: Moment,
  reason: Reason,
) -> Bool {
  is_locking = deadline is :sides and stage is :choosing
  is_closing = deadline is :voting and stage is :voting
  match reason {
    :stage_not_reached =>
      not (is_locking or is_closing or (deadline is :reviewing and stage is :reviewing))
    :no_writer(side) => is_locking and not any writer_id: Text {
      db.stances.row((id, writer_id))?.side == side and accounts.get(writer_id)?.disabled != true
    }
    :no_ballot => is_closing and not any writer_id: Text {
      db.has_earned_ballot(id, writer_id) and db.ballots.row((id, writer_id)) is not none
    }
    :owes_reviews(side) => is_closing and any writer_id: Text {
      db.stances.row((id, writer_id)) is some(writer)
        and writer.side != side
        and db.summaries.row((id, writer_id)) is some(summary)
        and summary.current.written_at <= time - 24h
        and not db.has_earned_ballot(id, writer_id)
        and summary.current.returns.size == 0
    }
  }
}

fn reasons_to_hold(
  db: State,
  accounts: Members,
  id: Str,
  dispute: Dispute,
  timed: Timed,
  at: Moment,
) -> List<Reason> {
  if dispute.stage != timed.stage { return [:stage_not_reached] }
  var reasons = List<Reason>()
  if timed is :sides {
    if not db.has_enabled_writer(accounts, id, :a) { reasons.push(:no_writer(:a)) }
    if not db.has_enabled_writer(accounts, id, :b) { reasons.push(:no_writer(:b)) }
  }

  if timed is :voting {
    if db.turnout(id).voted.is_empty() { reasons.push(:no_ballot) }
    if owes_reviews(db, id, :a, at) { reasons.push(:owes_reviews(:a)) }
    if owes_reviews(db, id, :b, at) { reasons.push(:owes_reviews(:b)) }
  }

  reasons
}

fn owes_reviews(db: State, id: Str, side: Side, deadline: Moment) -> Bool {
  db.writer_ids(id).any(writer_id => {
    db.starting_side(id, writer_id) == side.opposite()
      and db.standing(id, writer_id) is :waiting
      and db.summaries.get((id, writer_id)) is some(summary)
      and summary.current.written_at <= deadline - time_to_review
  })
}
