// How saved data may change. Each method says whether a change kept one rule, and `State.rules`
// runs them all. The mutations still refuse a call themselves, in words that suit whoever made it.
import server/members { Members }
import ../share/outcome { Outcome }
import ../share/schedule { Timed }
import ../share/wordings { max_wordings }
import ./counting
import ./deadlines { Deadlines }
import ./roles { Role }
import ./state { Dispute, Seat, State }

pub data Change { before: read State, after: read State, user_id: Str, role: Int, now: Moment }

// A name signs all that its owner has written, so once they've joined, only an admin changes it.
// Until then it's up to the leads, who invite people and withdraw invitations.
pub fn Change.names_are_protected(self, accounts: Members) -> Bool {
  @role >= Role.admin.rank() or @after.names.all_changes(@before.names, (id, earlier, _) => {
    is_joining = earlier is none and id == @user_id
    has_joined = accounts.get(id)?.invited == false
    is_joining or (@role >= Role.lead.rank() and not has_joined)
  })
}

pub fn Change.mail_choices_are_own(self) -> Bool {
  @after.mail_choices.all_changes(@before.mail_choices, (id, _, _) => id == @user_id)
}

// ## Disputes

// Once a deadline has come, the next change is that deadline's. Any other is the lead's, and one
// who takes a dispute over changes nothing else in it as they do.
pub fn Change.is_by_lead_or_deadline(self) -> Bool {
  @after.disputes.all_changes(@before.disputes, (_, earlier, later) => {
    dispute = later else return false
    if earlier is some(overdue) and @has_come(overdue.deadlines) {
      return @is_by_deadline(overdue, dispute)
    }

    if dispute.lead_id != @user_id or @role < Role.lead.rank() { return false }
    previous = earlier else return true
    previous.lead_id == @user_id or dispute == Dispute { ..previous, lead_id: @user_id }
  })
}

// A tie goes to the dispute's lead, so nobody takes that place while its holder can still fill it.
pub fn Change.leads_keep_their_place(self, accounts: Members) -> Bool {
  @after.disputes.all_changes(@before.disputes, (_, earlier, later) => {
    previous = earlier else return true
    if later?.lead_id == previous.lead_id { return true }
    lead = accounts.get(previous.lead_id) else return true
    lead.disabled or lead.role < Role.lead.rank()
  })
}

pub fn Change.stages_are_in_order(self) -> Bool {
  @after.disputes.all_changes(@before.disputes, (_, earlier, later) => {
    dispute = later else return false
    previous = earlier else return dispute.stage is :choosing
    dispute.stage == previous.stage or previous.stage.leads_to(dispute.stage)
  })
}

pub fn Change.options_hold_still(self) -> Bool {
  @after.disputes.all_changes(@before.disputes, (id, earlier, later) => {
    earlier is none or later?.proposal == earlier?.proposal or @before.stances.count_under(id) == 0
  })
}

// ## Deadlines

// Nobody is given less than an hour's notice, or a deadline that can't be met in its turn.
pub fn Change.deadlines_are_fair(self) -> Bool {
  @after.disputes.all_changes(@before.disputes, (_, earlier, later) => {
    dispute = later else return false
    Timed.all.all(timed => {
      at = dispute.deadlines.of(timed) else return true
      if earlier?.deadlines.of(timed) == at { return true }
      at >= @now + 1h and not timed.has_ended(dispute.stage) and is_in_order(dispute.deadlines)
    })
  })
}

fn is_in_order(deadlines: Deadlines) -> Bool {
  Deadlines { sides, reviewing, voting } = deadlines
  is_before(sides, reviewing) and is_before(reviewing, voting) and is_before(sides, voting)
}

fn is_before(one: Moment?, other: Moment?) -> Bool {
  (some(first), some(second)) = (one, other) else return true
  first < second
}

fn Change.has_come(self, deadlines: Deadlines) -> Bool {
  @is_past(deadlines.sides) or @is_past(deadlines.reviewing) or @is_past(deadlines.voting)
}

fn Change.is_past(self, deadline: Moment?) -> Bool { deadline is some(at) and at <= @now }

// A deadline holds its dispute, or else ends its own stage, and a vote then closes as of that time.
fn Change.is_by_deadline(self, overdue: Dispute, later: Dispute) -> Bool {
  if later.hold is some(hold) {
    return @is_past(overdue.deadlines.of(hold.deadline))
      and later == Dispute { ..overdue, deadlines: Deadlines {}, hold }
  }

  Dispute { stage, deadlines, outcome, .. } = later
  later == Dispute { ..overdue, stage, deadlines, outcome, hold: none }
    and match (overdue.stage, stage) {
      (:choosing, :reviewing) => @is_past(overdue.deadlines.sides)
      (:reviewing, :voting) => @is_past(overdue.deadlines.reviewing)
      (:voting, :tied | :settled) =>
        @is_past(overdue.deadlines.voting) and outcome?.closed_at == overdue.deadlines.voting
      else => false
    }
}

// Sides, summaries and ballots are all that a lock or a count goes by, so they hold still from the
// moment that a deadline comes until it has been acted on, however long that takes.
pub fn Change.nothing_is_late(self) -> Bool {
  @after.stances.all_changes(@before.stances, (seat, _, _) => @is_in_time(seat.0))
    and @after.summaries.all_changes(@before.summaries, (seat, _, _) => @is_in_time(seat.0))
    and @after.ballots.all_changes(@before.ballots, (seat, _, _) => @is_in_time(seat.0))
}

fn Change.is_in_time(self, id: Str) -> Bool {
  dispute = @before.disputes.get(id) else return true
  not @has_come(dispute.deadlines)
}

// Only a deadline begins a hold. It ends just when the dispute is moved, or given a new deadline.
pub fn Change.holds_last(self) -> Bool {
  @after.disputes.all_changes(@before.disputes, (_, earlier, later) => {
    dispute = later else return false
    previous = earlier else return dispute.hold is none
    if previous.stage is :tied or @has_come(previous.deadlines) { return true }
    is_moved = dispute.stage != previous.stage
    has_new_deadline = dispute.deadlines != previous.deadlines and dispute.deadlines != Deadlines {}
    dispute.hold == if is_moved or has_new_deadline { none } else { previous.hold }
  })
}

// A move takes away the deadlines of the stages that it ends, and no others.
pub fn Change.deadlines_end_with_stages(self) -> Bool {
  @after.disputes.all_changes(@before.disputes, (_, earlier, later) => {
    (some(previous), some(dispute)) = (earlier, later) else return true
    if previous.stage is :tied or dispute.stage == previous.stage { return true }
    dispute.deadlines == match dispute.stage {
      :choosing | :reviewing => Deadlines { ..previous.deadlines, sides: none }
      :voting => Deadlines { voting: previous.deadlines.voting }
      :tied | :settled | :withdrawn => Deadlines {}
    }
  })
}

// ## Sides

pub fn Change.sides_are_own(self) -> Bool {
  @after.stances.all_changes(@before.stances, (seat, _, _) => seat.1 == @user_id)
}

pub fn Change.lead_has_no_side(self) -> Bool {
  new_leads_have_none = @after.disputes.all_changes(@before.disputes, (id, earlier, later) => {
    (some(previous), some(dispute)) = (earlier, later) else return true
    dispute.lead_id == previous.lead_id or not @after.stances.has((id, dispute.lead_id))
  })

  new_leads_have_none and @after.stances.all_changes(@before.stances, (seat, _, stance) => {
    stance is none or (@after.disputes.get(seat.0) is some(dispute) and dispute.lead_id != seat.1)
  })
}

pub fn Change.sides_stay_locked(self) -> Bool {
  @after.stances.all_changes(@before.stances, (seat, _, _) => @before.stage(seat.0) == :choosing)
}

// Otherwise nobody would have an opponent who can sign in, so nobody could earn a ballot.
pub fn Change.both_sides_are_taken(self, accounts: Members) -> Bool {
  @after.disputes.all_changes(@before.disputes, (id, earlier, later) => {
    is_locking = earlier?.stage == :choosing and later?.stage == :reviewing
    not is_locking
      or (@before.has_enabled_writer(accounts, id, :a)
        and @before.has_enabled_writer(accounts, id, :b))
  })
}

// ## Summaries

// A summary is of the other side's case, so its writer has a side, and it goes if they leave that.
pub fn Change.summaries_follow_sides(self) -> Bool {
  writers_have_sides = @after.summaries.all_changes(@before.summaries, (seat, _, summary) => {
    summary is none or @after.stances.has(seat)
  })

  writers_have_sides and @after.stances.all_changes(@before.stances, (seat, earlier, later) => {
    earlier?.side == later?.side or not @after.summaries.has(seat)
  })
}

pub fn Change.words_are_own(self) -> Bool {
  @after.summaries.all_changes(@before.summaries, (seat, earlier, later) => {
    seat.1 == @user_id or later?.current.text == earlier?.current.text
  })
}

// Once sides lock, a summary stays, and a rewording files the wording that it replaces, reviews and
// all, after the earlier ones. So a number that a reviewer was shown never means another wording.
pub fn Change.wordings_are_kept(self) -> Bool {
  @after.summaries.all_changes(@before.summaries, (seat, earlier, later) => {
    is_draft = @before.stage(seat.0) == :choosing
    summary = later else return is_draft
    previous = earlier else return summary.earlier.is_empty()
    if is_draft { return summary.earlier.is_empty() }
    if summary.current.text == previous.current.text {
      summary.earlier == previous.earlier
        and summary.current.written_at == previous.current.written_at
    } else {
      summary.earlier == previous.earlier + [previous.current]
    }
  })
}

// A summary is one row, which is saved whole at each change, so neither of its lists may grow
// without end. It has only so many wordings, and each has at most one note from each reviewer.
pub fn Change.summaries_stay_small(self) -> Bool {
  @after.summaries.all_changes(@before.summaries, (_, earlier, later) => {
    (some(previous), some(summary)) = (earlier, later) else return true
    adds_wording = summary.earlier.size > previous.earlier.size
    adds_note = summary.current.returns.size > previous.current.returns.size
    not (adds_wording and summary.earlier.size + 1 > max_wordings)
      and not (adds_note and previous.current.returns.any(it => it.reviewer_id == @user_id))
  })
}

// An acceptance is only ever on words that were there before the change, so none survives a
// rewording. A new one is in the name of the opponent who gave it.
pub fn Change.opponents_accept(self) -> Bool {
  @after.summaries.all_changes(@before.summaries, (seat, earlier, later) => {
    wording = later?.current else return true
    acceptance = wording.acceptance else return true
    previous = earlier?.current else return false
    is_rightly_given = acceptance.reviewer_id == @user_id and @may_review(seat)
    previous.text == wording.text and (previous.acceptance == acceptance or is_rightly_given)
  })
}

// New words start with no notes. After that, an opponent can add one in their own name, and nobody
// can edit or remove one.
pub fn Change.opponents_return(self) -> Bool {
  @after.summaries.all_changes(@before.summaries, (seat, earlier, later) => {
    wording = later?.current else return true
    previous = earlier?.current else return wording.returns.is_empty()
    if previous.text != wording.text { return wording.returns.is_empty() }
    if previous.returns == wording.returns { return true }
    added = wording.returns.last() else return false
    wording.returns == previous.returns + [added]
      and added.reviewer_id == @user_id
      and @may_review(seat)
  })
}

fn Change.may_review(self, seat: Seat) -> Bool {
  @before.stage(seat.0) is some(:reviewing | :voting)
    and @before.are_opponents(seat.0, seat.1, @user_id)
}

// A summary loses its acceptance only as its author gives it other words. An author may also
// discard a draft, but `opponents_accept` lets nobody accept one of those.
pub fn Change.acceptances_stand(self) -> Bool {
  @after.summaries.all_changes(@before.summaries, (seat, earlier, later) => {
    acceptance = earlier?.current.acceptance else return true
    if later?.current.acceptance == acceptance { return true }
    if seat.1 != @user_id { return false }
    wording = later?.current else return @before.stage(seat.0) == :choosing
    earlier?.current.text != wording.text
  })
}

pub fn Change.summaries_end_with_vote(self) -> Bool {
  @after.summaries.all_changes(@before.summaries, (seat, _, _) => {
    @before.stage(seat.0) is some(:choosing | :reviewing | :voting)
  })
}

// ## The vote

pub fn Change.ballots_are_earned(self) -> Bool {
  @after.ballots.all_changes(@before.ballots, (seat, _, ballot) => {
    (id, writer_id) = seat
    writer_id == @user_id
      and ballot?.owner == writer_id
      and @before.stage(id) == :voting
      and @before.has_earned_ballot(id, writer_id)
  })
}

// A dispute gets its outcome as its vote closes. That's the count of its ballots, and it's settled
// unless the count is level.
pub fn Change.result_is_the_count(self) -> Bool {
  @after.disputes.all_changes(@before.disputes, (id, earlier, later) => {
    dispute = later else return false
    is_closing = earlier?.stage == :voting and dispute.stage is :tied | :settled
    if not is_closing {
      return earlier?.outcome is not none or dispute.outcome is none
    }

    dispute.outcome is some(outcome)
      and outcome.tally == counting.tally(@before, id)
      and outcome.tie_break is none
      and (dispute.stage is :tied) == (outcome.tally.majority() is none)
  })
}

// After that, a tie can get a new lead, and a winner. Nothing changes in a dispute that's over.
pub fn Change.results_stand(self) -> Bool {
  @after.disputes.all_changes(@before.disputes, (_, earlier, later) => {
    previous = earlier else return true
    dispute = later else return false
    match previous.stage {
      :choosing | :reviewing | :voting => true
      :tied =>
        dispute == Dispute { ..previous, lead_id: dispute.lead_id } or breaks_tie(previous, dispute)
      :settled | :withdrawn => dispute == previous
    }
  })
}

fn breaks_tie(tied: Dispute, later: Dispute) -> Bool {
  counted = tied.outcome else return false
  tie_break = later.outcome?.tie_break else return false
  later == Dispute { ..tied, stage: :settled, outcome: Outcome { ..counted, tie_break } }
}
