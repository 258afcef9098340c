// What the server saves. rules.stet says how it may change. Rows are held in memory, and each
// change is synced to a log on disk before the reply is sent.
import json { Json }
import server/members { Members }
import server/private_rows { Private }
import server/saved_state
import server/store
import ../share/hold { Hold }
import ../share/outcome { Outcome, Tally }
import ../share/press { Press }
import ../share/proposal { Proposal, Prose, Side }
import ../share/stage { Stage }
import ../share/turnout { BallotStatus, Turnout }
import ../share/wordings { max_wordings }
import ./deadlines { Deadlines }
import ./notices
import ./prompts { Appearance }
import ./roles { Role }
import ./rules
import ./summary { Summary }

// A form shows the message that follows each `where`.
pub type UserName = Text
  where not it.is_blank() and it.char_count() <= 100, "Enter a name of up to 100 characters."

pub data Dispute {
  proposal: Proposal,
  lead_id: Text,
  posted_at: Moment,
  stage: Stage = :choosing,
  outcome: Outcome? = none,             // It's there once the vote has closed.
  deadlines: Deadlines = Deadlines {},  // Each goes when its stage ends.
  hold: Hold? = none,
}

pub fn Dispute.moved_to(self, stage: Stage) -> Dispute {
  Dispute { ..self, stage, deadlines: @deadlines.left_at(stage), hold: none }
}

pub fn Dispute.closed(self, tally: Tally, closed_at: Moment) -> Dispute {
  stage: Stage = if tally.majority() is none { :tied } else { :settled }
  Dispute { ..@moved_to(stage), outcome: Outcome { tally, closed_at } }
}

pub data DisputeIndexes { next_deadline: store.Due }

pub DisputeIndexes is store.Indexes<Text, Dispute> {
  fn add_keys(edit self, _id: Text, dispute: Dispute) {
    if dispute.deadlines.next() is some((_, at)) { @next_deadline.add(at) }
  }
}

// The side that a writer starts on, and why. Their opponents' summaries are of these arguments.
pub data Stance { side: Side, argument: Prose = "" }

// `press` is the one that cast this vote. The default is for a ballot from before presses were
// saved.
pub data Ballot { vote: Side, press: Press = Press { screen: 0, number: 0 } }

// One writer's place in one dispute: the dispute's id, and then the writer's.
pub type Seat = (Text, Text)

// Why a mail about a dispute is sent.
pub type Occasion = ending | turn(queued_at: Moment) | reminder(deadline: Moment)

pub Occasion is Json

pub data AnnouncementIndexes { due: store.Due }

pub AnnouncementIndexes is store.Indexes<(Text, Moment), Occasion> {
  fn add_keys(edit self, key: (Text, Moment), _occasion: Occasion) { @due.add(key.1) }
}

pub data PromptIndexes { mail_due: store.Due }

pub PromptIndexes is store.Indexes<Seat, List<Appearance>> {
  fn add_keys(edit self, _seat: Seat, standing: List<Appearance>) {
    @mail_due.add(standing.filter_map(it => it.mail_due()).min())
  }
}

// What has become of an invitation that the relay hasn't taken.
pub type Unsent = queued(at: Moment) | given_up

pub type State {
  // By user id. Show these to others, and not email addresses.
  pub names: store.Table<Text, UserName> = store.Table(),
  // by id
  pub disputes: store.Table<Text, Dispute, store.InMemory, DisputeIndexes> = store.Table(),
  pub stances: store.Table<Seat, Stance> = store.Table(),
  pub summaries: store.Table<Seat, Summary> = store.Table(),
  pub ballots: store.Table<Seat, Private<Ballot>> = store.Table(),  // each owned by its voter
  pub mail_choices: store.Table<Text, Bool> = store.Table(),  // by user id, for those who've chosen
  pub prompts: store.Table<Seat, List<Appearance>, store.InMemory, PromptIndexes> = store.Table(),

  // Mail that's to go to several people, by its dispute's id and when it's due.
  pub announcements: store.Table<(Text, Moment), Occasion, store.InMemory, AnnouncementIndexes> =
    store.Table(),

  pub unsent_invitations: store.Table<Text, Unsent> = store.Table(),  // by the invitee's id
}

pub State is store.Tables

pub const database = saved_state.Database<State>.new()

// Users sign in with an email address that they've shown is theirs. Their session is in a cookie.
pub const store_options: saved_state.Options = saved_state.Options {
  members: members.Options {
    token_transport: :cookie,
    names: :confirmed_emails,
    // So that an admin who leaves can be removed by another. Any admin can then demote or disable
    // the rest.
    top_role: Role.admin.rank(),
  },
}

pub State is saved_state.Stored {
  keeps_members = true
  keeps_jobs = true
  staff_role = Role.lead.rank()  // The lowest rank for an export that takes `Staff`.

  fn add_to_change(before: State, edit after: State, edit tx: saved_state.Tx) {
    notices.follow_change(before, edit after, tx.members, tx.now)
  }

  // This runs after every change, whichever mutation or job made it. If a rule is broken, nothing
  // is saved. `stet prove` shows that no mutation breaks one that has a `proved require`.
  fn rules(before: State, after: State, edit tx: saved_state.Tx) {
    // A new table won't compile until it's listed here, as a reminder to give it rules.
    State {
      names: _,
      disputes: _,
      stances: _,
      summaries: _,
      ballots: _,
      mail_choices: _,
      prompts: _,
      announcements: _,
      unsent_invitations: _,
    } = after

    user_id = copy tx.user_id
    change = rules.Change { before, after, user_id, role: tx.role, now: tx.now }
    kept_names = tx.keeps_rule(
      "only an admin renames someone who has joined",
      change.names_are_protected(tx.members),
    )
    proved require kept_names
    kept_choices =
      tx.keeps_rule("nobody turns another's mail off or on", change.mail_choices_are_own())
    proved require kept_choices

    kept_lead = tx.keeps_rule(
      "only its lead or a deadline changes a dispute",
      change.is_by_lead_or_deadline(),
    )
    proved require kept_lead
    kept_place =
      tx.keeps_rule("a lead who is there isn't replaced", change.leads_keep_their_place(tx.members))
    proved require kept_place
    kept_order = tx.keeps_rule("stages come in order", change.stages_are_in_order())
    proved require kept_order
    kept_options = tx.keeps_rule("options don't change under a writer", change.options_hold_still())
    proved require kept_options

    kept_notice = tx.keeps_rule("deadlines are fair", change.deadlines_are_fair())
    proved require kept_notice
    kept_deadlines =
      tx.keeps_rule("a deadline ends with its stage", change.deadlines_end_with_stages())
    proved require kept_deadlines
    kept_time = tx.keeps_rule("nothing gets in after a deadline", change.nothing_is_late())
    proved require kept_time
    kept_holds = tx.keeps_rule("a hold lasts until the lead acts", change.holds_last())
    proved require kept_holds

    kept_own_sides = tx.keeps_rule("nobody takes a side for another", change.sides_are_own())
    proved require kept_own_sides
    kept_neutral = tx.keeps_rule("the lead takes no side", change.lead_has_no_side())
    proved require kept_neutral
    kept_lock = tx.keeps_rule("sides lock when reviews start", change.sides_stay_locked())
    proved require kept_lock
    kept_both_sides = tx.keeps_rule(
      "each side has a writer who isn't disabled",
      change.both_sides_are_taken(tx.members),
    )
    proved require kept_both_sides

    kept_subject = tx.keeps_rule("a summary goes with its side", change.summaries_follow_sides())
    proved require kept_subject
    kept_own_words = tx.keeps_rule("only its author words a summary", change.words_are_own())
    proved require kept_own_words
    kept_wordings = tx.keeps_rule("every wording is kept", change.wordings_are_kept())
    proved require kept_wordings
    kept_size = tx.keeps_rule("a summary doesn't grow without end", change.summaries_stay_small())
    proved require kept_size
    kept_accepting = tx.keeps_rule("only an opponent accepts a wording", change.opponents_accept())
    proved require kept_accepting
    kept_returning = tx.keeps_rule("only an opponent returns a wording", change.opponents_return())
    proved require kept_returning
    kept_acceptances = tx.keeps_rule("an acceptance isn't taken back", change.acceptances_stand())
    proved require kept_acceptances
    kept_record = tx.keeps_rule("summaries end with the vote", change.summaries_end_with_vote())
    proved require kept_record

    kept_ballots =
      tx.keeps_rule("a writer casts only a ballot they earned", change.ballots_are_earned())
    proved require kept_ballots
    kept_count = tx.keeps_rule("the result is the count", change.result_is_the_count())
    proved require kept_count
    kept_results = tx.keeps_rule("only a tie's result changes", change.results_stand())
    proved require kept_results
  }
}

pub fn State.wants_mail(self, user_id: Str) -> Bool { @mail_choices.get(user_id) != false }

pub fn State.starting_side(self, dispute_id: Str, writer_id: Str) -> Side? {
  @stances.get((dispute_id, writer_id))?.side
}

pub fn State.stage(self, dispute_id: Str) -> Stage? { @disputes.get(dispute_id)?.stage }

pub fn State.is_overdue(self, dispute_id: Str, now: Moment) -> Bool {
  @disputes.get(dispute_id) is some(dispute) and dispute.deadlines.are_overdue(now)
}

pub fn State.writer_ids(self, dispute_id: Str) -> List<Text> {
  claim every writer_id: Text {
    result.has(writer_id) == (@stances.row((dispute_id, writer_id)) is not none)
  }

  @stances.all().under(dispute_id).keys().map(seat => seat.1)
}

pub fn State.headcount(self, dispute_id: Str, side: Side) -> Int {
  claim (result > 0) == any writer_id: Text { @stances.row((dispute_id, writer_id))?.side == side }

  @stances.all().under(dispute_id).keys().count(seat => @stances.get(seat)?.side == side)
}

pub fn State.has_enabled_writer(self, accounts: Members, dispute_id: Str, side: Side) -> Bool {
  claim result == any writer_id: Text {
    @stances.row((dispute_id, writer_id))?.side == side
      and accounts.get(writer_id)?.disabled != true
  }

  @writer_ids(dispute_id).any(writer_id => {
    @starting_side(dispute_id, writer_id) == side and accounts.get(writer_id)?.disabled != true
  })
}

// Whether both writers have a side in this dispute, and started on opposite ones.
pub fn State.are_opponents(self, dispute_id: Str, one_id: Str, other_id: Str) -> Bool {
  claim result
    == (@stances.row((dispute_id, one_id)) is some(one)
      and @stances.row((dispute_id, other_id)) is some(other)
      and one.side != other.side)

  side = @starting_side(dispute_id, one_id) else return false
  @starting_side(dispute_id, other_id) == side.opposite()
}

// Whether someone who started on the opposite side has accepted this writer's current summary.
pub fn State.has_earned_ballot(self, dispute_id: Str, writer_id: Str) -> Bool {
  claim result
    == (@summaries.row((dispute_id, writer_id)) is some(saved)
      and saved.current.acceptance is some(accepted)
      and @are_opponents(dispute_id, writer_id, accepted.reviewer_id))

  // `read` doesn't copy the summary's wordings, and every change asks this of each writer.
  some(some(acceptance)) =
    @summaries.read((dispute_id, writer_id), it => copy it.current.acceptance) else return false
  @are_opponents(dispute_id, writer_id, acceptance.reviewer_id)
}

// This opens no ballot, so it says no more about the vote than the roster does.
pub fn State.turnout(self, dispute_id: Str) -> Turnout {
  claim every writer_id: Text {
    result.earned.has(writer_id) == @has_earned_ballot(dispute_id, writer_id)
  }

  claim every writer_id: Text {
    result.voted.has(writer_id)
      == (@has_earned_ballot(dispute_id, writer_id)
        and @ballots.row((dispute_id, writer_id)) is not none)
  }

  Turnout.of(@writer_ids(dispute_id).map(writer_id => BallotStatus {
    writer_id,
    is_earned: @has_earned_ballot(dispute_id, writer_id),
    is_cast: @ballots.has((dispute_id, writer_id)),
  }))
}

pub fn State.has_wordings_left(self, dispute_id: Str, writer_id: Str) -> Bool {
  claim result
    == ((@summaries.row((dispute_id, writer_id))?.earlier.size else 0) + 1 < max_wordings)

  @summaries.read((dispute_id, writer_id), it => it.current_number() < max_wordings) else true
}

// How near a writer is to a ballot.
pub type Standing = unwritten | waiting | returned | earned

pub fn State.standing(self, dispute_id: Str, writer_id: Str) -> Standing {
  claim (result is :earned) == @has_earned_ballot(dispute_id, writer_id)

  if @has_earned_ballot(dispute_id, writer_id) { return :earned }
  is_waiting = @summaries.read((dispute_id, writer_id), it => it.current.returns.is_empty())
    else return :unwritten
  if is_waiting { :waiting } else { :returned }
}
