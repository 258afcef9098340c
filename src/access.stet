// Who may see and do what. Queries and mutations get their rows from these functions, and don't
// test the user themselves.
import calls
import error
import server/backend { Staff, User }
import server/members { Member, Members }
import server/private_rows
import ../share/stage { Stage }
import ./roles { Role }
import ./state { Ballot, Dispute, State }
import ./summary { Summary, Wording }

// ## Roles
// These take a role's rank, as an account has it. An admin is a lead too.

pub fn is_lead(role: Int) -> Bool { role >= Role.lead.rank() }
pub fn is_admin(role: Int) -> Bool { role >= Role.admin.rank() }

pub fn check_is_admin(staff: Staff) {
  if not is_admin(staff.role) { fail calls.forbidden("You aren't allowed to do that.") }
}

// ## People

// A writer sees only the people who take part in a dispute, and not who else has an account.
pub fn check_may_list_people(user: User) {
  if not is_lead(user.role) {
    fail calls.forbidden("Only a narrative lead can see who is in the room.")
  }
}

pub fn check_may_invite(staff: Staff, role: Role) {
  if role is not :writer { check_is_admin(staff) }
}

// Whether server/members would let `staff` change this account, so that People offers only what can
// work. That's one of a lower rank, or for an admin, another admin's.
pub fn may_change(staff: Staff, member: Member) -> Bool {
  member.role < staff.role
    or (member.role == staff.role and is_admin(staff.role) and member.id != staff.id)
}

pub fn may_withdraw(staff: Staff, member: Member) -> Bool {
  may_change(staff, member) and member.invited and may_free_address(staff, member)
}

// server/members refuses the other withdrawals that `may_withdraw` rules out.
pub fn check_may_free_address(staff: Staff, invitee: Member) {
  if not may_free_address(staff, invitee) {
    fail calls.forbidden("Only an admin can withdraw the invitation of someone who is disabled.")
  }
}

// Withdrawing an invitation frees its address, which would undo an admin's Disable.
fn may_free_address(staff: Staff, invitee: Member) -> Bool {
  not invitee.disabled or is_admin(staff.role)
}

// ## Disputes

// Everyone who has an account was invited to the writers' room, so each may see every dispute.
pub fn disputes_newest_first(db: State, _user: User) -> List<(Text, Dispute)> {
  db.disputes.all().reversed().to_list()
}

pub fn dispute_to_read(db: State, _user: User, id: Str) -> Dispute {
  db.disputes.get(id) else fail calls.not_found("There's no such dispute.")
}

pub fn check_may_post(user: User) {
  if not is_lead(user.role) {
    fail calls.forbidden("Only a narrative lead can post a dispute.")
  }
}

// The ids of the writers whom a dispute marks as disabled. It's all that a writer learns of
// accounts.
pub fn disabled_writers(db: State, accounts: Members, user: User, id: Str) -> List<Text> {
  claim if succeeds {
    every person_id: Text {
      result.has(person_id)
        == (db.disputes.row(id)?.stage is some(:choosing | :reviewing | :voting)
          and db.stances.row((id, person_id)) is not none
          and accounts.get(person_id)?.disabled == true)
    }
  }

  if dispute_to_read(db, user, id).stage is :tied | :settled | :withdrawn { return [] }
  db.writer_ids(id).filter(writer_id => accounts.get(writer_id)?.disabled == true)
}

// What someone is to one dispute.
pub type Part = lead | demoted_lead | writer | onlooker

// This and `allowed` take no `User`, since mail asks them about people who aren't calling.
pub fn part_in(db: State, user_id: Str, role: Int, id: Str, dispute: Dispute) -> Part {
  if dispute.lead_id == user_id {
    return if is_lead(role) { :lead } else { :demoted_lead }
  }

  if db.stances.has((id, user_id)) { :writer } else { :onlooker }
}

pub type Action =
  | take_side
  | argue
  | summarize
  | review
  | vote
  | edit_proposal
  | set_deadlines
  | open_review
  | open_vote
  | close_vote
  | break_tie
  | withdraw

// Returns the dispute if `user` may do `action` in it now. Otherwise the page shows why not.
pub fn dispute(db: State, user: User, id: Str, action: Action, now: Moment) -> Dispute {
  check_not_overdue(db, id, now)
  saved = dispute_to_read(db, user, id)
  has_ballot = db.has_earned_ballot(id, user.id)
  if refusal(db, user.id, user.role, id, saved, action, has_ballot) is some(reason) {
    fail calls.forbidden(reason)
  }

  saved
}

// What a call may do after a deadline depends on what that deadline does, so it has to come second.
// The page sends it again by itself after this error, as it wouldn't after `calls.unreachable`.
pub fn check_not_overdue(db: State, id: Str, now: Moment) {
  if db.is_overdue(id, now) {
    fail error.with_retry_after(error.unavailable("a deadline has just come"), 1s)
  }
}

// The page draws its buttons from this, so it offers only what the server would allow. Locking the
// sides also depends on accounts, so both ask share/locking.stet about that.
pub fn allowed(db: State, user_id: Str, role: Int, id: Str, saved: Dispute) -> List<Action> {
  unrefused(db, user_id, role, id, saved, db.has_earned_ballot(id, user_id))
}

// This and `refusal` are told whether the user has earned a ballot, so they read no summary. The
// proofs in privacy.stet rely on that.
fn unrefused(
  db: State,
  user_id: Str,
  role: Int,
  id: Str,
  saved: Dispute,
  has_ballot: Bool,
) -> List<Action> {
  Action.all.filter(action => refusal(db, user_id, role, id, saved, action, has_ballot) is none)
}

fn refusal(
  db: State,
  user_id: Str,
  role: Int,
  id: Str,
  saved: Dispute,
  action: Action,
  has_ballot: Bool = false,  // Only a vote needs one.
) -> Str? {
  // The rules would all hold if every vote were refused, so this says that an earned one isn't.
  claim if action is :vote
      and saved.stage is :voting
      and saved.lead_id != user_id
      and db.stances.has((id, user_id))
      and has_ballot {
    result is none
  }

  part = part_in(db, user_id, role, id, saved)
  if wrong_person(part, action, action.is_for_lead()) is some(reason) { return reason }
  if wrong_time(action, saved.stage) is some(reason) { return reason }
  match action {
    :edit_proposal if db.stances.count_under(id) > 0 =>
      "A writer has taken a side, so the options can't change."
    :vote if not has_ballot => "You can vote once an opponent has accepted your current summary."
    else => none
  }
}

table Action.is_for_lead(self) -> Bool {
  :take_side or :argue or :summarize or :review or :vote => false
  else => true
}

// The first row that matches wins.
table wrong_person(part: Part, action: Action, is_for_lead: Bool) -> Str? {
  :demoted_lead | _          | _    => "You're no longer a lead, so another has to take over."
  :lead         | _          | true => none
  _             | _          | true => "Only this dispute's lead can do that."
  :lead         | _          | _    => "You lead this dispute, so you take no side in it."
  :writer       | _          | _    => none
  :onlooker     | :take_side | _    => none
  :onlooker     | _          | _    => "You haven't taken a side in this dispute."
}

fn wrong_time(action: Action, stage: Stage) -> Str? {
  match (action, stage) {
    (_, :withdrawn) => "This dispute has been withdrawn."
    (_, :settled) => "This dispute has been settled."
    (:break_tie, :tied) => none
    (:break_tie, _) => "There's no tie to break."
    (_, :tied) => "The vote has closed."
    (:withdraw | :set_deadlines | :summarize, _) => none
    (:review, :choosing) => "Reviews start when the lead locks the sides."
    (:review, _) => none
    (:open_vote, :choosing) => "The sides have to be locked first."
    (:open_vote, :reviewing) => none
    (:open_vote, :voting) => "The vote is already open."
    (:vote | :close_vote, :voting) => none
    (:vote | :close_vote, _) => "The vote hasn't opened yet."
    (_, :choosing) => none
    else => "Sides are locked, now that summaries are being reviewed."
  }
}

// Returns why `user` may not become this dispute's lead. `lead` is the present one's account.
pub fn takeover_refusal(db: State, user: User, id: Str, saved: Dispute, lead: Member?) -> Str? {
  if not is_lead(user.role) { return "Only a narrative lead can take over a dispute." }
  if not saved.stage.is_open() { return "This dispute is over." }
  if db.stances.has((id, user.id)) {
    return "You've taken a side, so you can't lead this dispute."
  }

  if lead is some(member) and not member.disabled and is_lead(member.role) {
    return "This dispute already has a lead."
  }

  none
}

// ## Summaries

// Returns none if this writer has no summary, or if `user` may not read it yet.
pub fn summary_to_read(db: State, user: User, id: Str, saved: Dispute, writer_id: Str) -> Summary? {
  may_read = writer_id == user.id or match saved.stage {
    :choosing | :withdrawn => false  // A withdrawn dispute may have drafts that were never shown.
    :reviewing | :voting => part_in(db, user.id, user.role, id, saved) is :lead
      or db.are_opponents(id, writer_id, user.id)
    :tied | :settled => true
  }

  if may_read { db.summaries.get((id, writer_id)) } else { none }
}

pub fn summary_to_review(db: State, user: User, id: Str, writer_id: Str, now: Moment) -> Summary {
  _ = dispute(db, user, id, :review, now)
  if not db.are_opponents(id, writer_id, user.id) {
    fail calls.forbidden("Only someone who started on the opposite side can review this summary.")
  }

  db.summaries.get((id, writer_id)) else fail calls.not_found("They haven't written a summary yet.")
}

pub type Verdict = accept | send_back

// Returns what `user` may now say of `wording`, which is this writer's current one.
pub fn verdicts(
  db: State,
  user: User,
  id: Str,
  saved: Dispute,
  writer_id: Str,
  wording: Wording,
) -> List<Verdict> {
  may_review = refusal(db, user.id, user.role, id, saved, :review) is none
  if not may_review or not db.are_opponents(id, writer_id, user.id) { return [] }
  Verdict.all.filter(verdict => wrong_verdict(user, wording, verdict) is none)
}

pub fn wrong_verdict(user: User, wording: Wording, verdict: Verdict) -> Str? {
  if wording.acceptance is not none { return "This summary has already been accepted." }
  if verdict is :send_back and wording.returns.any(it => it.reviewer_id == user.id) {
    return "You've already returned this wording."
  }

  none
}

// ## Ballots

pub fn own_ballot(db: State, user: User, id: Str) -> Ballot? {
  claim if result is not none { db.ballots.row((id, user.id))?.owner == user.id }

  stored = try db.ballots.get((id, user.id))
  stored.read(private_rows.read_as(user.id))
}
