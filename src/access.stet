// Who may see and do what. Queries and mutations get their rows from these functions, and don't
// test the user themselves.
import calls
import server/backend { User }
import ../share/proposal { Side }
import ../share/stage { Stage }
import ./roles { Role }
import ./state { Dispute, State }
import ./summary { Summary }

// Everyone who has an account was invited to the writers' room, so each may see every dispute.
pub fn disputes_newest_first(db: State, _user: User) -> List<(Text, Dispute)> {
  db.disputes.all().reversed().to_list()
}

pub fn dispute_to_read(db: State, _user: User, id: Str) -> Dispute {
  db.disputes.get(id) else fail calls.not_found("There's no such dispute.")
}

pub fn check_may_post(user: User) {
  if user.role < Role.lead.rank() {
    fail calls.forbidden("Only a narrative lead can post a dispute.")
  }
}

// What someone is to one dispute.
pub type Part = lead | demoted_lead | writer | onlooker

pub fn part_in(db: State, user: User, id: Str, dispute: Dispute) -> Part {
  if dispute.lead_id == user.id {
    return if user.role >= Role.lead.rank() { :lead } else { :demoted_lead }
  }

  if db.stances.has((id, user.id)) { :writer } else { :onlooker }
}

pub type Action = take_side | argue | summarize | edit_proposal | open_review | withdraw

// Returns the dispute if `user` may do `action` in it now. Otherwise the page shows why not.
pub fn dispute(db: State, user: User, id: Str, action: Action) -> Dispute {
  saved = dispute_to_read(db, user, id)
  if refusal(db, user, id, saved, action) is some(reason) { fail calls.forbidden(reason) }
  saved
}

// The page draws its buttons from this, so it offers only what the server would allow.
pub fn allowed(db: State, user: User, id: Str, saved: Dispute) -> List<Action> {
  Action.all.filter(action => refusal(db, user, id, saved, action) is none)
}

fn refusal(db: State, user: User, id: Str, saved: Dispute, action: Action) -> Str? {
  if wrong_person(action, part_in(db, user, id, saved)) is some(reason) { return reason }
  if wrong_time(action, saved.stage) is some(reason) { return reason }
  match action {
    :edit_proposal if db.stances.count_under(id) > 0 =>
      "A writer has taken a side, so the options can't change."
    :open_review if Side.all.any(side => db.headcount(id, side) == 0) =>
      "Each side needs a writer before summaries can be reviewed."
    else => none
  }
}

// In these tables, the first row that matches wins.
table wrong_person(action: Action, part: Part) -> Str? {
  _                                  | :demoted_lead => "You're no longer a lead, so an admin has to take this dispute over."
  :take_side or :argue or :summarize | :lead         => "You lead this dispute, so you take no side in it."
  :argue or :summarize               | :onlooker     => "You haven't taken a side in this dispute."
  :take_side or :argue or :summarize | _             => none
  _                                  | :lead         => none
  _                                  | _             => "Only this dispute's lead can do that."
}

table wrong_time(action: Action, stage: Stage) -> Str? {
  _                       | :withdrawn        => "This dispute has been withdrawn."
  _                       | :settled or :tied => "The vote has closed."
  :withdraw or :summarize | _                 => none
  _                       | :choosing         => none
  _                       | _                 => "Sides are locked, now that summaries are being reviewed."
}

// Returns none if this writer has no summary, or if `user` may not read it yet.
pub fn summary_to_read(db: State, user: User, id: Str, saved: Dispute, writer_id: Str) -> Summary? {
  may_read = writer_id == user.id or match saved.stage {
    :choosing | :withdrawn => false  // A withdrawn dispute may have drafts that were never shown.
    :reviewing | :voting => saved.lead_id == user.id or db.are_opponents(id, writer_id, user.id)
    :tied | :settled => true
  }

  if may_read { db.summaries.get((id, writer_id)) } else { none }
}
