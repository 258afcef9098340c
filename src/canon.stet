// The record of the disputes that are over.
import fields
import server/backend { User }
import ./access
import ./account
import ./state { Dispute, State }

// A withdrawn dispute has no decision, and so none of the figures. The search reads only these
// fields, so any words that a row is to be found by belong here.
pub data Entry {
  key id: Text,
  question: Text,
  option_a: Text,
  option_b: Text,
  lead: Text,
  posted_at: Moment,
  remark: Text? = none,  // How it ended, unless that was by a majority.
  closed_at: Moment? = none,
  decision: Text? = none,
  votes_for: Int? = none,
  votes_against: Int? = none,
  changed_minds: Int? = none,
}

pub Entry is fields.Fields

export query list(user: User, db: State) -> List<Entry> {
  access.disputes_newest_first(db, user)
    .filter(((_, dispute)) => not dispute.stage.is_open())
    .map(((id, dispute)) => entry(db, id, dispute))
}

// The last few decisions, by when their votes closed.
export query latest(user: User, db: State) -> List<Entry> {
  var decided = list(user, db).filter(it => it.decision is not none)
  decided.sort_by(it => it.closed_at else it.posted_at)
  decided.reverse()
  decided.truncate(3)
  decided
}

fn entry(db: State, id: Str, dispute: Dispute) -> Entry {
  undecided = Entry {
    id,
    question: dispute.proposal.question,
    option_a: dispute.proposal.a.name,
    option_b: dispute.proposal.b.name,
    lead: account.name_of(db, dispute.lead_id),
    posted_at: dispute.posted_at,
    remark: remark(dispute),
  }

  outcome = dispute.outcome else return undecided
  winner = outcome.winner() else return undecided
  Entry {
    ..undecided,
    closed_at: outcome.closed_at,
    decision: Text(dispute.proposal.option(winner).name),
    votes_for: outcome.tally.votes(winner),
    votes_against: outcome.tally.votes(winner.opposite()),
    changed_minds: outcome.tally.changed_minds(),
  }
}

fn remark(dispute: Dispute) -> Text? {
  if dispute.stage is :withdrawn { return "Withdrawn" }
  if dispute.outcome?.tie_break is not none { "lead's call" } else { none }
}
