// The record of the disputes that are over.
import fields
import server/backend { User }
import ./access
import ./account
import ./state { Dispute, State }

// A withdrawn dispute has no decision, and so none of the figures.
pub data Entry {
  key id: Text,
  question: Text,
  lead: Text,
  posted_at: Moment,
  closed_at: Moment? = none,
  decision: Text? = none,
  votes_for: Int? = none,
  votes_against: Int? = none,
  changed_minds: Int? = none,
}

pub Entry is fields.Fields

export query list(user: User, db: State) -> List<Entry> {
  access.disputes_newest_first(db, user)
    .filter(((_, dispute)) => not dispute.stage.is_open())
    .map(((id, dispute)) => entry(db, id, dispute))
}

// The last few decisions, by when their votes closed.
export query latest(user: User, db: State) -> List<Entry> {
  var decided = list(user, db).filter(it => it.decision is not none)
  decided.sort_by(it => it.closed_at else it.posted_at)
  decided.reverse()
  decided.truncate(3)
  decided
}

fn entry(db: State, id: Str, dispute: Dispute) -> Entry {
  undecided = Entry {
    id,
    question: dispute.proposal.question,
    lead: account.name_of(db, dispute.lead_id),
    posted_at: dispute.posted_at,
  }

  outcome = dispute.outcome else return undecided
  winner = outcome.winner() else return undecided
  Entry {
    ..undecided,
    closed_at: outcome.closed_at,
    decision: Text(dispute.proposal.option(winner).name),
    votes_for: outcome.tally.votes(winner),
    votes_against: outcome.tally.votes(winner.opposite()),
    changed_minds: outcome.tally.changed_minds(),
  }
}
