// Posting a dispute, and listing them.
import calls
import unicode
import server/backend { Tx, User }
import ../share/proposal { Proposal }
import ./access
import ./account
import ./state { Dispute, State }

pub data Listed { key id: Text, proposal: Proposal, lead: Text, posted_at: Moment }

export query list(user: User, db: State) -> List<Listed> {
  access.disputes_newest_first(db, user).map(((id, dispute)) => Listed {
    id,
    proposal: dispute.proposal,
    lead: account.name_of(db, dispute.lead_id),
    posted_at: dispute.posted_at,
  })
}

// Returns the new dispute's id.
export mutation post(user: User, edit db: State, edit tx: Tx, proposal: Proposal) -> Text {
  access.check_may_post(user)
  check_options_differ(proposal)
  id = tx.new_id()
  db.disputes.insert(id, Dispute { proposal, lead_id: user.id, posted_at: tx.now })
  id
}

// Ballots and results call an option by its name.
fn check_options_differ(proposal: Proposal) {
  if unicode.name_key(proposal.a.name) == unicode.name_key(proposal.b.name) {
    fail calls.invalid("Give the two options different names.")
  }
}
