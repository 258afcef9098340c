// Posting a dispute, editing it, and listing the open ones.
import calls { Edit }
import unicode
import server/backend { Tx, User }
import ../share/prompt { Prompt }
import ../share/proposal { Proposal, Side }
import ../share/schedule { Schedule }
import ../share/stage { Stage }
import ./access
import ./account
import ./deadlines { Deadlines }
import ./state { Dispute, State }
import ./to_do

pub data Listed {
  key id: Text,
  proposal: Proposal,
  lead: Text,
  posted_at: Moment,
  stage: Stage,
  schedule: Schedule,
  is_held: Bool,
  headcounts: List<(Side, Int)>,
  to_do: List<Prompt>,
}

export query list(user: User, db: State) -> List<Listed> {
  open = access.disputes_newest_first(db, user).filter(((_, dispute)) => dispute.stage.is_open())
  open.map(((id, dispute)) => Listed {
    id,
    proposal: dispute.proposal,
    lead: account.name_of(db, dispute.lead_id),
    posted_at: dispute.posted_at,
    stage: dispute.stage,
    schedule: dispute.deadlines.schedule(),
    is_held: dispute.hold is not none,
    headcounts: Side.all.map(side => (side, db.headcount(id, side))),
    to_do: to_do.list(db, user, id, dispute),
  })
}

// Returns the new dispute's id.
export mutation post(
  user: User,
  edit db: State,
  edit tx: Tx,
  proposal: Proposal,
  schedule: Schedule = Schedule {},
) -> Text {
  access.check_may_post(user)
  check_options_differ(proposal)
  deadlines = Deadlines {}.changed_to(schedule, :choosing, tx.now)
  id = tx.new_id()
  db.disputes.insert(id, Dispute { proposal, lead_id: user.id, posted_at: tx.now, deadlines })
  id
}

export mutation update(
  user: User,
  edit db: State,
  edit tx: Tx,
  id: Text,
  change: Edit<Proposal>,
) -> Proposal {
  dispute = access.dispute(db, user, id, :edit_proposal, tx.now)
  proposal = change.over(dispute.proposal)
  check_options_differ(proposal)
  db.disputes.put(id, Dispute { ..dispute, proposal })
  proposal
}

// Ballots and results call an option by its name.
fn check_options_differ(proposal: Proposal) {
  if unicode.name_key(proposal.a.name) == unicode.name_key(proposal.b.name) {
    fail calls.invalid("Give the two options different names.")
  }
}
