// One dispute, as the person who asks may see it.
import server/backend { User }
import ../share/proposal { Proposal, Prose, Side }
import ../share/stage { Stage }
import ./access { Action, Part }
import ./account
import ./state { Stance, State }

pub data Writer { key id: Text, name: Text, is_me: Bool, side: Side, argument: Prose }

pub data Room {
  id: Text,
  proposal: Proposal,
  lead: Text,
  posted_at: Moment,
  stage: Stage,
  writers: List<Writer>,
  my_part: Part,
  allowed: List<Action>,
}

export query show(user: User, db: State, id: Text) -> Room {
  dispute = access.dispute_to_read(db, user, id)
  Room {
    id,
    proposal: dispute.proposal,
    lead: account.name_of(db, dispute.lead_id),
    posted_at: dispute.posted_at,
    stage: dispute.stage,
    writers: db.stances.all().under(id).map(row => writer(db, user, row.key().1, row.value())),
    my_part: access.part_in(db, user, id, dispute),
    allowed: access.allowed(db, user, id, dispute),
  }
}

fn writer(db: State, user: User, writer_id: Str, stance: Stance) -> Writer {
  Writer {
    id: writer_id,
    name: account.name_of(db, writer_id),
    is_me: writer_id == user.id,
    side: stance.side,
    argument: stance.argument,
  }
}
