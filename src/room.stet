// One dispute, as the person who asks may see it.
import server/backend { User }
import ../share/proposal { Proposal, Prose, Side }
import ../share/stage { Stage }
import ./access { Action, Part }
import ./account
import ./state { Dispute, Seat, Stance, State }
import ./summary { Summary }

// A summary's wordings are numbered from 1.
pub data Wording { key number: Int, text: Text, written_at: Moment }

pub data Writer {
  key id: Text,
  name: Text,
  is_me: Bool,
  side: Side,
  argument: Prose,
  wordings: List<Wording>,  // The current one is last. There are none if the summary is hidden.
}

pub data Room {
  id: Text,
  proposal: Proposal,
  lead: Text,
  posted_at: Moment,
  stage: Stage,
  writers: List<Writer>,
  my_part: Part,
  allowed: List<Action>,
}

export query show(user: User, db: State, id: Text) -> Room {
  dispute = access.dispute_to_read(db, user, id)
  Room {
    id,
    proposal: dispute.proposal,
    lead: account.name_of(db, dispute.lead_id),
    posted_at: dispute.posted_at,
    stage: dispute.stage,
    writers: db.stances.all()
      .under(id)
      .map(row => writer(db, user, dispute, row.key(), row.value())),
    my_part: access.part_in(db, user, id, dispute),
    allowed: access.allowed(db, user, id, dispute),
  }
}

fn writer(db: State, user: User, dispute: Dispute, seat: Seat, stance: Stance) -> Writer {
  (id, writer_id) = seat
  readable = access.summary_to_read(db, user, id, dispute, writer_id)
  Writer {
    id: writer_id,
    name: account.name_of(db, writer_id),
    is_me: writer_id == user.id,
    side: stance.side,
    argument: stance.argument,
    wordings: readable.map(it => wordings(it)) else [],
  }
}

fn wordings(saved: Summary) -> List<Wording> {
  var shown = List<Wording>()
  for i, wording in saved.earlier + [saved.current] {
    shown.push(Wording { number: i + 1, text: wording.text, written_at: wording.written_at })
  }

  shown
}
