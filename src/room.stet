// One dispute, as the person who asks may see it.
import server/backend { User }
import ../share/hold { Hold }
import ../share/outcome { Outcome }
import ../share/press { Press }
import ../share/prompt { Prompt }
import ../share/proposal { Proposal, Prose, Side }
import ../share/schedule { Schedule }
import ../share/stage { Stage }
import ../share/wordings { wordings_per_page }
import ./access { Action, Part, Verdict }
import ./account
import ./state { database, Dispute, Seat, Stance, State }
import ./summary
import ./to_do

pub data Note { reviewer: Text, text: Text }

pub data Wording {
  key number: Int,
  text: Text,
  written_at: Moment,
  notes: List<Note>,
  accepted_by: Text?,
}

pub type Standing = state.Standing

pub data Writer {
  key id: Text,
  name: Text,
  is_me: Bool,
  side: Side,
  argument: Prose,
  standing: Standing,
  has_voted: Bool,
  verdicts: List<Verdict>,  // What the person who asks may say of this summary.
  current: Wording?,        // It's none if the summary is hidden. `history` has the earlier ones.
}

pub data Room {
  id: Text,
  proposal: Proposal,
  lead: Text,
  posted_at: Moment,
  stage: Stage,
  schedule: Schedule,
  hold: Hold?,
  outcome: Outcome?,
  writers: List<Writer>,
  my_part: Part,
  my_vote: Side?,
  my_press: Press?,  // The one that cast `my_vote`.
  allowed: List<Action>,
  to_do: List<Prompt>,
}

export query show(user: User, db: State, id: Text) -> Room {
  dispute = access.dispute_to_read(db, user, id)
  ballot = access.own_ballot(db, user, id)
  Room {
    id,
    proposal: dispute.proposal,
    lead: account.name_of(db, dispute.lead_id),
    posted_at: dispute.posted_at,
    stage: dispute.stage,
    schedule: dispute.deadlines.schedule(),
    hold: dispute.hold,
    outcome: dispute.outcome,
    writers: writers(db, user, id, dispute),
    my_part: access.part_in(db, user.id, user.role, id, dispute),
    my_vote: ballot?.vote,
    my_press: ballot?.press,
    allowed: access.allowed(db, user.id, user.role, id, dispute),
    to_do: to_do.list(db, user, id, dispute),
  }
}

// This isn't part of `show`, since a query that takes `db` can't read accounts.
export query disabled_writers(user: User, id: Text) -> List<Text> {
  access.disabled_writers(database.state(), database.members(), user, id)
}

// This maps over a list, and not the table, so that the proofs in privacy.stet can follow it.
pub fn writers(db: State, user: User, id: Str, dispute: Dispute) -> List<Writer> {
  stances = db.stances.all().under(id).to_list()
  stances.map(((seat, stance)) => writer(db, user, dispute, seat, stance))
}

fn writer(db: State, user: User, dispute: Dispute, seat: Seat, stance: Stance) -> Writer {
  (id, writer_id) = seat
  readable = access.summary_to_read(db, user, id, dispute, writer_id)
  Writer {
    id: writer_id,
    name: account.name_of(db, writer_id),
    is_me: writer_id == user.id,
    side: stance.side,
    argument: stance.argument,
    standing: db.standing(id, writer_id),
    has_voted: db.ballots.has(seat),
    verdicts: readable.map(it => access.verdicts(db, user, id, dispute, writer_id, it.current))
      else [],
    current: readable.map(it => wording(db, it.current_number(), it.current)),
  }
}

// A wording, and the text that it replaced.
pub data Revision { wording: Wording, previous: Text? }

// One page of a summary's wordings, with the newest first. The first page is 1, and every page of a
// hidden summary is empty.
export query history(
  user: User,
  db: State,
  id: Text,
  writer_id: Text,
  page: u32,
) -> List<Revision> {
  dispute = access.dispute_to_read(db, user, id)
  saved = access.summary_to_read(db, user, id, dispute, writer_id) else return []
  revisions(db, saved.earlier + [saved.current], page)
}

fn revisions(db: State, wordings: [summary.Wording], page: Int) -> List<Revision> {
  var found = List<Revision>()
  for i, saved in reverse wordings {
    if (wordings.size - 1 - i) / wordings_per_page + 1 != page { continue }
    found.push(Revision { wording: wording(db, i + 1, saved), previous: wordings.get(i - 1)?.text })
  }

  found
}

fn wording(db: State, number: Int, saved: summary.Wording) -> Wording {
  Wording {
    number,
    text: saved.text,
    written_at: saved.written_at,
    notes: saved.returns.map(it => Note {
      reviewer: account.name_of(db, it.reviewer_id),
      text: it.note,
    }),
    accepted_by: saved.acceptance.map(it => account.name_of(db, it.reviewer_id)),
  }
}
