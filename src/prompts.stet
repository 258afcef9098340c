// Keeps track of how long each "Your turn" prompt has stood, so that it's mailed once.
import server/backend { Tx }
import server/jobs { Queue }
import server/members { Member, Members }
import ../share/prompt { Prompt }
import ./notices { Notice, Outbox }
import ./state { Dispute, Seat, State }
import ./to_do { Progress }

const time_before_mail = 10m

// A mail has five more minutes to go in. It waits for some of them, so that prompts which appeared
// moments apart don't bring two mails that say the same.
const time_to_gather = 2m

// One appearance of a prompt. It's forgotten when the prompt goes.
pub data Appearance { kind: Prompt, since: Moment, queued_at: Moment? = none }

pub fn Appearance.mail_due(self) -> Moment? {
  if @queued_at is none { @since + time_before_mail + time_to_gather } else { none }
}

// A changed number of summaries to review isn't a new prompt.
fn kind_of(item: Prompt) -> Prompt {
  if item is :review(_) { :review(0) } else { item }
}

pub fn follow_dispute(edit db: State, accounts: Members, id: Str, now: Moment) {
  dispute = db.disputes.get(id) else return
  progress = to_do.progress(db, id)
  for member in accounts.list().items { follow(edit db, member, id, dispute, progress, now) }
}

// Call this after changing an account, since `notices.follow_change` can't see that.
pub fn follow_account(edit db: State, tx: Tx, user_id: Str) {
  member = tx.members.get(user_id) else return
  for id in db.disputes.all().keys() {
    dispute = db.disputes.get(id) else continue
    if not dispute.stage.is_open() { continue }
    progress = to_do.progress(db, id)
    follow(edit db, member, id, dispute, progress, tx.now)
  }
}

fn follow(
  edit db: State,
  member: Member,
  id: Str,
  dispute: Dispute,
  progress: Progress,
  now: Moment,
) {
  seat: Seat = (id, member.id)
  known = db.prompts.get(seat) else []

  // Someone who can't sign in sees no prompts, so theirs appear once they can.
  items: List<Prompt> = if member.disabled or member.invited {
    []
  } else {
    to_do.list_for(db, member.id, member.role, id, dispute, progress)
  }

  standing = items.map(item => {
    known.first_where(it => it.kind == kind_of(item))
      else Appearance { kind: kind_of(item), since: now }
  })

  if standing == known { return }
  if standing.is_empty() { db.prompts.remove(seat) } else { db.prompts.put(seat, standing) }
}

// Queues one mail for all of a person's prompts in a dispute that have now stood long enough.
pub fn queue_mail(edit db: State, edit tx: Tx, seat: Seat) {
  var standing = db.prompts.get(seat) else panic("a row that's due is there")
  for edit appearance in standing {
    if appearance.queued_at is none and appearance.since + time_before_mail <= tx.now {
      appearance.queued_at = tx.now
    }
  }

  db.prompts.put(seat, standing)
  (dispute_id, person_id) = seat
  Outbox {}.add(edit tx, person_id, Notice { dispute_id, person_id, occasion: :turn(tx.now) })
}
