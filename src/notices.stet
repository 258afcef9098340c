// Who is to be mailed about a dispute, and when. letters.stet says what, and postman.stet sends it.
import json { Json }
import server/backend { Tx }
import server/jobs
import server/members { Members }
import ./prompts
import ./state { Occasion, State }

const reminder_notice = 24h

// A mail that's waiting to go. It holds nothing of the story, since it's written as it's sent.
pub data Notice { dispute_id: Text, person_id: Text, occasion: Occasion }

pub Notice is Json { is_saved = true }

pub data Outbox {}

pub Outbox is jobs.Queue {
  name = "dispute mail"
  Value = Notice
}

// This runs at the end of every change, so no mutation has to remember its mail.
pub fn follow_change(before: State, edit db: State, accounts: Members, now: Moment) {
  claim identical(db, State { ..old db, prompts: db.prompts, announcements: db.announcements })

  for id in changed_disputes(before, db) {
    prompts.follow_dispute(edit db, accounts, id, now)
    plan_announcements(before, edit db, id, now)
  }
}

fn plan_announcements(before: State, edit db: State, id: Str, now: Moment) {
  earlier = before.disputes.get(id)?.deadlines.times() else []
  later = db.disputes.get(id)?.deadlines.times() else []
  for at in earlier {
    if not later.has(at) { db.announcements.remove((id, at - reminder_notice)) }
  }

  for at in later {
    if not earlier.has(at) and at - reminder_notice >= now {
      db.announcements.put((id, at - reminder_notice), :reminder(at))
    }
  }

  if before.stage(id)?.is_open() == true and db.stage(id)?.is_open() == false {
    db.announcements.put((id, now), :ending)
  }
}

fn changed_disputes(before: State, after: State) -> Set<Text> {
  var ids = Set<Text>()
  _ = after.disputes.all_changes(before.disputes, (id, _, _) => note(edit ids, id))
  _ = after.stances.all_changes(before.stances, (seat, _, _) => note(edit ids, seat.0))
  _ = after.summaries.all_changes(before.summaries, (seat, _, _) => note(edit ids, seat.0))
  _ = after.ballots.all_changes(before.ballots, (seat, _, _) => note(edit ids, seat.0))
  ids
}

// Returns true, so that `all_changes` goes on.
fn note(edit ids: Set<Text>, id: Str) -> Bool {
  ids.add(id)
  true
}

// Queues an announcement for everyone. `letters.letter` says whom it's for, since after a restart
// that may depend on a deadline that's still to be acted on.
pub fn announce(edit db: State, edit tx: Tx, key: (Text, Moment)) {
  dispute_id = key.0
  occasion = db.announcements.get(key) else panic("a row that's due is there")
  db.announcements.remove(key)
  for person_id in tx.members.list().items.map(it => it.id) {
    Outbox {}.add(edit tx, person_id, Notice { dispute_id, person_id, occasion })
  }
}
