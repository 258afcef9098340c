// Keeps track of each invitation until the relay takes it, so that People can mark one that's lost.
// No other file reads or writes `unsent_invitations`.
//
// The mail queue can't say that by itself. It forgets a failure after 30 days, and keeps no record
// of dropping a mail whose invitee was disabled, or whose link expired, while it waited.
import error
import system
import tasks
import server/backend { Tx }
import server/jobs { Queue }
import server/members { Member, ResetMails }
import server/rules { no_caller }
import server/store
import ./state { database, State }

const time_between_checks = 15s

pub fn is_undelivered(db: State, member: Member) -> Bool {
  member.invited and db.unsent_invitations.get(member.id) == :given_up
}

// Call this as an invitation is queued. It takes the place of any earlier one, and its mark.
pub fn note_queued(edit db: State, invitee_id: Str, now: Moment) {
  db.unsent_invitations.put(invitee_id, :queued(now))
}

// For when the relay has taken their invitation, or they've joined or been withdrawn.
pub fn forget(edit db: State, invitee_id: Str) { db.unsent_invitations.remove(invitee_id) }

// Calls `send`, which mails this member their link or fails, and notes that an invitee's went.
pub fn track(member: Member, send: fn() fails error.Error) {
  if not member.invited { return send() }
  unsent = database.state().unsent_invitations.get(member.id)
  send()
  if unsent is not some(:queued(_)) { return }
  database.change(no_caller(), (db, _) => {
    // They may have been invited again while the relay was taking this one.
    if db.unsent_invitations.get(member.id) == unsent { forget(edit db, member.id) }
  })
}

// Marks each invitation that's given up, until the server stops.
pub fn watch() {
  loop {
    // Only the queue knows of a mail that an invitee asked for, or that an earlier release queued.
    failed =
      store.read_state(database.jobs(), all => all.stuck(ResetMails {}, most: system.no_limit))
    failed_ids = failed.filter(job => job.is_given_up).map(job => job.value)
    database.change(no_caller(), (db, tx) => mark_given_up(edit db, tx, failed_ids))
    if tasks.sleep(time_between_checks) is not :woke { return }
  }
}

// A mail that hasn't gone, and is no longer waiting to, has been given up.
fn mark_given_up(edit db: State, tx: Tx, failed_ids: [Text]) {
  for id in db.unsent_invitations.all().keys() + failed_ids {
    member = tx.members.get(id) else continue
    if member.invited and not is_undelivered(db, member) and ResetMails {}.count_for(tx, id) == 0 {
      db.unsent_invitations.put(id, :given_up)
    }
  }
}
