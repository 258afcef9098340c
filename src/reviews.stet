// Accepting an opponent's summary as fair, or returning it with a note.
import calls { Seen }
import server/backend { Tx, User }
import ./access { Verdict }
import ./state { State }
import ./summary { Acceptance, Note, Return, Summary }

// The wording that a reviewer read. Its number tells it from an earlier one with the same words.
pub data Reading { number: Int, text: Text }

export mutation accept(
  user: User,
  edit db: State,
  edit tx: Tx,
  id: Text,
  writer_id: Text,
  seen: Seen<Reading>,
) {
  // The rules would all hold if every review were refused, so this says just when one is.
  claim succeeds == is_open_to_review(old db, user.id, id, writer_id, seen.value, tx.now)

  // What's accepted is exactly what the reviewer read, and it earns its writer a ballot.
  claim if succeeds {
    db.summaries.row((id, writer_id)) is some(accepted)
      and is_as_read(accepted, seen.value)
      and db.has_earned_ballot(id, writer_id)
  }

  var summary = as_read(db, user, id, writer_id, seen, :accept, tx.now)
  summary.current.acceptance = Acceptance { reviewer_id: user.id, at: tx.now }
  db.summaries.put((id, writer_id), summary)
}

export mutation send_back(
  user: User,
  edit db: State,
  edit tx: Tx,
  id: Text,
  writer_id: Text,
  seen: Seen<Reading>,
  note: Note,
) {
  spec notes = old db.summaries.row((id, writer_id))?.current.returns
  spec has_returned = notes is some(earlier) and earlier.any(it => it.reviewer_id == user.id)
  claim succeeds
    == (is_open_to_review(old db, user.id, id, writer_id, seen.value, tx.now) and not has_returned)

  // The note is saved as it was written, on the very wording that the reviewer read.
  claim if succeeds {
    db.summaries.row((id, writer_id)) is some(returned)
      and is_as_read(returned, seen.value)
      and returned.current.returns.last()?.note == note
  }

  // It's saved nowhere else, so it's as private as the summary is.
  claim identical(db, State { ..old db, summaries: db.summaries })
  claim db.summaries.differs_only_at(old db.summaries, (id, writer_id))

  var summary = as_read(db, user, id, writer_id, seen, :send_back, tx.now)
  summary.current.returns.push(Return { reviewer_id: user.id, note, at: tx.now })
  db.summaries.put((id, writer_id), summary)
}

// The brief's rule, in terms of the saved rows and none of the code's helpers.
spec fn is_open_to_review(
  db: State,
  reviewer_id: Str,
  id: Str,
  writer_id: Str,
  reading: Reading,
  now: Moment,
) -> Bool {
  db.disputes.row(id) is some(dispute)
    and dispute.stage is :reviewing | :voting
    and not dispute.deadlines.are_overdue(now)
    and dispute.lead_id != reviewer_id
    and db.stances.row((id, writer_id)) is some(writer)
    and db.stances.row((id, reviewer_id)) is some(reviewer)
    and reviewer.side != writer.side
    and db.summaries.row((id, writer_id)) is some(summary)
    and summary.current.acceptance is none
    and is_as_read(summary, reading)
}

spec fn is_as_read(summary: Summary, reading: Reading) -> Bool {
  summary.current.text == reading.text and summary.earlier.size + 1 == reading.number
}

// Returns the summary, if it's still as `user` read it and they may give it this verdict.
fn as_read(
  db: State,
  user: User,
  id: Str,
  writer_id: Str,
  seen: Seen<Reading>,
  verdict: Verdict,
  now: Moment,
) -> Summary {
  saved = access.summary_to_review(db, user, id, writer_id, now)
  seen.check_unchanged(
    Reading { number: saved.current_number(), text: saved.current.text },
    message: "This summary has been reworded since you read it. Read the new wording first.",
  )

  if access.wrong_verdict(user, saved.current, verdict) is some(reason) {
    fail calls.invalid(reason)
  }

  saved
}
