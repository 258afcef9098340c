// Accepting an opponent's summary as fair, or returning it with a note.
import calls { Seen }
import server/backend { Tx, User }
import ./access { Verdict }
import ./state { State }
import ./summary { Acceptance, Note, Return, Summary }

// The wording that a reviewer read. Its number tells it from an earlier one with the same words.
pub data Reading { number: Int, text: Text }

export mutation accept(
  user: User,
  edit db: State,
  edit tx: Tx,
  id: Text,
  writer_id: Text,
  seen: Seen<Reading>,
) {
  // What's accepted is exactly what the reviewer read, and it earns its writer a ballot.
  claim if succeeds {
    db.summaries.row((id, writer_id)) is some(accepted)
      and accepted.current.text == seen.value.text
      and accepted.earlier.size + 1 == seen.value.number
      and db.has_earned_ballot(id, writer_id)
  }

  var summary = as_read(db, user, id, writer_id, seen, :accept)
  summary.current.acceptance = Acceptance { reviewer_id: user.id, at: tx.now }
  db.summaries.put((id, writer_id), summary)
}

export mutation send_back(
  user: User,
  edit db: State,
  edit tx: Tx,
  id: Text,
  writer_id: Text,
  seen: Seen<Reading>,
  note: Note,
) {
  var summary = as_read(db, user, id, writer_id, seen, :send_back)
  summary.current.returns.push(Return { reviewer_id: user.id, note, at: tx.now })
  db.summaries.put((id, writer_id), summary)
}

// Returns the summary, if it's still as `user` read it and they may give it this verdict.
fn as_read(
  db: State,
  user: User,
  id: Str,
  writer_id: Str,
  seen: Seen<Reading>,
  verdict: Verdict,
) -> Summary {
  saved = access.summary_to_review(db, user, id, writer_id)
  seen.check_unchanged(
    Reading { number: saved.current_number(), text: saved.current.text },
    message: "This summary has been reworded since you read it. Read the new wording first.",
  )

  if access.wrong_verdict(user, saved.current, verdict) is some(reason) {
    fail calls.invalid(reason)
  }

  saved
}
