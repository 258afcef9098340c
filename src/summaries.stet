// Writing a summary of the other side's case.
import calls { Edit, Seen }
import unicode
import server/backend { Tx, User }
import ../share/proposal { Prose, Side }
import ../share/wordings { max_wordings }
import ./access
import ./stances
import ./state { State }
import ./summary { Summary, SummaryText, Wording }

// `side` is the writer's own. The change begins from "" if they have no summary yet.
// `was_accepted` keeps them from giving up an acceptance that they haven't heard about.
export mutation write(
  user: User,
  edit db: State,
  edit tx: Tx,
  id: Text,
  side: Side,
  was_accepted: Seen<Bool>,
  change: Edit<Prose>,
) -> Prose {
  claim if succeeds { db.summaries.row((id, user.id))?.current.text == result }

  // The words are saved nowhere else, so they're as private as the summary is.
  claim identical(db, State { ..old db, summaries: db.summaries })
  claim db.summaries.differs_only_at(old db.summaries, (id, user.id))

  dispute = access.dispute(db, user, id, :summarize, tx.now)
  _ = stances.own_stance(db, user, id, side)
  saved = db.summaries.get((id, user.id))
  typed = change.over(saved?.current.text else "")
  text =
    SummaryText.of(Text(unicode.trim(typed))) else fail calls.invalid("Write your summary first.")
  if saved?.current.text == text { return text }
  if not db.has_wordings_left(id, user.id) {
    fail calls.invalid("A summary can have only {max_wordings} wordings, so this one has to stand.")
  }

  was_accepted.check_unchanged(
    db.has_earned_ballot(id, user.id),
    message: "Your summary has just been accepted. Send this again if you still want to reword it.",
  )

  // Nobody else has read a draft from before the sides locked, so it isn't kept.
  summary = if saved is some(previous) and dispute.stage is not :choosing {
    previous.reworded(text, tx.now)
  } else {
    Summary { current: Wording { text, written_at: tx.now } }
  }

  db.summaries.put((id, user.id), summary)
  text
}
