// Writing a summary of the other side's case.
import calls { Edit }
import unicode
import server/backend { Tx, User }
import ../share/proposal { Prose, Side }
import ./access
import ./stances
import ./state { State }
import ./summary { Summary, SummaryText, Wording }

// `side` is the writer's own. The change begins from "" if they have no summary yet.
export mutation write(
  user: User,
  edit db: State,
  edit tx: Tx,
  id: Text,
  side: Side,
  change: Edit<Prose>,
) -> Prose {
  dispute = access.dispute(db, user, id, :summarize)
  _ = stances.own_stance(db, user, id, side)
  saved = db.summaries.get((id, user.id))
  typed = change.over(saved?.current.text else "")
  text =
    SummaryText.of(Text(unicode.trim(typed))) else fail calls.invalid("Write your summary first.")
  if saved?.current.text == text { return text }

  // Nobody else has read a draft from before the sides locked, so it isn't kept.
  summary = if saved is some(previous) and dispute.stage is not :choosing {
    previous.reworded(text, tx.now)
  } else {
    Summary { current: Wording { text, written_at: tx.now } }
  }

  db.summaries.put((id, user.id), summary)
  text
}
