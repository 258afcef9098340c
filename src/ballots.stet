// Casting a ballot.
import calls { Seen }
import server/backend { Tx, User }
import server/private_rows { Private }
import ../share/press { Press }
import ../share/proposal { Side }
import ./access
import ./state { Ballot, State }

// `shown` is the press behind the vote that the writer's screen showed, or none if it showed no
// vote.
export mutation cast(
  user: User,
  edit db: State,
  edit tx: Tx,
  id: Text,
  shown: Seen<Press?>,
  press: Press,
  vote: Side,
) {
  // The saved vote is one that this screen showed, or one that it cast before this press.
  spec saved = access.own_ballot(old db, user, id)?.press
  spec is_informed = saved == shown.value
    or (saved is some(last) and last.screen == press.screen and last.number < press.number)

  // An earned vote is refused only if it could undo a newer one.
  claim succeeds
    == (old db.disputes.row(id) is some(dispute)
      and dispute.stage is :voting
      and not dispute.deadlines.are_overdue(tx.now)
      and dispute.lead_id != user.id
      and (old db).has_earned_ballot(id, user.id)
      and is_informed)
  claim if succeeds { access.own_ballot(db, user, id) == Ballot { vote, press } }

  // The vote and its press are saved nowhere else, so they're as private as the ballot is.
  claim identical(db, State { ..old db, ballots: db.ballots })
  claim db.ballots.differs_only_at(old db.ballots, (id, user.id))

  _ = access.dispute(db, user, id, :vote, tx.now)
  latest = access.own_ballot(db, user, id)?.press

  // A screen knows of its own earlier presses, even before they've been answered.
  if not (latest is some(other) and press.comes_after(other)) {
    shown.check_unchanged(
      latest,
      message: "Your vote has changed since this screen showed it. Check it, and try again.",
    )
  }

  db.ballots.put((id, user.id), Private(user.id, Ballot { vote, press }))
}
