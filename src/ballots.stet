// Casting a ballot.
import calls { Seen }
import server/backend { User }
import server/private_rows { Private }
import ../share/proposal { Side }
import ./access
import ./state { Ballot, State }

// `earlier` is the vote that the writer's screen showed, so a late call is refused if that has
// changed. A vote that has been changed and changed back isn't noticed.
export mutation cast(user: User, edit db: State, id: Text, earlier: Seen<Side?>, vote: Side) {
  // An earned vote is refused only if the writer's screen was out of date.
  claim succeeds
    == (old db.disputes.row(id) is some(dispute)
      and dispute.stage is :voting
      and dispute.lead_id != user.id
      and (old db).has_earned_ballot(id, user.id)
      and earlier.value == access.own_vote(old db, user, id))
  claim if succeeds { access.own_vote(db, user, id) == vote }

  // The vote is saved nowhere else, so it's as private as the ballot is.
  claim identical(db, State { ..old db, ballots: db.ballots })
  claim db.ballots.differs_only_at(old db.ballots, (id, user.id))

  _ = access.dispute(db, user, id, :vote)
  earlier.check_unchanged(
    access.own_vote(db, user, id),
    message: "Your vote has changed since this screen showed it. Check it, and try again.",
  )

  db.ballots.put((id, user.id), Private(user.id, Ballot { vote }))
}
