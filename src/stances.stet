// Taking a side, arguing for it, and leaving it.
import calls { Edit, Seen }
import server/backend { User }
import ../share/proposal { Proposal, Prose, Side }
import ./access
import ./state { Stance, State }

// `seen` is the proposal as the writer read it, so nobody takes a side on one that has changed.
export mutation take_side(user: User, edit db: State, id: Text, seen: Seen<Proposal>, side: Side) {
  dispute = access.dispute(db, user, id, :take_side)
  seen.check_unchanged(dispute.proposal)
  if db.starting_side(id, user.id) == side { return }
  db.stances.put((id, user.id), Stance { side })
  db.summaries.remove((id, user.id))  // It was of the side that they're now on.
}

export mutation leave(user: User, edit db: State, id: Text) {
  _ = access.dispute(db, user, id, :take_side)
  db.stances.remove((id, user.id))
  db.summaries.remove((id, user.id))
}

export mutation argue(
  user: User,
  edit db: State,
  id: Text,
  side: Side,
  change: Edit<Prose>,
) -> Prose {
  _ = access.dispute(db, user, id, :argue)
  argument = change.over(own_stance(db, user, id, side).argument)
  db.stances.put((id, user.id), Stance { side, argument })
  argument
}

// `side` is the one that the writer's screen showed. If they've changed sides in another tab, what
// they typed here is about the wrong option.
pub fn own_stance(db: State, user: User, id: Str, side: Side) -> Stance {
  if db.stances.get((id, user.id)) is some(stance) and stance.side == side { return stance }
  fail calls.invalid("You've changed sides since you began writing this.")
}
