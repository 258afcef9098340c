// Taking a side, arguing for it, and leaving it.
import calls { Edit, Seen }
import server/backend { Tx, User }
import ../share/proposal { Proposal, Prose, Side }
import ./access
import ./state { Seat, Stance, State }

// What a writer gives up by changing or leaving their side.
pub data Stake { side: Side, argument: Text, summary: Text? }

// `seen` is the proposal as the writer read it, so nobody takes a side on one that has changed.
// `stake` is none if their screen showed them with no side.
export mutation take_side(
  user: User,
  edit db: State,
  edit tx: Tx,
  id: Text,
  seen: Seen<Proposal>,
  stake: Seen<Stake?>,
  side: Side,
) {
  claim is_as_shown(old db, (id, user.id), stake.value) or identical(db, old db)

  dispute = access.dispute(db, user, id, :take_side, tx.now)
  seen.check_unchanged(dispute.proposal)
  if db.starting_side(id, user.id) == side { return }
  give_up(edit db, (id, user.id), stake)
  db.stances.put((id, user.id), Stance { side })
}

export mutation leave(user: User, edit db: State, edit tx: Tx, id: Text, stake: Seen<Stake?>) {
  claim is_as_shown(old db, (id, user.id), stake.value) or identical(db, old db)

  _ = access.dispute(db, user, id, :take_side, tx.now)
  give_up(edit db, (id, user.id), stake)
}

// The summary goes too, since it's of the case against the side that they're giving up.
fn give_up(edit db: State, seat: Seat, stake: Seen<Stake?>) {
  summary = db.summaries.get(seat).map(it => Text(it.current.text))
  stake.check_unchanged(
    db.stances.get(seat).map(it => Stake { side: it.side, argument: it.argument, summary }),
    message: "Your side or your words have changed since this screen showed them. Check them first.",
  )

  db.stances.remove(seat)
  db.summaries.remove(seat)
}

// Whether the writer's screen showed all that they have in this seat.
spec fn is_as_shown(db: State, seat: Seat, shown: Stake?) -> Bool {
  stance = db.stances.row(seat) else return shown is none
  shown is some(stake)
    and stake.side == stance.side
    and stake.argument == stance.argument
    and stake.summary == db.summaries.row(seat)?.current.text
}

export mutation argue(
  user: User,
  edit db: State,
  edit tx: Tx,
  id: Text,
  side: Side,
  change: Edit<Prose>,
) -> Prose {
  _ = access.dispute(db, user, id, :argue, tx.now)
  argument = change.over(own_stance(db, user, id, side).argument)
  db.stances.put((id, user.id), Stance { side, argument })
  argument
}

// `side` is the one that the writer's screen showed. If they've changed sides in another tab, what
// they typed here is about the wrong option.
pub fn own_stance(db: State, user: User, id: Str, side: Side) -> Stance {
  if db.stances.get((id, user.id)) is some(stance) and stance.side == side { return stance }
  fail calls.invalid("You've changed sides since you began writing this.")
}
