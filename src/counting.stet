// Counts a dispute's ballots. This is the only code that reads other people's, and it gives out
// nothing but totals.
import server/private_rows
import ../share/outcome { Camp, Tally }
import ../share/proposal { Side }
import ./state { Seat, State }

// `vote` is none if the writer has no ballot that counts.
data Voter { started: Side, vote: Side? }

pub fn tally(db: State, id: Str) -> Tally {
  spec seats = db.stances.all().under(id).keys()

  // Each ballot that counts is one vote for the option that's on it, and there are no other votes.
  claim every side: Side {
    result.votes(side) == seats.count(seat => counts_for(db, seat, side))
  }

  // A changed mind is a ballot that counts, for the option that its writer didn't start on.
  claim result.changed_minds() == seats.count(seat => {
    db.stances.row(seat) is some(stance) and counts_for(db, seat, stance.side.opposite())
  })

  // Nobody is counted twice, and nobody goes missing.
  claim result.a.headcount() + result.b.headcount() == seats.size

  add_up(db.stances.all().under(id).keys().map(seat => voter(db, seat)))
}

// The brief's rule, in terms of the saved rows and none of the code's helpers.
spec fn counts_for(db: State, seat: Seat, side: Side) -> Bool {
  db.ballots.row(seat) is some(stored)
    and stored.read(private_rows.read_as(seat.1))?.vote == side
    and db.summaries.row(seat) is some(summary)
    and summary.current.acceptance is some(acceptance)
    and db.stances.row(seat) is some(writer)
    and db.stances.row((seat.0, acceptance.reviewer_id)) is some(reviewer)
    and reviewer.side != writer.side
}

fn voter(db: State, seat: Seat) -> Voter {
  claim every side: Side { (result.vote == side) == counts_for(db, seat, side) }
  claim db.stances.row(seat)?.side == result.started

  (id, writer_id) = seat
  started = db.starting_side(id, writer_id) else panic("the seat is a stance's key")
  if db.has_earned_ballot(id, writer_id) and db.ballots.get(seat) is some(stored) {
    return Voter { started, vote: stored.read(private_rows.read_as(writer_id))?.vote }
  }

  Voter { started, vote: none }
}

fn add_up(voters: [Voter]) -> Tally {
  claim every side: Side { result.votes(side) == voters.count(it => it.vote == side) }
  claim result.a.headcount() + result.b.headcount() == voters.size
  claim result.changed_minds() == voters.count(it => it.vote == it.started.opposite())

  Tally { a: camp(voters, :a), b: camp(voters, :b) }
}

fn camp(voters: [Voter], side: Side) -> Camp {
  claim result.headcount() == voters.count(it => it.started == side)

  Camp {
    stayed: voters.count(it => it.started == side and it.vote == side),
    switched: voters.count(it => it.started == side and it.vote == side.opposite()),
    uncounted: voters.count(it => it.started == side and it.vote is none),
  }
}
