import server/private_rows { Private }
import ./state { Ballot, Stance }
import ./summary { Acceptance, Summary, Wording }

type Review = no_summary | not_reviewed | by_opponent | by_ally | by_stranger | of_old_wording
data Entrant { started: Side, review: Review, vote: Side? }

// Saves the rows directly, so it includes ballots that no mutation would have let in. Two writers
// who have no summary, "a" and "b", do the reviewing.
fn seat_all(edit db: State, id: Str, entrants: [Entrant]) {
  for side in Side.all { db.stances.put((id, side.name), Stance { side }) }
  for i, entrant in entrants {
    seat: Seat = (id, "writer {i}")
    db.stances.put(seat, Stance { side: entrant.started })
    if summary_of(entrant) is some(summary) { db.summaries.put(seat, summary) }
    if entrant.vote is some(vote) { db.ballots.put(seat, Private(seat.1, Ballot { vote })) }
  }
}

fn summary_of(entrant: Entrant) -> Summary? {
  opponent = entrant.started.opposite().name
  match entrant.review {
    :no_summary => none
    :not_reviewed => Summary { current: Wording { text: "Words.", written_at: Moment.epoch() } }
    :by_opponent => accepted_by(opponent)
    :by_ally => accepted_by(entrant.started.name)
    :by_stranger => accepted_by("stranger")
    :of_old_wording => accepted_by(opponent).reworded("New words.", Moment.epoch())
  }
}

fn accepted_by(reviewer_id: Str) -> Summary {
  acceptance = Acceptance { reviewer_id, at: Moment.epoch() }
  Summary { current: Wording { text: "Words.", written_at: Moment.epoch(), acceptance } }
}

test "the count matches a show of hands, whatever is in other disputes" (
  entrants: List<Entrant>,
  elsewhere: List<Entrant>,
) {
  var db = State {}
  seat_all(edit db, "d", entrants)
  seat_all(edit db, "d2", elsewhere)

  var for_a = 0, for_b = 0, changed = 0
  for entrant in entrants {
    if entrant.review is not :by_opponent { continue }
    vote = entrant.vote else continue
    if vote is :a { for_a += 1 } else { for_b += 1 }
    if vote != entrant.started { changed += 1 }
  }

  counted = tally(db, "d")
  expect (counted.votes(:a), counted.votes(:b), counted.changed_minds()) == (for_a, for_b, changed)
  expect counted.a.headcount() == 1 + entrants.count(entrant => entrant.started is :a)
  expect (counted.majority() is none) == (for_a == for_b)
  expect (counted.majority() == :a) == (for_a > for_b)
}
