// Proves that no reply depends on what's hidden from whoever asks. Each proof swaps one secret for
// any other, and gets the same answer before and after. Nothing calls this code.
import server/backend { User }
import server/private_rows { Private }
import ../share/proposal { Side }
import ./access
import ./account
import ./canon
import ./disputes
import ./room
import ./state { Ballot, Seat, State }
import ./to_do

// ## Votes
// The result that's saved at the close isn't swapped, so these don't cover what that gives away.

// Everyone sees who has voted, but what's on a ballot is its voter's secret.
fn is_hidden_ballot(db: State, user: User, seat: Seat) -> Bool {
  seat.1 != user.id and db.ballots.has(seat)
}

pub fn room_hides_votes(
  edit db: State,
  user: User,
  id: Text,
  seat: Seat,
  vote: Side,
) -> ProofOnly<Bool> fails nothing {
  claim result

  if not is_hidden_ballot(db, user, seat) { return proof_only(true) }
  before = copy db
  db.ballots.put(seat, Private(seat.1, Ballot { vote }))

  // A whole room is too much to compare in one step, so its larger parts go first.
  if db.disputes.get(id) is some(saved) {
    writers = (room.writers(before, user, id, saved), room.writers(db, user, id, saved))
    prove identical(writers.0, writers.1)
    allowed = (access.allowed(before, user, id, saved), access.allowed(db, user, id, saved))
    prove identical(allowed.0, allowed.1)
    to_dos = (to_do.list(before, user, id, saved), to_do.list(db, user, id, saved))
    prove identical(to_dos.0, to_dos.1)
  }

  are_same(answer(() => room.show(user, before, id)), answer(() => room.show(user, db, id)))
}

pub fn lists_hide_votes(
  edit db: State,
  user: User,
  query: Query,
  seat: Seat,
  vote: Side,
) -> ProofOnly<Bool> fails nothing {
  claim result

  if not is_hidden_ballot(db, user, seat) { return proof_only(true) }
  before = answer(() => reply_to(db, user, query))
  db.ballots.put(seat, Private(seat.1, Ballot { vote }))
  are_same(before, answer(() => reply_to(db, user, query)))
}

// ## Replies

// Each query that takes `db`, apart from `room.show`. Add a case for each new one.
pub type Query = open_disputes | canon | latest | my_name

type Reply = listed(List<disputes.Listed>) | entries(List<canon.Entry>) | name(Text)

fn reply_to(db: State, user: User, query: Query) -> Reply {
  match query {
    :open_disputes => :listed(disputes.list(user, db))
    :canon => :entries(canon.list(user, db))
    :latest => :entries(canon.latest(user, db))
    :my_name => :name(account.my_name(user, db))
  }
}

// A refusal can give a secret away too, so those are compared as well.
type Answer<T, E> = replied(T) | refused(E)

fn answer<T, E>(call: fn() -> T fails E) -> Answer<T, E> {
  :replied(call() catch refusal { return :refused(refusal) })
}

fn are_same<T>(one: T, other: T) -> ProofOnly<Bool> { proof_only(identical(one, other)) }
