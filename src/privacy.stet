// Proves that no reply depends on what's hidden from whoever asks. Each proof swaps one secret for
// any other, and gets the same answer before and after. Nothing calls this code.
import calls { Seen }
import server/backend { Tx, User }
import server/members { Members }
import server/private_rows { Private }
import ../share/proposal { Proposal }
import ./access
import ./account
import ./canon
import ./disputes
import ./letters
import ./notices { Notice }
import ./reviews { Reading }
import ./roles { Role }
import ./room
import ./state { Ballot, Dispute, Seat, State }
import ./summary { Note, Summary }
import ./to_do

// ## Votes
// The result that's saved at the close isn't swapped, so these don't cover what that gives away.

// Everyone sees who has voted, but what's on a ballot is its voter's secret. That includes its
// press, which tells of changes to the vote.
fn is_hidden_ballot(db: State, user: User, seat: Seat) -> Bool {
  seat.1 != user.id and db.ballots.has(seat)
}

pub fn room_hides_votes(
  edit db: State,
  user: User,
  id: Text,
  seat: Seat,
  other: Ballot,
) -> ProofOnly<Bool> fails nothing {
  claim result

  if not is_hidden_ballot(db, user, seat) { return proof_only(true) }
  before = copy db
  db.ballots.put(seat, Private(seat.1, other))

  // A whole room is too much to compare in one step, so its larger parts go first. The prover needs
  // these steps written out after each swap, and can't prove them from a lemma or a spec function.
  // So `room_hides_summaries` has a copy.
  if db.disputes.get(id) is some(saved) {
    writers = (room.writers(before, user, id, saved), room.writers(db, user, id, saved))
    prove identical(writers.0, writers.1)
    allowed = (
      access.allowed(before, user.id, user.role, id, saved),
      access.allowed(db, user.id, user.role, id, saved),
    )
    prove identical(allowed.0, allowed.1)
    prove identical(to_do.progress(before, id), to_do.progress(db, id))
    to_dos = (to_do.list(before, user, id, saved), to_do.list(db, user, id, saved))
    prove identical(to_dos.0, to_dos.1)
  }

  are_same(answer(() => room.show(user, before, id)), answer(() => room.show(user, db, id)))
}

// This and `other_queries_hide_summaries` cover each `Query`, below.
pub fn other_queries_hide_votes(
  edit db: State,
  accounts: Members,
  user: User,
  query: Query,
  seat: Seat,
  other: Ballot,
) -> ProofOnly<Bool> fails nothing {
  claim result

  if not is_hidden_ballot(db, user, seat) { return proof_only(true) }
  before = copy db
  db.ballots.put(seat, Private(seat.1, other))
  prove every id: Text {
    identical(to_do.progress(before, id), to_do.progress(db, id))
  }

  are_same(
    answer(() => reply_to(before, accounts, user, query)),
    answer(() => reply_to(db, accounts, user, query)),
  )
}

// ## Summaries

// Whether the summary in this seat is one that `user` may not read, and `other` could be in its
// place. Everyone sees whether it's been returned or accepted, so those have to agree.
fn is_hidden_summary(db: State, user: User, seat: Seat, other: Summary) -> Bool {
  saved = db.summaries.get(seat) else return false
  not may_read(db, user, seat) and stand_alike(saved, other)
}

fn stand_alike(saved: Summary, other: Summary) -> Bool {
  saved.current.returns.is_empty() == other.current.returns.is_empty()
    and saved.current.acceptance?.reviewer_id == other.current.acceptance?.reviewer_id
}

// This uses none of access.stet, or a slip there would change the rule along with the code.
fn may_read(db: State, user: User, seat: Seat) -> Bool {
  if seat.1 == user.id { return true }
  dispute = db.disputes.get(seat.0) else return false
  if dispute.stage is :tied | :settled { return true }
  is_opponent = db.stances.get(seat) is some(writer)
    and db.stances.get((seat.0, user.id)) is some(reader)
    and reader.side != writer.side
  is_lead = dispute.lead_id == user.id and user.role >= Role.lead.rank()
  dispute.stage is :reviewing | :voting and (is_opponent or is_lead)
}

pub fn room_hides_summaries(
  edit db: State,
  user: User,
  id: Text,
  seat: Seat,
  other: Summary,
) -> ProofOnly<Bool> fails nothing {
  claim result

  if not is_hidden_summary(db, user, seat, other) { return proof_only(true) }
  before = copy db
  db.summaries.put(seat, other)

  // The prover needs this copy of the steps in `room_hides_votes`, which says why.
  if db.disputes.get(id) is some(saved) {
    writers = (room.writers(before, user, id, saved), room.writers(db, user, id, saved))
    prove identical(writers.0, writers.1)
    allowed = (
      access.allowed(before, user.id, user.role, id, saved),
      access.allowed(db, user.id, user.role, id, saved),
    )
    prove identical(allowed.0, allowed.1)
    prove identical(to_do.progress(before, id), to_do.progress(db, id))
    to_dos = (to_do.list(before, user, id, saved), to_do.list(db, user, id, saved))
    prove identical(to_dos.0, to_dos.1)
  }

  are_same(answer(() => room.show(user, before, id)), answer(() => room.show(user, db, id)))
}

pub fn other_queries_hide_summaries(
  edit db: State,
  accounts: Members,
  user: User,
  query: Query,
  seat: Seat,
  other: Summary,
) -> ProofOnly<Bool> fails nothing {
  claim result

  if not is_hidden_summary(db, user, seat, other) { return proof_only(true) }
  before = copy db
  db.summaries.put(seat, other)

  // All that the list of disputes reads of a summary is its standing.
  prove every id: Text {
    every writer_id: Text { before.standing(id, writer_id) == db.standing(id, writer_id) }
  }

  prove every id: Text {
    identical(to_do.progress(before, id), to_do.progress(db, id))
  }

  are_same(
    answer(() => reply_to(before, accounts, user, query)),
    answer(() => reply_to(db, accounts, user, query)),
  )
}

// A review carries the words that its sender read, so its refusal could confirm a guess at them.
pub fn reviews_hide_summaries(
  edit db: State,
  edit tx: Tx,
  user: User,
  review: Review,
  seat: Seat,
  other: Summary,
) -> ProofOnly<Bool> fails nothing {
  claim result

  if not is_hidden_summary(db, user, seat, other) { return proof_only(true) }
  var before = copy db
  db.summaries.put(seat, other)

  // allow(lost-edit): only the answer is wanted.
  first = answer(() => send(edit before, edit tx, user, review))
  are_same(first, answer(() => send(edit db, edit tx, user, review)))
}

// It's an acceptance if it has no note.
pub data Review { id: Text, writer_id: Text, seen: Seen<Reading>, note: Note? }

fn send(edit db: State, edit tx: Tx, user: User, review: Review) {
  Review { id, writer_id, seen, note } = review
  match note {
    some(text) => reviews.send_back(user, edit db, edit tx, id, writer_id, seen, text)
    none => reviews.accept(user, edit db, edit tx, id, writer_id, seen)
  }
}

// The proofs above would all hold if nobody could read anything.
pub fn readers_get_summaries(db: State, user: User, seat: Seat) -> Bool fails nothing {
  claim result

  dispute = db.disputes.get(seat.0) else return true
  not may_read(db, user, seat)
    or access.summary_to_read(db, user, seat.0, dispute, seat.1) == db.summaries.get(seat)
}

// ## Mail
// A mail is written from its `Letter` alone. These swap any ballot or summary, even the reader's
// own, and get the same letter or the same lack of one.

pub fn mail_hides_votes(
  edit db: State,
  accounts: Members,
  notice: Notice,
  seat: Seat,
  other: Ballot,
) -> ProofOnly<Bool> fails nothing {
  claim result

  if not db.ballots.has(seat) { return proof_only(true) }
  before = copy db
  db.ballots.put(seat, Private(seat.1, other))
  id = notice.dispute_id
  prove identical(to_do.progress(before, id), to_do.progress(db, id))
  are_same(letters.letter(before, accounts, notice), letters.letter(db, accounts, notice))
}

// A writer isn't prompted to reword their last wording, so the number of those has to agree.
pub fn mail_hides_summaries(
  edit db: State,
  accounts: Members,
  notice: Notice,
  seat: Seat,
  other: Summary,
) -> ProofOnly<Bool> fails nothing {
  claim result

  saved = db.summaries.get(seat) else return proof_only(true)
  if not stand_alike(saved, other) or saved.earlier.size != other.earlier.size {
    return proof_only(true)
  }

  before = copy db
  db.summaries.put(seat, other)
  id = notice.dispute_id
  prove every writer_id: Text { before.standing(id, writer_id) == db.standing(id, writer_id) }
  prove identical(to_do.progress(before, id), to_do.progress(db, id))
  are_same(letters.letter(before, accounts, notice), letters.letter(db, accounts, notice))
}

// `other` gives the dispute another background, options, result and reasons for any hold.
pub fn mail_hides_the_story(
  edit db: State,
  accounts: Members,
  notice: Notice,
  other: Dispute,
) -> ProofOnly<Bool> fails nothing {
  claim result

  saved = db.disputes.get(notice.dispute_id) else return proof_only(true)
  if (saved.hold is none) != (other.hold is none) { return proof_only(true) }
  before = copy db
  db.disputes.put(notice.dispute_id, Dispute {
    ..saved,
    proposal: Proposal { ..other.proposal, question: saved.proposal.question },
    outcome: other.outcome,
    hold: other.hold,
  })

  are_same(letters.letter(before, accounts, notice), letters.letter(db, accounts, notice))
}

// ## Replies

// Each query that takes `db`, apart from `room.show`, and the one for a dispute's disabled writers.
// Add a case for each new one.
pub type Query =
  | open_disputes
  | canon
  | latest
  | my_name
  | wants_mail
  | disabled_writers(dispute_id: Text)
  | history(dispute_id: Text, writer_id: Text, page: u32)

type Reply =
  | listed(List<disputes.Listed>)
  | entries(List<canon.Entry>)
  | name(Text)
  | choice(Bool)
  | ids(List<Text>)
  | revisions(List<room.Revision>)

fn reply_to(db: State, accounts: Members, user: User, query: Query) -> Reply {
  match query {
    :open_disputes => :listed(disputes.list(user, db))
    :canon => :entries(canon.list(user, db))
    :latest => :entries(canon.latest(user, db))
    :my_name => :name(account.my_name(user, db))
    :wants_mail => :choice(account.wants_mail(user, db))
    :disabled_writers(id) => :ids(access.disabled_writers(db, accounts, user, id))
    :history(id, writer_id, page) => :revisions(room.history(user, db, id, writer_id, page))
  }
}

// A refusal can give a secret away too, so those are compared as well.
type Answer<T, E> = replied(T) | refused(E)

fn answer<T, E>(call: fn() -> T fails E) -> Answer<T, E> {
  :replied(call() catch refusal { return :refused(refusal) })
}

fn are_same<T>(one: T, other: T) -> ProofOnly<Bool> { proof_only(identical(one, other)) }
