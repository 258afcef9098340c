// These tests break each rule on purpose. The mutations never do, so nothing else would notice if a
// rule were weakened or removed.
import system
import server/private_rows { Private }
import server/saved_state { Tx }
import ../share/hold { Hold }
import ../share/outcome { Camp, Outcome, Tally, TieBreak }
import ../share/proposal { Side }
import ../share/stage { Stage }
import ./helpers/studio { companion }
import ./state { Ballot, Dispute, Stance, database }
import ./summary { Acceptance, Return, Summary, Wording }

// Lena leads the dispute "d", in which Ania and Adam start on side A, and Bartek on side B.
fn sample(stage: Stage = :choosing) -> State {
  var db = State {}
  db.disputes.insert("d", at_stage(stage))
  for (id, side) in [("ania", Side.a), ("adam", Side.a), ("bartek", Side.b)] {
    db.stances.insert(("d", id), Stance { side })
  }

  db.summaries.insert(("d", "ania"), worded("They like her."))
  db
}

fn worded(text: Str) -> Summary {
  Summary { current: Wording { text, written_at: Moment.epoch() } }
}

fn at_stage(stage: Stage) -> Dispute { Dispute { ..led_by("lena"), stage } }

fn led_by(lead_id: Str) -> Dispute {
  Dispute { proposal: companion(), lead_id, posted_at: Moment.epoch() }
}

table role_of(user_id: Str) -> Role {
  "lena" or "marek" => :lead
  "admin"           => :admin
  else              => :writer
}

// Returns whether the rules let this user make this edit.
fn allows(before: State, user_id: Str, make_edit: fn(edit State)) -> Bool {
  allows_in(tx_of(user_id), before, make_edit)
}

// The change has no accounts, so to the rules every dispute's lead has gone.
fn tx_of(user_id: Str) -> Tx {
  saved_state.fake_tx(user_id, Moment.epoch(), role_of(user_id).rank())
}

fn allows_in(take tx: Tx, before: State, make_edit: fn(edit State)) -> Bool {
  var after = copy before
  make_edit(edit after)
  saved_state.run_rules(before, after, edit tx)
  tx.broken_rule is none
}

test "a first name comes from its owner or a lead" {
  expect allows(sample(), each("ania", "lena"), db => db.names.put("ania", "Ania"))
  expect not allows(sample(), "bartek", db => db.names.put("ania", "Ania"))
}

// Hashing takes its settings from an open store.
fn hashed_password() -> members.PasswordHash {
  with Fs, Disk, FileInfo, FileControl = system.FakeDisk.new() {
    with saved_state.Store = database.open(state.store_options) {
      members.hash_password("a-password", database)
    }
  }
}

test "once someone has joined, only an admin changes or removes their name, even their own" {
  (id, has_joined) = (each("ania", "lena", "admin"), each(false, true))
  password = if has_joined { hashed_password() } else { members.no_password() }

  var tx = tx_of(id), before = sample()
  ewa = members.add_account(edit tx, "ewa@example.com", password, database)
  before.names.put(ewa.id, "Ewa")
  if each(false, true) { saved_state.act_as(edit tx, ewa.id) }
  is_removed = each(false, true)
  is_allowed = allows_in(tx, before, db => {
    if is_removed { db.names.remove(ewa.id) } else { db.names.put(ewa.id, "Basia") }
  })

  expect is_allowed == (id == "admin" or (id == "lena" and not has_joined))
}

test "only a lead posts a dispute, in their own name, and nobody removes one" {
  expect allows(sample(), "marek", db => db.disputes.put("new", led_by("marek")))
  expect not allows(sample(), "marek", db => db.disputes.put("new", led_by("lena")))
  expect not allows(sample(), "ania", db => db.disputes.put("new", led_by("ania")))
  expect not allows(sample(), "lena", db => db.disputes.remove("d"))
}

test "a writer takes only their own side, and the lead takes none" {
  stance = Stance { side: :a }
  expect allows(sample(), "ewa", db => db.stances.put(("d", "ewa"), stance))
  expect not allows(sample(), "lena", db => db.stances.put(("d", "ewa"), stance))
  expect not allows(sample(), "lena", db => db.stances.put(("d", "lena"), stance))
  expect not allows(sample(), "ewa", db => db.stances.put(("missing", "ewa"), stance))
}

test "only its lead moves a dispute on, and never back or past a stage" {
  expect allows(sample(), "lena", db => db.disputes.put("d", at_stage(:reviewing)))
  expect not allows(sample(), "marek", db => db.disputes.put("d", at_stage(:reviewing)))
  expect not allows(sample(), "lena", db => db.disputes.put("d", at_stage(:voting)))
  expect not allows(sample(:reviewing), "lena", db => db.disputes.put("d", at_stage(:choosing)))
  expect not allows(sample(), "lena", db => db.disputes.put("new", at_stage(:reviewing)))
}

test "options don't change under a writer" {
  var reworded = led_by("lena")
  reworded.proposal.a.name = "She falls"
  expect not allows(sample(), "lena", db => db.disputes.put("d", reworded))

  var no_sides = State {}
  no_sides.disputes.insert("d", led_by("lena"))
  expect allows(no_sides, "lena", db => db.disputes.put("d", reworded))
}

test "sides lock when reviews start" {
  stage = each(Stage.choosing, Stage.reviewing, Stage.voting)
  id = each("adam", "ewa")
  expect allows(sample(stage), id, db => db.stances.put(("d", id), Stance { side: :b }))
    == (stage is :choosing)
  expect allows(sample(stage), "adam", db => db.stances.remove(("d", "adam")))
    == (stage is :choosing)
}

test "sides don't lock while one of them has no writer" {
  var before = sample()
  for id in each(["ania", "adam"], ["bartek", "bartek"]) { before.stances.remove(("d", id)) }
  expect not allows(before, "lena", db => db.disputes.put("d", at_stage(:reviewing)))
  expect allows(before, "lena", db => db.disputes.put("d", at_stage(:withdrawn)))
}

test "sides don't lock while one of them has only disabled writers" {
  (side, has_ally) = (each(Side.all), each(false, true))
  var tx = tx_of("lena"), before = State {}
  ewa = members.add_account(edit tx, "ewa@example.com", members.no_password(), database)
  members.disable(edit tx, ewa.id, members.allowed_by_app(), database)
  before.disputes.put("d", led_by("lena"))
  before.stances.put(("d", ewa.id), Stance { side })
  before.stances.put(("d", "bartek"), Stance { side: side.opposite() })
  if has_ally { before.stances.put(("d", "ania"), Stance { side }) }
  expect allows_in(tx, before, db => db.disputes.put("d", at_stage(:reviewing))) == has_ally
}

test "a summary needs a side, and doesn't outlast it" {
  expect not allows(sample(), "ewa", db => db.summaries.put(("d", "ewa"), worded("Words.")))

  seat: Seat = ("d", "ania")
  is_discarded = each(true, false)
  stance: Stance? = each(none, some(Stance { side: :b }))
  expect is_discarded == allows(sample(), "ania", db => {
    if stance is some(new) { db.stances.put(seat, new) } else { db.stances.remove(seat) }
    if is_discarded { db.summaries.remove(seat) }
  })
}

test "only its author words a summary" {
  id = each("ania", "bartek", "lena")
  expect allows(sample(), id, db => db.summaries.put(("d", "ania"), worded("Other words.")))
    == (id == "ania")
  expect allows(sample(), id, db => db.summaries.remove(("d", "ania"))) == (id == "ania")
}

fn accepted(by_id: Str) -> Summary {
  var summary = worded("They like her.")
  summary.current.acceptance = Acceptance { reviewer_id: by_id, at: Moment.epoch() }
  summary
}

test "only an opponent accepts or returns a wording, and only after the lock" {
  id = each("ania", "adam", "bartek", "ewa", "lena")
  stage = each(Stage.choosing, Stage.reviewing, Stage.voting, Stage.withdrawn)
  var returned = worded("They like her.")
  returned.current.returns.push(Return { reviewer_id: id, note: "No.", at: Moment.epoch() })
  for review in [accepted(id), returned] {
    expect allows(sample(stage), id, db => db.summaries.put(("d", "ania"), review))
      == (id == "bartek" and stage is :reviewing | :voting)
  }
}

test "an acceptance isn't forged, carried over to new words or taken back" {
  (unreviewed, earlier) = (worded("They like her."), accepted("bartek"))
  expect not may_turn("ania", unreviewed, earlier)
  expect not may_turn("basia", unreviewed, earlier)
  for id in ["ania", "bartek", "basia", "lena"] {
    expect not may_turn(id, earlier, unreviewed)
    expect not may_turn(id, earlier, accepted("basia"))
    expect not may_turn(id, earlier, earlier.reworded("They like her.", Moment.epoch()))
  }

  var reworded = earlier.reworded("New.", Moment.epoch())
  expect may_turn("ania", earlier, reworded)
  reworded.current.acceptance = earlier.current.acceptance
  expect not may_turn("ania", earlier, reworded)
}

// Ania's summary, with a note from each of these people.
fn returned_by(ids: [Str], note: Str = "No.") -> Summary {
  var summary = worded("They like her.")
  summary.current.returns = ids.map(id => Return { reviewer_id: id, note, at: Moment.epoch() })
  summary
}

// Sides are locked, Basia is on side B too, and this is Ania's summary.
fn reviewing(summary: Summary) -> State {
  var db = sample(:reviewing)
  db.stances.put(("d", "basia"), Stance { side: :b })
  db.summaries.put(("d", "ania"), summary)
  db
}

// Returns whether this user may turn one summary of Ania's into the other, once sides are locked.
fn may_turn(user_id: Str, earlier: Summary, later: Summary) -> Bool {
  allows(reviewing(earlier), user_id, db => db.summaries.put(("d", "ania"), later))
}

test "an opponent adds only their own note, after the others" {
  earlier = returned_by(["basia"])
  expect may_turn("bartek", earlier, returned_by(["basia", "bartek"]))
  for signers in [["basia", "basia"], ["basia", "lena"], ["bartek", "basia"]] {
    expect not may_turn("bartek", earlier, returned_by(signers))
  }

  expect not may_turn("bartek", earlier, returned_by(["basia", "basia", "bartek"]))
  expect not may_turn("bartek", earlier, returned_by(["basia", "bartek"], note: "Rewritten."))
}

test "nobody edits or removes a note, or carries it over to new words" {
  (id, earlier) = (each("ania", "bartek", "basia", "lena"), returned_by(["basia"]))
  expect not may_turn(id, earlier, returned_by([]))
  expect not may_turn(id, earlier, returned_by(["basia"], note: "Rewritten."))
  expect not may_turn(id, earlier, returned_by(["bartek"]))

  var reworded = earlier.reworded("New.", Moment.epoch())
  expect may_turn(id, earlier, reworded) == (id == "ania")
  reworded.current.returns = earlier.current.returns
  expect not may_turn(id, earlier, reworded)
}

test "a first wording comes with no reviews" {
  for summary in [returned_by(["bartek"]), accepted("bartek")] {
    expect not allows(sample(:reviewing), "adam", db => db.summaries.put(("d", "adam"), summary))
  }
}

test "a rewording keeps the wording that it replaces, with its reviews" {
  earlier = returned_by(["basia"]).reworded("Second.", Moment.epoch())
  third = earlier.reworded("Third.", Moment.epoch())
  expect may_turn("ania", earlier, third)

  (first, second) = (third.earlier[0], third.earlier[1])
  without_notes = Wording { ..first, returns: [] }
  histories: List<List<Wording>> = [
    [],
    [first],
    [second],
    [second, first],
    [without_notes, second],
    [first, second, second],
  ]
  for history in histories {
    expect not may_turn("ania", earlier, Summary { ..third, earlier: history })
  }
}

test "a summary gets no more than 50 wordings, but one that has more can still be reviewed" {
  count = each(49, 50, 51)
  var summary = worded("1")
  for number in 2..=count { summary = summary.reworded("{number}", Moment.epoch()) }
  expect may_turn("ania", summary, summary.reworded("New.", Moment.epoch())) == (count < 50)

  var reviewed = copy summary
  reviewed.current.acceptance = Acceptance { reviewer_id: "bartek", at: Moment.epoch() }
  expect may_turn("bartek", summary, reviewed)
}

test "a wording gets only one note from each opponent" {
  expect not may_turn("basia", returned_by(["basia"]), returned_by(["basia", "basia"]))
}

test "nobody edits a summary's past, or removes it once sides are locked" {
  id = each("ania", "bartek", "lena")
  earlier = accepted("bartek").reworded("Second.", Moment.epoch())
  first = earlier.earlier[0]
  histories: List<List<Wording>> = [
    [],
    [first, first],
    [Wording { ..first, text: "Other words." }],
    [Wording { ..first, acceptance: none }],
    [returned_by(["basia"]).current],
  ]
  for history in histories {
    expect not may_turn(id, earlier, Summary { ..earlier, earlier: history })
  }

  var redated = copy earlier
  redated.current.written_at = Moment.epoch() + 1h
  expect not may_turn(id, earlier, redated)
  expect not allows(reviewing(earlier), id, db => db.summaries.remove(("d", "ania")))
}

test "a draft has no past, and nor has a first wording" {
  with_past = worded("They like her.").reworded("New.", Moment.epoch())
  expect not allows(sample(), "ania", db => db.summaries.put(("d", "ania"), with_past))
  expect not allows(sample(:reviewing), "adam", db => db.summaries.put(("d", "adam"), with_past))
  expect allows(sample(:reviewing), "adam", db => db.summaries.put(("d", "adam"), worded("New.")))
}

test "a writer casts only their own ballot, once it's earned and while the vote is open" {
  (id, stage) = (each("ania", "lena"), each(Stage.reviewing, Stage.voting, Stage.withdrawn))
  (reviewer, owner) = (each("bartek", "adam"), each("ania", "lena"))
  var before = sample(stage)
  ballot = Private(owner, Ballot { vote: :a })
  expect not allows(before, id, db => db.ballots.put(("d", "ania"), ballot))

  before.summaries.put(("d", "ania"), accepted(reviewer))
  expect allows(before, id, db => db.ballots.put(("d", "ania"), ballot))
    == (id == "ania" and owner == "ania" and reviewer == "bartek" and stage is :voting)
}

test "summaries end with the vote" {
  stage = each(Stage.voting, Stage.tied, Stage.settled, Stage.withdrawn)
  reworded = worded("They like her.").reworded("New.", Moment.epoch())
  expect allows(sample(stage), "ania", db => db.summaries.put(("d", "ania"), reworded))
    == (stage is :voting)
}

// The sample's dispute, closed with this many votes for side A, from the two who started there.
fn closed(stage: Stage, for_a: Size, chosen: Side? = none) -> Dispute {
  tally = Tally {
    a: Camp { stayed: for_a, switched: 0, uncounted: 2 - for_a },
    b: Camp { stayed: 0, switched: 0, uncounted: 1 },
  }

  tie_break = chosen.map(side => TieBreak { side, reason: "" })
  Dispute { ..at_stage(stage), outcome: Outcome { tally, closed_at: Moment.epoch(), tie_break } }
}

test "the result is the count" {
  var before = sample(:voting)
  before.summaries.put(("d", "ania"), accepted("bartek"))
  for id in ["ania", "adam"] {
    before.ballots.put(("d", id), Private(id, Ballot { vote: :a }))
  }

  expect allows(before, "lena", db => db.disputes.put("d", closed(:settled, 1)))
  for wrong in [
    closed(:settled, 2), closed(:tied, 0), closed(:tied, 1), closed(:settled, 1, :b),
    closed(:voting, 1), at_stage(:settled),
  ] {
    expect not allows(before, "lena", db => db.disputes.put("d", wrong))
  }
}

test "only a tie's result changes, and only by getting a winner" {
  var before = sample()
  before.disputes.put("d", closed(:tied, 0))
  expect allows(before, "lena", db => db.disputes.put("d", closed(:settled, 0, :b)))
  expect not allows(before, "marek", db => db.disputes.put("d", closed(:settled, 0, :b)))
  expect not allows(before, "lena", db => db.disputes.put("d", closed(:settled, each(0, 1))))

  before.disputes.put("d", closed(:settled, 0, :b))
  expect not allows(before, "lena", db => db.disputes.put("d", closed(:settled, 0, :a)))
}

test "a lead who takes a dispute over has no side in it, and changes nothing else" {
  var before = sample()
  expect allows(before, "marek", db => db.disputes.put("d", led_by("marek")))
  expect not allows(before, "marek", db => db.disputes.put("d", Dispute {
    ..led_by("marek"),
    stage: :withdrawn,
  }))

  before.stances.put(("d", "marek"), Stance { side: :a })
  expect not allows(before, "marek", db => db.disputes.put("d", led_by("marek")))
}

test "a dispute is taken over only from a lead who has been disabled or made a writer" {
  (role, is_disabled) = (each(Role.writer, Role.lead, Role.admin), each(false, true))
  var tx = tx_of("marek")
  lena = members.add_account(edit tx, "lena@example.com", members.no_password(), database)
  members.set_role(edit tx, lena.id, role.rank(), members.allowed_by_app(), database)
  if is_disabled {
    members.disable(edit tx, lena.id, members.allowed_by_app(), database)
  }

  dispute = each(at_stage(:choosing), at_stage(:voting), closed(:tied, 0))
  var before = sample()
  before.disputes.put("d", Dispute { ..dispute, lead_id: lena.id })
  expect allows_in(tx, before, db => db.disputes.put("d", Dispute { ..dispute, lead_id: "marek" }))
    == (is_disabled or role is :writer)
}

test "nothing changes in a dispute that's over, not even who leads it" {
  over = each(closed(:settled, 1), closed(:settled, 0, :b), at_stage(:withdrawn))
  var before = sample()
  before.disputes.put("d", over)
  expect not allows(before, "marek", db => db.disputes.put("d", Dispute {
    ..over,
    lead_id: "marek",
  }))

  redated = Dispute { ..over, posted_at: Moment.epoch() + 1h }
  expect not allows(before, "lena", db => db.disputes.put("d", redated))
}

test "whoever breaks a tie changes nothing else" {
  var before = sample()
  before.disputes.put("d", closed(:tied, 0))
  (broken, later) = (closed(:settled, 0, :b), Moment.epoch() + 1h)
  for wrong in [
    closed(:tied, 0, :b),
    closed(:settled, 1, :a),
    Dispute { ..broken, posted_at: later },
    Dispute { ..broken, outcome: broken.outcome.map(it => Outcome { ..it, closed_at: later }) },
  ] {
    expect not allows(before, "lena", db => db.disputes.put("d", wrong))
  }
}

// The rules' tests all run at hour 0.
fn hour(number: Int) -> Moment { Moment.epoch() + 1h * number }

fn timed(stage: Stage, deadlines: Deadlines) -> Dispute { Dispute { ..at_stage(stage), deadlines } }

// Returns whether this user may turn one dispute into the other.
fn may_change(user_id: Str, earlier: Dispute, later: Dispute) -> Bool {
  var before = sample()
  before.disputes.put("d", earlier)
  allows(before, user_id, db => db.disputes.put("d", later))
}

test "only its lead sets a deadline, an hour or more away, in order, and before its stage ends" {
  fair = Deadlines { sides: hour(1), voting: hour(2) }
  id = each("lena", "marek", "admin", "ania", "")
  expect may_change(id, at_stage(:choosing), timed(:choosing, fair)) == (id == "lena")
  expect not may_change(id, at_stage(:reviewing), timed(:reviewing, fair))
  for unfair in [
    Deadlines { sides: hour(1) - 1ms },
    Deadlines { ..fair, reviewing: hour(1) },
    Deadlines { ..fair, reviewing: hour(2) },
    Deadlines { ..fair, sides: hour(3) },
  ] {
    expect not may_change(id, timed(:choosing, fair), timed(:choosing, unfair))
    expect not allows(sample(), id, db => db.disputes.put("new", timed(:choosing, unfair)))
  }
}

test "a move ends only the deadlines of the stages that it ends" {
  all = Deadlines { sides: hour(1), reviewing: hour(2), voting: hour(3) }
  later = Deadlines { ..all, sides: none }
  left = each(all, later, Deadlines { voting: hour(3) }, Deadlines {})
  expect may_change("lena", timed(:choosing, all), timed(:reviewing, left)) == (left == later)
  expect may_change("lena", timed(:reviewing, later), timed(:voting, left))
    == (left == Deadlines { voting: hour(3) })
  expect may_change("lena", timed(:choosing, all), timed(:withdrawn, left))
    == (left == Deadlines {})
}

fn held(stage: Stage, deadline: Timed) -> Dispute {
  Dispute { ..at_stage(stage), hold: Hold { deadline, reasons: [:stage_not_reached] } }
}

test "with no lead, a dispute is moved on or held only by a deadline that has come" {
  at = hour(0) + each(0ms, 1ms)
  earlier = timed(:choosing, Deadlines { sides: at, voting: hour(5) })
  locked = timed(:reviewing, Deadlines { voting: hour(5) })
  for later in [locked, held(:choosing, :sides)] {
    expect may_change("", earlier, later) == (at == hour(0))
  }

  expect not may_change("", earlier, held(:choosing, :voting))
  expect not may_change("", timed(:choosing, Deadlines { reviewing: at }), at_stage(:reviewing))
  expect not may_change("", timed(:reviewing, Deadlines { voting: at }), at_stage(:voting))
}

test "once a deadline has come, not even the lead does anything else first" {
  earlier = timed(:choosing, Deadlines { sides: hour(0), voting: hour(5) })
  for later in [
    at_stage(:choosing),
    at_stage(:withdrawn),
    timed(:choosing, Deadlines { sides: hour(2), voting: hour(5) }),
    Dispute { ..earlier, lead_id: "marek" },
    Dispute { ..held(:choosing, :sides), deadlines: Deadlines { voting: hour(5) } },
    Dispute { ..timed(:reviewing, Deadlines { voting: hour(5) }), posted_at: hour(1) },
  ] {
    expect not may_change(each("lena", "marek", ""), earlier, later)
  }
}

test "a vote that closes by its deadline is dated at that" {
  at = each(hour(0), hour(-1))
  expect may_change("", timed(:voting, Deadlines { voting: at }), closed(:tied, 0))
    == (at == hour(0))
}

test "no side, summary or ballot changes at or after a deadline" {
  at = hour(0) + each(-1h, 0ms, 1ms)
  var choosing = sample(), voting = sample(), unreviewed = sample()
  choosing.disputes.put("d", timed(:choosing, Deadlines { sides: at }))
  unreviewed.disputes.put("d", timed(:voting, Deadlines { voting: at }))
  voting.disputes.put("d", timed(:voting, Deadlines { voting: at }))
  voting.summaries.put(("d", "ania"), accepted("bartek"))
  expect [
    allows(choosing, "ewa", db => db.stances.put(("d", "ewa"), Stance { side: :b })),
    allows(unreviewed, "bartek", db => db.summaries.put(("d", "ania"), accepted("bartek"))),
    allows(voting, "ania", db => db.ballots.put(("d", "ania"), Private("ania", Ballot {
      vote: :a,
    }))),
  ].all(is_allowed => is_allowed == (at > hour(0)))
}

test "only a deadline begins a hold, and only a move or a new deadline ends it" {
  earlier = held(:choosing, :sides)
  expect not may_change("lena", at_stage(:choosing), earlier)
  expect not allows(sample(), "lena", db => db.disputes.put("new", earlier))
  expect not may_change("lena", earlier, at_stage(:choosing))
  expect not may_change("lena", earlier, held(:choosing, :voting))
  for later in [
    at_stage(:reviewing),
    at_stage(:withdrawn),
    timed(:choosing, Deadlines { voting: hour(1) }),
  ] {
    expect may_change("lena", earlier, later)
    expect not may_change("lena", earlier, Dispute { ..later, hold: earlier.hold })
  }
}

test "nobody turns someone else's mail off" {
  id = each("ania", "lena", "admin", "")
  expect allows(sample(), id, db => db.mail_choices.put("ania", false)) == (id == "ania")
}
