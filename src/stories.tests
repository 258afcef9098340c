// Draws stories: long runs of steps in two disputes at once. Steps that are drawn blindly seldom
// get as far as a vote, so the model steers these, and lets a share of refused ones through.
import random { Rng }
import ../share/proposal { Side }
import ./plain { Deed, Dispute, Model, Review, Step, Who }

pub fn story(seed: u32, has_clock: Bool = false) -> List<Step> {
  var rng = random.new(seed), model = Model {}, steps = List<Step>()
  var absences = random.new(~seed)
  for _ in 0..240 {
    var step = draw_step(edit rng, model)
    for _ in 0..(if rng.chance(0.3) { 0 } else { 8 }) {
      if not model.allows(step) { step = draw_step(edit rng, model) }
    }

    if step.deed is :review(review) and rng.chance(0.2) {
      step.deed = :review(outdated(edit rng, model.disputes[step.dispute], review))
    }

    if has_clock { step = with_clock(edit rng, model, step) }
    for next in with_absence(edit absences, model, step) {
      model.play(next)
      steps.push(next)
    }
  }

  steps
}

// Now and then, the step is first tried while one person or one whole side is disabled. They're
// soon back, or few stories would reach a vote.
fn with_absence(edit rng: Rng, model: Model, step: Step) -> List<Step> {
  if not rng.chance(if step.deed is :lock | :close_vote | :take_over { 0.3 } else { 0.02 }) {
    return [step]
  }

  (writers, side, anyone) =
    (model.disputes[step.dispute].writers, pick(edit rng, Side.all), pick(edit rng, Who.all))
  absent: List<Who> = if rng.chance(0.5) {
    [anyone]
  } else {
    writers.keys().filter(who => writers[who].side == side)
  }

  changes = absent.map(who => Step { ..step, who, deed: :change_access })
  [Step { ..step, deed: :try_to_disable(anyone) }] + changes + [step] + changes + [step]
}

// Time passes, and leads leave most of their moves to deadlines.
fn with_clock(edit rng: Rng, model: Model, step: Step) -> Step {
  if not rng.chance(if step.deed is :lock | :open_vote | :close_vote { 0.7 } else { 0.1 }) {
    return step
  }

  if rng.chance(0.05) { return Step { ..step, deed: :switch_mail } }
  dispute = model.disputes[step.dispute]
  has_plan = dispute.plan.any(it => it is not none)

  // A story ends before the clocks change, and before its people's sessions run out.
  if model.now < 550 and rng.chance(if has_plan { 0.8 } else { 0.2 }) {
    return Step { ..step, deed: :let_pass(pick(edit rng, [1, 5, 13, 26])) }
  }

  var plan = copy dispute.plan, hour = model.now
  for i in 0..3 {
    hour += pick(edit rng, [0, 1, 2, 24, 25, 30, 40, 50])
    if rng.chance(if i < Int(dispute.stage) { 0.03 } else { 0.8 }) {
      plan[i] = hour
    } else if rng.chance(0.5) {
      plan[i] = none
    }
  }

  Step {
    ..step,
    who: if rng.chance(0.9) { dispute.lead } else { step.who },
    deed: :set_deadlines(plan),
  }
}

fn pick<T: Copy>(edit rng: Rng, choices: [T]) -> T { choices[rng.below(choices.size)] }

// With so few texts, a writer often goes back to words that they've used.
const texts: List<Text> = ["Guilt.", "Hope.", "Stakes."]

fn draw_step(edit rng: Rng, model: Model) -> Step {
  index = rng.below(2)
  dispute = model.disputes[index]
  (side, anyone) = (pick(edit rng, Side.all), pick(edit rng, Who.all))
  mostly_lead = if rng.chance(0.6) { dispute.lead } else { anyone }
  mostly_a_lead = if rng.chance(0.8) { pick(edit rng, [Who.lena, Who.marek]) } else { anyone }
  (who, deed): (Who, Deed) = match rng.below(400) {
    0..=59 => (anyone, :take_side(side))
    60..=65 => (anyone, :leave)
    66..=105 => (anyone, :write(pick(edit rng, texts)))
    106..=275 => (anyone, :review(draw_review(edit rng, dispute)))
    276..=345 => (anyone, :vote(side))
    346..=357 => (mostly_lead, :lock)
    358..=371 => (mostly_lead, :open_vote)
    372..=374 => (mostly_lead, :close_vote)
    375..=384 => (mostly_lead, :break_tie(side))
    385 => (anyone, :withdraw)
    386..=398 => (mostly_a_lead, :take_over)
    else => (anyone, :change_role)
  }

  Step { who, dispute: index, deed }
}

fn draw_review(edit rng: Rng, dispute: Dispute) -> Review {
  writer = pick(edit rng, Who.all)
  wordings = dispute.writers.get(writer)?.wordings else []
  text = wordings.last()?.text else "Nothing."
  Review { writer, number: wordings.size, text, is_fair: rng.chance(0.6) }
}

// The reviewer read the wording before, or the one before that, or a draft from before the lock.
fn outdated(edit rng: Rng, dispute: Dispute, review: Review) -> Review {
  wordings = dispute.writers.get(review.writer)?.wordings else []
  number = review.number - 1 - rng.below(2)
  wording = wordings.get(number - 1) else return Review { ..review, number: 1, text: "A draft." }
  Review { ..review, number, text: wording.text }
}

// What a story is for. A change to the odds above could lose one of these unnoticed.
type Turn =
  | side_changed_with_draft
  | uneven_sides
  | second_note
  | outdated_acceptance
  | outdated_return
  | words_came_back
  | ballot_not_counted
  | won_by_votes
  | tie_with_ballots_broken
  | withdrawn
  | taken_over
  | both_voting
  | lock_with_a_side_disabled
  | disabled_ballot_counted

fn shows(turn: Turn, model: Model, step: Step) -> Bool {
  (dispute, is_allowed) = (model.disputes[step.dispute], model.allows(step))
  match (turn, step.deed) {
    (:side_changed_with_draft, :take_side(side)) => is_allowed
      and dispute.writers.get(step.who) is some(writer)
      and writer.side != side
      and not writer.wordings.is_empty()
    (:uneven_sides, :lock) =>
      is_allowed and dispute.writers.count((_, it) => it.side is :a) * 2 != dispute.writers.size
    (:second_note, :review(review)) => is_allowed
      and not review.is_fair
      and dispute.writers[review.writer].wordings.last()?.returned_by.size == 1
    (:outdated_acceptance, :review(review)) =>
      review.is_fair and is_outdated(dispute, step.who, review)
    (:outdated_return, :review(review)) =>
      not review.is_fair and is_outdated(dispute, step.who, review)
    (:words_came_back, :review(review)) => is_outdated(dispute, step.who, review)
      and dispute.writers[review.writer].wordings.last()?.text == review.text
    (:ballot_not_counted, :close_vote) =>
      is_allowed and dispute.writers.any((_, it) => it.vote is not none and not it.has_ballot())
    (:won_by_votes, :close_vote) =>
      is_allowed and dispute.winner() is not none and dispute.changed_minds() > 0
    (:tie_with_ballots_broken, :break_tie(_)) => is_allowed and dispute.votes(:a) > 0
    (:withdrawn, :withdraw) | (:taken_over, :take_over) => is_allowed
    (:lock_with_a_side_disabled, :lock) => not is_allowed
      and not model.disabled.has(step.who)
      and Model { ..model, disabled: [] }.allows(step)
    (:disabled_ballot_counted, :close_vote) => is_allowed
      and dispute.writers.any(
        (who, it) => model.disabled.has(who) and it.has_ballot() and it.vote is not none
      )
    (:both_voting, :vote(_)) => is_allowed and model.disputes.all(it => it.stage is :voting)
    else => false
  }
}

// Whether this review is refused only because of the wording that it names.
fn is_outdated(dispute: Dispute, who: Who, review: Review) -> Bool {
  wordings = dispute.writers.get(review.writer)?.wordings else return false
  current = wordings.last() else return false
  review.number < wordings.size
    and dispute.takes_review(who, Review { ..review, number: wordings.size, text: current.text })
}

fn has_turn(steps: [Step], turn: Turn) -> Bool {
  var model = Model {}
  for step in steps {
    if shows(turn, model, step) { return true }
    model.play(step)
  }

  false
}

pub const fixed_seeds = 24

test "the first few stories have every kind of turn" {
  stories = List.filled_by(fixed_seeds, seed => story(u32(seed)))
  expect Turn.all.filter(turn => stories.count(steps => has_turn(steps, turn)) < 2) == []
}

// What the passing of time, or the end of a hold, has done in a story.
fn timed_turns(steps: [Step]) -> Set<Text> {
  var model = Model {}, turns = Set<Text>()
  for step in steps {
    before = copy model.disputes
    model.play(step)
    for i, after in model.disputes { add_turns(edit turns, step.deed, before[i], after) }
  }

  turns
}

fn add_turns(edit turns: Set<Text>, deed: Deed, before: Dispute, after: Dispute) {
  if deed is :let_pass(_) and after.stage != before.stage { turns.add(after.stage.name) }
  if before.hold is not none and after.hold is none {
    turns.add(if deed is :set_deadlines(_) { "new deadline" } else { "moved on" })
  }

  for (_, heading) in after.mail { turns.add(heading) }
  for reason in after.hold?.reasons else [] {
    turns.add(match reason {
      :stage_not_reached => "not reached"
      :no_writer(_) => "no writer"
      :no_ballot => "no ballot"
      :owes_reviews(_) => "owes reviews"
    })
  }
}

test "the first few stories with a clock have every kind of move, hold and mail" {
  stories = List.filled_by(fixed_seeds, seed => timed_turns(story(u32(seed), has_clock: true)))
  wanted: List<Text> = [
    "reviewing", "voting", "tied", "settled", "not reached", "no writer", "no ballot",
    "owes reviews", "new deadline", "moved on", "Your turn", "Reminder", "Settled", "Withdrawn",
  ]
  expect wanted.filter(turn => stories.count(it => it.has(turn)) < 2) == []
}
