// Plays each story against the real server and the plain model. They have to agree on which steps
// are refused, and on what everyone is shown.
import calls { Edit, Seen }
import test_tabs
import zone { LocalTime }
import server/scenarios { Checkpoint, Reply, checkpoint, kill, start, wait }
import ../share/outcome { TieBreak }
import ../share/schedule { Schedule }
import ../share/turnout { Turnout }
import ./access { Verdict }
import ./account
import ./helpers/actor { Actor, first_press, joined, the_admin }
import ./helpers/calendar { march, wait_until }
import ./helpers/pages { press_download }
import ./helpers/studio { companion }
import ./leading
import ./main { play }
import ./people
import ./plain { Dispute, Model, Plan, Review, Step, Who }
import ./reviews { Reading }
import ./room { Room, Standing }
import ./stances { Stake }
import ./stories { fixed_seeds, story }
import ./summaries
import ./takeover

with scenarios

test "the stories that have every kind of turn go as the brief says" {
  set_time_limit(5m)
  act_out(story(u32(each(0..fixed_seeds))))
}

test "any other story goes as the brief says" (seed: u32) {
  set_time_limit(5m)
  act_out(story(seed))
}

test "any other story with a clock goes as the notes say" (seed: u32) {
  set_time_limit(5m)
  act_out(story(seed, has_clock: true))
}

test "the stories that have every kind of deadline and mail go as the notes say" {
  set_time_limit(5m)
  act_out(story(u32(each(0..fixed_seeds)), has_clock: true))
}

test "each download along those stories has what the notes say" with test_tabs {
  set_time_limit(5m)
  steps = story(u32(each(0..fixed_seeds)), has_clock: each(false, true))
  act_out_and(steps, (cast, model, i) => {
    if i % 11 == 0 {
      cast.compare_download(model, i % 2, Who.all[i / 22 % Who.all.size])
    }
  })
}

// The model's hour 0 is 10:00 on 1 March.
fn clock_at(hour: Int) -> LocalTime { march(1, "10:00").plus(1h * hour) else panic("it's in 2027") }

fn schedule_for(plan: Plan) -> Schedule {
  times = plan.map(deadline => deadline.map(hour => clock_at(hour)))
  Schedule { sides: times[0], reviewing: times[1], voting: times[2] }
}

// `people` is in the order of `Who`.
data Cast { admin: Actor, people: List<Actor>, dispute_ids: List<Text> }

fn Cast.in_dispute(self, who: Who, index: Int) -> Actor {
  Actor { ..@people[Int(who)], dispute_id: @dispute_ids[index] }
}

fn act_out(steps: [Step]) {
  act_out_and(steps, (_cast, _model, _i) => {})
}

// `after_call` is given the position of each step that's a call.
fn act_out_and(steps: [Step], after_call: fn(Cast, Model, Int)) {
  play(() => {
    var model = Model {}
    people =
      Who.all.map(who => joined(who.name, if model.leads.has(who) { :lead } else { :writer }))
    wait_until(march(1, "10:30"))
    since = checkpoint()
    var cast = Cast {
      admin: the_admin(),
      dispute_ids: model.disputes.map(it => people[Int(it.lead)].post(companion()).dispute_id),
      people,
    }

    for i, step in steps {
      if step.deed is :let_pass(hours) {
        wait(1h * hours)
        model.play(step)
        cast.compare_mail(model, since)
        continue
      }

      // A 500 isn't a refusal. It would mean that only `State.rules` had stopped the step.
      status = cast.send(model, step).status()
      expect (i, step, status / 100) == (i, step, if model.allows(step) { 2 } else { 4 })
      model.play(step)

      // The mail for an ending has to go before the next step can disable someone.
      if step.deed is :close_vote | :break_tie(_) | :withdraw { wait(200ms) }
      if step.deed is :change_access and not model.disabled.has(step.who) {
        cast.people[Int(step.who)] = cast.people[Int(step.who)].signed_in()
      }

      cast.compare(model, step.dispute, Who.all[i % Who.all.size])
      after_call(cast, model, i)
    }

    kill()
    start([])
    for index in 0..model.disputes.size {
      for who in Who.all { cast.compare(model, index, who) }
    }
  })
}

// Sends a step from a screen that's up to date, apart from what a review says it has read.
fn Cast.send(self, model: Model, step: Step) -> Reply {
  (person, id) = (@people[Int(step.who)], @dispute_ids[step.dispute])
  writers = model.disputes[step.dispute].writers
  me = writers.get(step.who)
  stake =
    Seen.of(me.map(it => Stake { side: it.side, argument: "", summary: it.wordings.last()?.text }))
  match step.deed {
    :take_side(side) =>
      person.post_call(Server.stances.take_side(id, Seen.of(companion()), stake, side))
    :leave => person.post_call(Server.stances.leave(id, stake))
    :write(text) => person.post_call(
      Server.summaries.write(
        id,
        me?.side else :a,
        Seen.of(me?.has_ballot() else false),
        Edit.of(me?.wordings.last()?.text else "", text),
      )
    )
    :review(Review { writer, number, text, is_fair }) => {
      (writer_id, seen) = (@people[Int(writer)].user_id, Seen.of(Reading { number, text }))
      if is_fair {
        return person.post_call(Server.reviews.accept(id, writer_id, seen))
      }

      person.post_call(Server.reviews.send_back(id, writer_id, seen, "From {step.who.name}."))
    }
    :vote(side) => {
      // Someone who is disabled isn't shown anything, and presses anyway.
      shown = person.send(Server.room.show(id)).my_press catch _ { none }
      person.post_call(first_press(id, shown, side))
    }
    :lock => {
      left_out = @admin.send(Server.leading.undecided(id))
      expected = Who.all
        .filter(who => who != model.disputes[step.dispute].lead and not writers.has(who))
        .filter(who => not model.disabled.has(who))
      expect left_out.map(it => it.name) == ["Admin"] + expected.map(who => Text(who.name))
      person.post_call(Server.leading.open_review(id, Seen.of(left_out)))
    }
    :open_vote => person.post_call(Server.leading.open_vote(id))
    :close_vote => {
      earned = writers.keys().filter(who => writers[who].has_ballot())
      voted = earned.filter(who => writers[who].vote is not none)
      turnout = Turnout { earned: @ids_of(earned), voted: @ids_of(voted) }
      person.post_call(Server.leading.close_vote(id, Seen.of(turnout)))
    }
    :break_tie(side) =>
      person.post_call(Server.leading.break_tie(id, TieBreak { side, reason: "" }))
    :withdraw => person.post_call(Server.leading.withdraw(id))
    :take_over => person.post_call(Server.takeover.take_over(id))
    :change_role => @admin.post_call(
      Server.people.set_role(
        person.user_id,
        if model.leads.has(step.who) { :writer } else { :lead },
      )
    )
    :change_access =>
      @admin.post_call(Server.people.set_disabled(person.user_id, not model.disabled.has(step.who)))
    :try_to_disable(other) =>
      person.post_call(Server.people.set_disabled(@people[Int(other)].user_id, true))
    :set_deadlines(plan) => {
      shown = schedule_for(model.disputes[step.dispute].plan)
      person.post_call(Server.leading.set_deadlines(id, Edit.of(shown, schedule_for(plan))))
    }
    :switch_mail => person.post_call(Server.account.set_wants_mail(model.muted.has(step.who)))
    :let_pass(_) => panic("that isn't a call")
  }
}

fn Cast.ids_of(self, people: [Who]) -> List<Text> {
  people.map(who => @people[Int(who)].user_id).sorted()
}

// Expects that everyone has had just the mail that the model has sent them.
fn Cast.compare_mail(self, model: Model, since: Checkpoint) {
  for who in Who.all {
    mail = @people[Int(who)].mail(since)
    for index, dispute in model.disputes {
      subjects = mail.filter(it => it.contains(@dispute_ids[index])).map(it => it.header("subject"))
      expected = dispute.mail.filter(it => it.0 == who).map(it => "{it.1}: {companion().question}")
      expect (who, index, subjects) == (who, index, expected)
    }
  }
}

// Expects that one person is shown just what the model has for them.
fn Cast.compare(self, model: Model, index: Int, who: Who) {
  (dispute, person) = (model.disputes[index], @in_dispute(who, index))
  if model.disabled.has(who) {
    expect person.room() fails e and e.kind is :signed_out
    return
  }

  expect person.send(Server.room.disabled_writers(person.dispute_id))
    == @ids_of(model.marked(dispute))
  shown = person.room()
  expect (shown.stage, shown.lead) == (dispute.stage, Text(dispute.lead.name))
  expect (shown.schedule, shown.hold) == (schedule_for(dispute.plan), dispute.hold)
  expect shown.to_do == model.prompts(dispute, who)
  expect shown.my_vote == dispute.writers.get(who)?.vote
  expect shown.writers.size == dispute.writers.size
  for writer in shown.writers {
    has_history = dispute.writers[named(writer.name)].wordings.size > 1
    history = if has_history {
      person.whole_history(writer)
    } else {
      [writer.current].filter_map(it => it)
    }

    compare_writer(model, dispute, who, writer, history)
  }

  expect (shown.outcome is not none) == (dispute.stage is :tied | :settled)
  outcome = shown.outcome else return
  expect (outcome.tally.votes(:a), outcome.tally.votes(:b))
    == (dispute.votes(:a), dispute.votes(:b))
  expect outcome.tally.changed_minds() == dispute.changed_minds()
  expect outcome.winner() == dispute.winner()
}

fn Cast.compare_download(self, model: Model, index: Int, who: Who) {
  if model.disabled.has(who) { return }
  tab = @in_dispute(who, index).open()
  lines = press_download(tab).text().lines().map(line => Text(line))
  tab.close()
  skipped: List<Text> = ["", "Pitch:", companion().a.pitch, companion().b.pitch]
  first = lines.find("=== Option A: She dies ===") else panic("it has no options")
  expect lines[first..].filter(line => not skipped.has(line))
    == model.download(model.disputes[index], who)
}

fn compare_writer(
  model: Model,
  dispute: Dispute,
  who: Who,
  shown: room.Writer,
  history: [room.Wording],
) {
  author = named(shown.name)
  writer = dispute.writers[author]
  expect (shown.side, shown.has_voted) == (writer.side, writer.vote is not none)
  expect shown.standing == standing(writer)

  wordings = history.map(it => plain.Wording {
    text: it.text,
    returned_by: it.notes.map(note => named(note.reviewer)),
    accepted_by: it.accepted_by.map(name => named(name)),
  })

  expect wordings == if model.may_read(dispute, who, author) { writer.wordings } else { [] }
  expect (shown.current?.number else 0) == history.size
  expect history.all(it => it.notes.all(note => note.text == "From {note.reviewer}."))

  (number, text) = (writer.wordings.size, writer.wordings.last()?.text else "")
  expect shown.verdicts == Verdict.all.filter(verdict => {
    dispute.takes_review(who, Review { writer: author, number, text, is_fair: verdict is :accept })
  })
}

fn named(name: Str) -> Who { Who.from_name(name) else panic("nobody has that name") }

fn standing(writer: plain.Writer) -> Standing {
  current = writer.wordings.last() else return :unwritten
  if current.accepted_by is not none { return :earned }
  if current.returned_by.is_empty() { :waiting } else { :returned }
}
