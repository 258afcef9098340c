// SPEC.md and NOTES.md, written out plainly as a model. It shares only types with the server.
import ../share/hold { Hold, Reason }
import ../share/prompt { Prompt }
import ../share/proposal { Side }
import ../share/schedule { Timed }
import ../share/stage { Stage }

// The first two start out as leads, and each has posted a dispute.
pub type Who = lena | marek | ania | adam | bartek | basia

// Deadlines are on the hour, and people act at half past.
pub type Hour = Int

// A deadline for each stage, in the order of `Timed`.
pub type Plan = [Hour?; 3]

pub data Wording { text: Text, returned_by: List<Who> = [], accepted_by: Who? = none }

pub data Writer {
  side: Side,
  wordings: List<Wording> = [],
  written_in: Hour = 0,
  vote: Side? = none,
}

pub data Dispute {
  lead: Who,
  stage: Stage = :choosing,
  writers: Map<Who, Writer> = Map(),
  pick: Side? = none,  // How its lead broke a tie.
  closed_in: Hour = 0,
  plan: Plan = [none, none, none],
  set_in: [Hour; 3] = [0, 0, 0],  // When each deadline was last set.
  hold: Hold? = none,
  mailed: List<(Who, Prompt)> = [],  // The prompts that have stood ever since they were mailed.
  mail: List<(Who, Text)> = [],      // Each mail that's been sent, by its subject's first words.
}

pub data Model {
  leads: List<Who> = [:lena, :marek],
  disabled: List<Who> = [],
  muted: List<Who> = [],
  now: Hour = 0,
  disputes: List<Dispute> = [Dispute { lead: :lena }, Dispute { lead: :marek }],
}

// A verdict on what the reviewer says that they read.
pub data Review { writer: Who, number: Int, text: Text, is_fair: Bool }

pub type Deed =
  | take_side(Side)
  | leave
  | write(Text)
  | review(Review)
  | vote(Side)
  | lock
  | open_vote
  | close_vote
  | break_tie(Side)
  | withdraw
  | take_over
  | change_role    // An admin makes this writer a lead, or this lead a writer.
  | change_access  // An admin disables this person, or enables them.
  | try_to_disable(Who)
  | set_deadlines(Plan)
  | switch_mail
  | let_pass(hours: Int)

pub data Step { who: Who, dispute: Int, deed: Deed }

pub fn Model.allows(self, step: Step) -> Bool {
  (who, dispute) = (step.who, @disputes[step.dispute])
  (stage, has_side) = (dispute.stage, dispute.writers.has(who))
  is_by_another = step.deed is :change_role | :change_access | :let_pass(_)
  if @disabled.has(who) and not is_by_another { return false }
  is_running_it = @is_running(dispute, who)
  is_before_close = stage is :choosing | :reviewing | :voting
  match step.deed {
    :take_side(_) | :leave => stage is :choosing and dispute.lead != who
    :write(text) => is_before_close and dispute.writers.get(who)?.may_write(text) == true
    :review(review) => dispute.takes_review(who, review)
    :vote(_) => stage is :voting and dispute.writers.get(who)?.has_ballot() == true
    :lock =>
      is_running_it and stage is :choosing and @has_writer(dispute, :a) and @has_writer(dispute, :b)
    :open_vote => is_running_it and stage is :reviewing
    :close_vote => is_running_it and stage is :voting
    :break_tie(_) => is_running_it and stage is :tied
    :withdraw => is_running_it and is_before_close
    :take_over => (is_before_close or stage is :tied)
      and @leads.has(who)
      and (not @leads.has(dispute.lead) or @disabled.has(dispute.lead))
      and not has_side
    :change_role | :change_access | :switch_mail | :let_pass(_) => true
    :try_to_disable(_) => false
    :set_deadlines(plan) => is_running_it and is_before_close and @is_fair(dispute, plan)
  }
}

fn Model.is_fair(self, dispute: Dispute, plan: Plan) -> Bool {
  var latest = -1
  for i, deadline in plan {
    hour = deadline else continue
    is_too_soon = hour != dispute.plan[i] and hour < @now + 2
    if is_too_soon or hour <= latest or i < Int(dispute.stage) { return false }
    latest = hour
  }

  true
}

pub fn Dispute.takes_review(self, who: Who, review: Review) -> Bool {
  if @stage is not (:reviewing | :voting) or not @are_opponents(who, review.writer) { return false }
  wordings = @writers[review.writer].wordings
  current = wordings.last() else return false
  (review.number, review.text) == (wordings.size, current.text)
    and current.accepted_by is none
    and (review.is_fair or not current.returned_by.has(who))
}

// Takes a step if it's allowed. One that isn't changes nothing.
pub fn Model.play(edit self, step: Step) {
  if not @allows(step) { return }
  if step.deed is :let_pass(hours) {
    for _ in 0..hours { @let_an_hour_pass() }
    return
  }

  stage = @disputes[step.dispute].stage
  @carry_out(step)
  @follow_up(step.dispute, stage)
}

fn Model.carry_out(edit self, step: Step) {
  who = step.who
  edit dispute = @disputes[step.dispute]
  match step.deed {
    :take_side(side) => if dispute.writers.get(who)?.side != side {
      dispute.writers[who] = Writer { side }
    }
    :leave => _ = dispute.writers.swap_remove(who)
    :write(text) => {
      edit wordings = dispute.writers[who].wordings
      if wordings.last()?.text == text { return }
      if dispute.stage is :choosing { wordings.clear() }
      wordings.push(Wording { text })
      dispute.writers[who].written_in = @now
    }
    :review(review) => {
      edit wording = dispute.writers[review.writer].wordings[review.number - 1]
      if review.is_fair { wording.accepted_by = who } else { wording.returned_by.push(who) }
    }
    :vote(side) => dispute.writers[who].vote = side
    :lock => dispute.stage = :reviewing
    :open_vote => dispute.stage = :voting
    :close_vote => dispute.stage = if dispute.votes(:a) == dispute.votes(:b) {
      :tied
    } else {
      :settled
    }
    :break_tie(side) => {
      dispute.stage = :settled
      dispute.pick = side
    }
    :withdraw => dispute.stage = :withdrawn
    :take_over => dispute.lead = who
    :change_role => if @leads.has(who) { @leads.retain(it => it != who) } else { @leads.push(who) }
    :change_access => if @disabled.has(who) {
      @disabled.retain(it => it != who)
    } else {
      @disabled.push(who)
    }
    :try_to_disable(_) | :let_pass(_) => {}
    :set_deadlines(plan) => {
      for i in 0..3 {
        if plan[i] != dispute.plan[i] { dispute.set_in[i] = @now }
      }

      dispute.plan = plan
      if plan.any(it => it is not none) { dispute.hold = none }
    }
    :switch_mail => if @muted.has(who) { @muted.retain(it => it != who) } else { @muted.push(who) }
  }
}

// What comes of any change to a dispute that was at this stage.
fn Model.follow_up(edit self, index: Int, was: Stage) {
  stage = @disputes[index].stage
  if stage != was {
    if was is :voting { @disputes[index].closed_in = @now }
    @disputes[index].hold = none
    for i in 0..min(Int(stage), 3) { @disputes[index].plan[i] = none }
    for who in Who.all {
      takes_part = @disputes[index].lead == who or @disputes[index].writers.has(who)
      if takes_part and stage is :settled { @send(index, who, "Settled") }
      if takes_part and stage is :withdrawn { @send(index, who, "Withdrawn") }
    }
  }

  for i in 0..@disputes.size {
    dispute = @disputes[i]
    standing = dispute.mailed.filter(((who, item)) => @kinds(dispute, who).has(item))
    @disputes[i].mailed = standing
  }
}

fn Model.send(edit self, index: Int, who: Who, heading: Str) {
  if not @disabled.has(who) and not @muted.has(who) { @disputes[index].mail.push((who, heading)) }
}

fn Model.let_an_hour_pass(edit self) {
  @now += 1
  for index in 0..@disputes.size {
    @mail_new_prompts(index)
    if @disputes[index].plan.find(@now) is some(i) { @meet_deadline(index, Timed.all[i]) }
    for i in 0..3 {
      dispute = copy @disputes[index]
      if dispute.plan[i] != @now + 24 or dispute.set_in[i] >= @now { continue }
      for who in Who.all {
        if not @prompts(dispute, who).is_empty() { @send(index, who, "Reminder") }
      }
    }

    @mail_new_prompts(index)
  }
}

fn Model.mail_new_prompts(edit self, index: Int) {
  for who in Who.all {
    dispute = copy @disputes[index]
    fresh = @kinds(dispute, who).map(item => (who, item)).filter(it => not dispute.mailed.has(it))
    if not fresh.is_empty() { @send(index, who, "Your turn") }
    @disputes[index].mailed.extend(fresh)
  }
}

fn Model.meet_deadline(edit self, index: Int, deadline: Timed) {
  dispute = copy @disputes[index]
  reasons = @reasons_to_hold(dispute, deadline)
  if reasons.is_empty() {
    deeds: List<Deed> = [:lock, :open_vote, :close_vote]
    @carry_out(Step { who: dispute.lead, dispute: index, deed: deeds[Int(deadline)] })
  } else {
    @disputes[index].plan = [none, none, none]
    @disputes[index].hold = Hold { deadline, reasons }
  }

  @follow_up(index, dispute.stage)
}

fn Model.reasons_to_hold(self, dispute: Dispute, deadline: Timed) -> List<Reason> {
  if Int(dispute.stage) < Int(deadline) { return [:stage_not_reached] }
  lacking = Side.all.filter(side => not @has_writer(dispute, side))
  owing = Side.all.filter(side => {
    dispute.writers.any(
      (_, it) => it.side != side and it.is_waiting() and it.written_in < @now - 24
    )
  })

  empty: List<Reason> = if dispute.votes(:a) + dispute.votes(:b) == 0 { [:no_ballot] } else { [] }
  match deadline {
    :sides => lacking.map(side => Reason.no_writer(side))
    :reviewing => []
    :voting => empty + owing.map(side => Reason.owes_reviews(side))
  }
}

fn Writer.is_waiting(self) -> Bool {
  @wordings.last() is some(last) and last.accepted_by is none and last.returned_by.is_empty()
}

pub fn Model.prompts(self, dispute: Dispute, who: Who) -> List<Prompt> {
  if @disabled.has(who) { return [] }
  (stage, is_running_it) = (dispute.stage, @is_running(dispute, who))
  is_before_close = stage is :choosing | :reviewing | :voting
  me = if is_before_close { dispute.writers.get(who) } else { none }
  waiting =
    dispute.writers.count((other, it) => dispute.are_opponents(who, other) and it.is_waiting())
  all_earned = dispute.writers.all((_, it) => it.has_ballot())
  all_voted = dispute.writers.all((_, it) => it.vote is not none)
  choices: List<(Prompt, Bool)> = [
    (:end_hold, is_running_it and dispute.hold is not none),
    (:take_side, stage is :choosing and me is none and dispute.lead != who),
    (:vote, stage is :voting and me is some(it) and it.has_ballot() and it.vote is none),
    (:write_summary, me?.wordings.size == 0),
    (
      :reword_summary,
      me is some(it) and 0 < it.wordings.size < 50 and not it.has_ballot() and not it.is_waiting(),
    ),
    (:review(waiting), stage is :reviewing | :voting and waiting > 0),
    (:open_vote, is_running_it and stage is :reviewing and all_earned),
    (:close_vote, is_running_it and stage is :voting and all_earned and all_voted),
    (:break_tie, is_running_it and stage is :tied),
  ]

  choices.filter(it => it.1).map(it => it.0)
}

fn Model.kinds(self, dispute: Dispute, who: Who) -> List<Prompt> {
  @prompts(dispute, who).map(item => if item is :review(_) { Prompt.review(1) } else { item })
}

fn Writer.may_write(self, text: Str) -> Bool {
  @wordings.size < 50 or @wordings.last()?.text == text
}

pub fn Writer.has_ballot(self) -> Bool { @wordings.last()?.accepted_by is not none }

fn Model.has_writer(self, dispute: Dispute, side: Side) -> Bool {
  dispute.writers.any((who, writer) => writer.side == side and not @disabled.has(who))
}

pub fn Model.marked(self, dispute: Dispute) -> List<Who> {
  if dispute.stage is not (:choosing | :reviewing | :voting) { return [] }
  @disabled.filter(who => dispute.writers.has(who))
}

fn Dispute.are_opponents(self, one: Who, other: Who) -> Bool {
  @writers.has(one) and @writers.has(other) and @writers[one].side != @writers[other].side
}

pub fn Model.may_read(self, dispute: Dispute, who: Who, writer: Who) -> Bool {
  is_under_review = dispute.stage is :reviewing | :voting
  who == writer
    or dispute.stage is :tied | :settled
    or (is_under_review and (@is_running(dispute, who) or dispute.are_opponents(who, writer)))
}

fn Model.is_running(self, dispute: Dispute, who: Who) -> Bool {
  dispute.lead == who and @leads.has(who)
}

pub fn Dispute.votes(self, side: Side) -> Int {
  @writers.count((_, writer) => writer.has_ballot() and writer.vote == side)
}

pub fn Dispute.changed_minds(self) -> Int {
  @writers.count((_, writer) => writer.has_ballot() and writer.vote is some(v) and v != writer.side)
}

pub fn Dispute.winner(self) -> Side? {
  if @votes(:a) == @votes(:b) { @pick } else if @votes(:a) > @votes(:b) { :a } else { :b }
}

// The lines of someone's download, from its first option on, apart from blank ones and pitches.
pub fn Model.download(self, dispute: Dispute, who: Who) -> List<Text> {
  var lines = List<Text>()
  for side in Side.all {
    lines.push("=== Option {side.name.upper_ascii()}: {option_name(side)} ===")
    camp =
      Who.all.filter(it => dispute.writers.get(it)?.side == side).sorted_by(it => Text(it.name))
    if camp.is_empty() { lines.push("No writers") }
    for author in camp {
      lines.push("--- {author.name} ---")
      lines.append(dispute.writers[author].summary_lines(@may_read(dispute, who, author)))
    }
  }

  if dispute.stage is :tied | :settled { lines + dispute.result_lines() } else { lines }
}

fn Writer.summary_lines(self, is_readable: Bool) -> List<Text> {
  current = @wordings.last() else return ["No summary"]
  [
    "Summary of “{option_name(if @side is :a { :b } else { :a })}”:",
    if is_readable { current.text } else { "(Private, so it's left out of this copy)" },
    match current.accepted_by {
      some(reviewer) => if is_readable { "Accepted by {reviewer.name}" } else { "Accepted" }
      none => if current.returned_by.is_empty() { "Not reviewed" } else { "Returned" }
    },
  ]
}

fn Dispute.result_lines(self) -> List<Text> {
  day = 1 + (10 + @closed_in) / 24  // Hour 0 is 10:00 on 1 March.
  var lines: List<Text> = ["=== Result ===", "Vote closed: 2027-03-{day.zero_pad(2)}"]
  for side in Side.all {
    lines.push("{option_name(side)}: {@votes(side).with_noun("vote", "votes")}")
  }

  lines.push("Changed minds: {@changed_minds()}")
  lines.push(
    if @winner() is some(side) { "Winner: {option_name(side)}" } else { "Waiting for the lead" }
  )
  if @pick is not none { lines.push("Lead's call") }
  lines
}

table option_name(side: Side) -> Str {
  :a => "She dies"
  :b => "She lives"
}
