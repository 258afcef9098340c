// SPEC.md and NOTES.md, written out plainly as a model. It shares only types with the server.
import ../share/proposal { Side }
import ../share/stage { Stage }

// The first two start out as leads, and each has posted a dispute.
pub type Who = lena | marek | ania | adam | bartek | basia

pub data Wording { text: Text, returned_by: List<Who> = [], accepted_by: Who? = none }
pub data Writer { side: Side, wordings: List<Wording> = [], vote: Side? = none }

pub data Dispute {
  lead: Who,
  stage: Stage = :choosing,
  writers: Map<Who, Writer> = Map(),
  pick: Side? = none,  // How its lead broke a tie.
}

pub data Model {
  leads: List<Who> = [:lena, :marek],
  disabled: List<Who> = [],
  disputes: List<Dispute> = [Dispute { lead: :lena }, Dispute { lead: :marek }],
}

// A verdict on what the reviewer says that they read.
pub data Review { writer: Who, number: Int, text: Text, is_fair: Bool }

pub type Deed =
  | take_side(Side)
  | leave
  | write(Text)
  | review(Review)
  | vote(Side)
  | lock
  | open_vote
  | close_vote
  | break_tie(Side)
  | withdraw
  | take_over
  | change_role    // An admin makes this writer a lead, or this lead a writer.
  | change_access  // An admin disables this person, or enables them.
  | try_to_disable(Who)

pub data Step { who: Who, dispute: Int, deed: Deed }

pub fn Model.allows(self, step: Step) -> Bool {
  (who, dispute) = (step.who, @disputes[step.dispute])
  (stage, has_side) = (dispute.stage, dispute.writers.has(who))
  is_by_admin = step.deed is :change_role | :change_access
  if @disabled.has(who) and not is_by_admin { return false }
  is_running_it = @is_running(dispute, who)
  is_before_close = stage is :choosing | :reviewing | :voting
  match step.deed {
    :take_side(_) | :leave => stage is :choosing and dispute.lead != who
    :write(text) => is_before_close and dispute.writers.get(who)?.may_write(text) == true
    :review(review) => dispute.takes_review(who, review)
    :vote(_) => stage is :voting and dispute.writers.get(who)?.has_ballot() == true
    :lock =>
      is_running_it and stage is :choosing and @has_writer(dispute, :a) and @has_writer(dispute, :b)
    :open_vote => is_running_it and stage is :reviewing
    :close_vote => is_running_it and stage is :voting
    :break_tie(_) => is_running_it and stage is :tied
    :withdraw => is_running_it and is_before_close
    :take_over => (is_before_close or stage is :tied)
      and @leads.has(who)
      and (not @leads.has(dispute.lead) or @disabled.has(dispute.lead))
      and not has_side
    :change_role | :change_access => true
    :try_to_disable(_) => false
  }
}

pub fn Dispute.takes_review(self, who: Who, review: Review) -> Bool {
  if @stage is not (:reviewing | :voting) or not @are_opponents(who, review.writer) { return false }
  wordings = @writers[review.writer].wordings
  current = wordings.last() else return false
  (review.number, review.text) == (wordings.size, current.text)
    and current.accepted_by is none
    and (review.is_fair or not current.returned_by.has(who))
}

// Takes a step if it's allowed. One that isn't changes nothing.
pub fn Model.play(edit self, step: Step) {
  if not @allows(step) { return }
  who = step.who
  edit dispute = @disputes[step.dispute]
  match step.deed {
    :take_side(side) => if dispute.writers.get(who)?.side != side {
      dispute.writers[who] = Writer { side }
    }
    :leave => _ = dispute.writers.swap_remove(who)
    :write(text) => {
      edit wordings = dispute.writers[who].wordings
      if wordings.last()?.text == text { return }
      if dispute.stage is :choosing { wordings.clear() }
      wordings.push(Wording { text })
    }
    :review(review) => {
      edit wording = dispute.writers[review.writer].wordings[review.number - 1]
      if review.is_fair { wording.accepted_by = who } else { wording.returned_by.push(who) }
    }
    :vote(side) => dispute.writers[who].vote = side
    :lock => dispute.stage = :reviewing
    :open_vote => dispute.stage = :voting
    :close_vote => dispute.stage = if dispute.votes(:a) == dispute.votes(:b) {
      :tied
    } else {
      :settled
    }
    :break_tie(side) => {
      dispute.stage = :settled
      dispute.pick = side
    }
    :withdraw => dispute.stage = :withdrawn
    :take_over => dispute.lead = who
    :change_role => if @leads.has(who) { @leads.retain(it => it != who) } else { @leads.push(who) }
    :change_access => if @disabled.has(who) {
      @disabled.retain(it => it != who)
    } else {
      @disabled.push(who)
    }
    :try_to_disable(_) => {}
  }
}

fn Writer.may_write(self, text: Str) -> Bool {
  @wordings.size < 50 or @wordings.last()?.text == text
}

pub fn Writer.has_ballot(self) -> Bool { @wordings.last()?.accepted_by is not none }

fn Model.has_writer(self, dispute: Dispute, side: Side) -> Bool {
  dispute.writers.any((who, writer) => writer.side == side and not @disabled.has(who))
}

pub fn Model.marked(self, dispute: Dispute) -> List<Who> {
  if dispute.stage is not (:choosing | :reviewing | :voting) { return [] }
  @disabled.filter(who => dispute.writers.has(who))
}

fn Dispute.are_opponents(self, one: Who, other: Who) -> Bool {
  @writers.has(one) and @writers.has(other) and @writers[one].side != @writers[other].side
}

pub fn Model.may_read(self, dispute: Dispute, who: Who, writer: Who) -> Bool {
  is_under_review = dispute.stage is :reviewing | :voting
  who == writer
    or dispute.stage is :tied | :settled
    or (is_under_review and (@is_running(dispute, who) or dispute.are_opponents(who, writer)))
}

fn Model.is_running(self, dispute: Dispute, who: Who) -> Bool {
  dispute.lead == who and @leads.has(who)
}

pub fn Dispute.votes(self, side: Side) -> Int {
  @writers.count((_, writer) => writer.has_ballot() and writer.vote == side)
}

pub fn Dispute.changed_minds(self) -> Int {
  @writers.count((_, writer) => writer.has_ballot() and writer.vote is some(v) and v != writer.side)
}

pub fn Dispute.winner(self) -> Side? {
  if @votes(:a) == @votes(:b) { @pick } else if @votes(:a) > @votes(:b) { :a } else { :b }
}
