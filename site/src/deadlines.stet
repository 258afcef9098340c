// A dispute's deadlines, why it's held, and where its lead sets them.
import drafts
import editing { Draft }
import form_state
import icons { Icon }
import zone { LocalTime }
import ../../share/hold { Hold, Reason }
import ../../share/proposal { Proposal }
import ../../share/schedule { Schedule, Timed, in_words }
import ../../src/leading
import ../../src/room { Room }
import ./layout { Field }

pub view DeadlineList(schedule: Schedule) {
  if schedule != Schedule {} {
    <dl class="deadlines">
      for timed in Timed.all key timed {
        at = schedule.of(timed) else continue
        <div><dt class="muted">"Deadline for {timed.activity}"</dt><dd>{in_words(at)}</dd></div>
      }
    </dl>
  }
}

pub view HoldNotice(proposal: Proposal, hold: Hold) {
  <div class="alert warning hold">
    <p>
      <strong>"Held."</strong>
      " The deadline for {hold.deadline.activity} came, but:"
    </p>
    <ul>
      for i, reason in hold.reasons key i { <li>{explain(proposal, reason)}</li> }
    </ul>
    <p>"It carries on at this stage until its lead moves it on or sets a new deadline."</p>
  </div>
}

fn explain(proposal: Proposal, reason: Reason) -> Text {
  match reason {
    :stage_not_reached => "The dispute hadn't reached that stage."
    :no_writer(side) => "“{proposal.option(side).name}” had no writer who isn't disabled."
    :no_ballot => "No ballot would have counted."
    :owes_reviews(side) =>
      "“{proposal.option(side).name}” owed reviews, of summaries that had waited 24 hours or more."
  }
}

// For a new dispute's form.
pub view NewDeadlineFields() {
  <fieldset>
    <legend>"Deadlines, in Polish time (optional)"</legend>
    <div class="columns">
      for timed in Timed.all key timed {
        <Field label="For {timed.activity}" name="schedule.{timed.name}" type="datetime-local"/>
      }
    </div>
  </fieldset>
}

// Once its draft has been edited, even by code, a form takes any later change to the deadlines for
// a clash. So this one edits the draft only to drop what was typed, and starts afresh if nothing is
// left of the lead's edits.
pub view DeadlineForm(dispute: Room) {
  var draft = Draft.of(dispute.schedule)
  var was_edited = false
  var fresh_starts = 0

  // What was typed for a stage that has since ended would have the whole form refused. A reload can
  // bring it back too.
  live has_late_sides = Timed.sides.has_ended(dispute.stage) and @draft.sides.text() != ""
  live has_late_reviewing =
    Timed.reviewing.has_ended(dispute.stage) and @draft.reviewing.text() != ""

  task notice_edits {
    run while form_state.is_dirty("deadline-form")

    @was_edited = true
  }

  task follow_dispute {
    restart on (dispute.schedule, @has_late_sides, @has_late_reviewing)

    await sleep(0s)  // The draft takes in new deadlines just after the draw that shows them.
    if @has_late_sides { @draft.sides.set(none) }
    if @has_late_reviewing { @draft.reviewing.set(none) }
    if @was_edited and @draft.value() == dispute.schedule {
      @was_edited = false
      @fresh_starts += 1
    }
  }

  <form
    id="deadline-form"
    class="deadline-form"
    edits={edit @draft}
    key={(dispute.id, @fresh_starts)}
    on.submit={
      await Server.leading.set_deadlines(dispute.id, form)
      @was_edited = false
    }
  >
    <fieldset>
      <legend>"Deadlines, in Polish time"</legend>
      if not Timed.sides.has_ended(dispute.stage) {
        <DeadlineField timed={:sides} draft={edit @draft.sides}/>
      }
      if not Timed.reviewing.has_ended(dispute.stage) {
        <DeadlineField timed={:reviewing} draft={edit @draft.reviewing}/>
      }
      <DeadlineField timed={:voting} draft={edit @draft.voting}/>
    </fieldset>
    <drafts.Autosave name="deadlines"/>
    <button>"Save deadlines"</button>
  </form>
}

view DeadlineField(timed: Timed, edit draft: Draft<LocalTime?>) {
  // A half-filled field already counts as blank, so only drawing it afresh empties it.
  var clearings = 0

  <div class="deadline-field">
    <Field key={@clearings} label="For {timed.activity}" type="datetime-local" value={edit @draft}/>
    <button
      type="button"
      class="ghost icon"
      aria-label="Clear the deadline for {timed.activity}"
      title="Clear"
      on.click={
        @draft.set(none)
        @clearings += 1
      }
    >
      <Icon name={icons.x}/>
    </button>
  </div>
}
