// Where a dispute's lead changes its deadlines. The dispute can move on while the form is open, and
// `DropLateEntries` and `AvoidFalseClash` each keep one promise about that. They draw nothing.
import drafts
import editing { Draft }
import form_state
import icons { Icon }
import zone { LocalTime }
import ../../share/schedule { Schedule, Timed }
import ../../share/stage { Stage }
import ../../src/leading
import ../../src/room { Room }
import ./layout { Field }

pub view DeadlineForm(dispute: Room) {
  var draft = Draft.of(dispute.schedule)
  var start = Start {}

  <form
    id="deadline-form"
    class="deadline-form"
    edits={edit @draft}
    key={(dispute.id, @start.number)}
    on.submit={
      await Server.leading.set_deadlines(dispute.id, form)
      @start.was_edited = false
    }
  >
    <fieldset>
      <legend>"Deadlines, in Polish time"</legend>
      <DeadlineField timed={:sides} stage={dispute.stage} draft={edit @draft.sides}/>
      <DeadlineField timed={:reviewing} stage={dispute.stage} draft={edit @draft.reviewing}/>
      <DeadlineField timed={:voting} stage={dispute.stage} draft={edit @draft.voting}/>
    </fieldset>
    <drafts.Autosave name="deadlines"/>
    <button>"Save deadlines"</button>
  </form>
  <DropLateEntries stage={dispute.stage} draft={edit @draft}/>
  <AvoidFalseClash dispute={dispute} draft={edit @draft} start={edit @start}/>
}

view DeadlineField(timed: Timed, stage: Stage, edit draft: Draft<LocalTime?>) {
  // A half-filled field already counts as blank, so only drawing it afresh empties it.
  var clearings = 0

  if timed.has_ended(stage) { return }
  <div class="deadline-field">
    <Field key={@clearings} label="For {timed.activity}" type="datetime-local" value={edit @draft}/>
    <button
      type="button"
      class="ghost icon"
      aria-label="Clear the deadline for {timed.activity}"
      title="Clear"
      on.click={
        @draft.set(none)
        @clearings += 1
      }
    >
      <Icon name={icons.x}/>
    </button>
  </div>
}

// Promise: what was typed for a stage that has since ended doesn't stop the rest being saved. Its
// field has gone, and the server would refuse the whole form. A reload can bring it back too.
view DropLateEntries(stage: Stage, edit draft: Draft<Schedule>) {
  live late = late_entries(@draft, stage)

  task drop_them {
    restart on @late

    await draft_catches_up()
    for timed in @late { entry(edit @draft, timed).set(none) }
  }
}

// One start of the form. A new `number` starts it afresh, and `was_edited` is since that or a save.
data Start { number: Int = 0, was_edited: Bool = false }

// Promise: a fair change is saved at the first press. A form whose draft was ever edited, even by
// `DropLateEntries`, takes any later change to the deadlines for a clash. So this starts it afresh
// if nothing is left of those edits. It leaves an unedited form alone, which would lose its focus.
view AvoidFalseClash(dispute: Room, edit draft: Draft<Schedule>, edit start: Start) {
  live late = late_entries(@draft, dispute.stage)

  task notice_edits {
    run while form_state.is_dirty("deadline-form")

    @start.was_edited = true
  }

  task start_afresh {
    restart on (dispute.schedule, @late)

    await draft_catches_up()
    if @start.was_edited and @draft.value() == dispute.schedule {
      @start = Start { number: @start.number + 1 }
    }
  }
}

// The stages that have ended, but still have something in the draft.
fn late_entries(draft: Draft<Schedule>, stage: Stage) -> List<Timed> {
  Timed.all.filter(timed => timed.has_ended(stage) and entry(draft, timed).text() != "")
}

fn entry(draft: Draft<Schedule>, timed: Timed) -> edit Draft<LocalTime?> {
  match timed {
    :sides => draft.sides
    :reviewing => draft.reviewing
    :voting => draft.voting
  }
}

// A draft takes in new deadlines just after the draw that shows them.
fn draft_catches_up() { await sleep(0s) }
