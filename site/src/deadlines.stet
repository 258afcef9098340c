// A dispute's deadlines, why it's held, and the fields for a new one's deadlines.
import ../../share/hold { Hold, Reason }
import ../../share/proposal { Proposal }
import ../../share/schedule { Schedule, Timed, in_words }
import ./layout { Field }

pub view DeadlineList(schedule: Schedule) {
  if schedule != Schedule {} {
    <dl class="deadlines">
      for timed in Timed.all key timed {
        at = schedule.of(timed) else continue
        <div><dt class="muted">"Deadline for {timed.activity}"</dt><dd>{in_words(at)}</dd></div>
      }
    </dl>
  }
}

pub view HoldNotice(proposal: Proposal, hold: Hold) {
  <div class="alert warning hold">
    <p>
      <strong>"Held."</strong>
      " The deadline for {hold.deadline.activity} came, but:"
    </p>
    <ul>
      for i, reason in hold.reasons key i { <li>{explain(proposal, reason)}</li> }
    </ul>
    <p>"It carries on at this stage until its lead moves it on or sets a new deadline."</p>
  </div>
}

fn explain(proposal: Proposal, reason: Reason) -> Text {
  match reason {
    :stage_not_reached => "The dispute hadn't reached that stage."
    :no_writer(side) => "“{proposal.option(side).name}” had no writer who isn't disabled."
    :no_ballot => "No ballot would have counted."
    :owes_reviews(side) =>
      "“{proposal.option(side).name}” owed reviews, of summaries that had waited 24 hours or more."
  }
}

// For a new dispute's form.
pub view NewDeadlineFields() {
  <fieldset>
    <legend>"Deadlines, in Polish time (optional)"</legend>
    <div class="columns">
      for timed in Timed.all key timed {
        <Field label="For {timed.activity}" name="schedule.{timed.name}" type="datetime-local"/>
      }
    </div>
  </fieldset>
}
