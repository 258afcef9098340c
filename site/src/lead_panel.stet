// Where a dispute's lead moves it on, until its vote closes.
import calls { Seen }
import widgets/dialog
import ../../share/locking
import ../../share/turnout { Turnout }
import ../../src/leading
import ../../src/room { Room }
import ../../src/takeover
import ./deadline_form { DeadlineForm }
import ./writers

pub view LeadPanel(dispute: Room, disabled_ids: List<Text>) {
  <div id="lead-panel" tabindex="-1" class="card stack lead-panel">
    <h2>"You lead this dispute"</h2>
    if dispute.stage is :choosing {
      <LockSides dispute={dispute} disabled_ids={disabled_ids}/>
    }
    if dispute.allowed.has(:open_vote) { <OpenVote id={dispute.id}/> }
    if dispute.allowed.has(:close_vote) {
      <CloseVote dispute={dispute} disabled_ids={disabled_ids}/>
    }
    <DeadlineForm dispute={dispute}/>
    <div class="row">
      if dispute.allowed.has(:edit_proposal) {
        <a class="button ghost small" href="/disputes/{dispute.id}/edit">"Edit"</a>
      }
      <button class="ghost small" on.click={await withdraw(dispute.id)}>"Withdraw"</button>
    </div>
  </div>
}

// Only another lead sees this, and only once the dispute's own has gone.
pub view TakeOver(dispute: Room) {
  live is_offered = Server.takeover.is_offered(dispute.id)

  if @is_offered == true {
    <div class="card stack">
      <p>"{dispute.lead} can no longer lead this dispute."</p>
      <button class="primary" on.click={await Server.takeover.take_over(dispute.id)}>
        "Take it over"
      </button>
    </div>
  }
}

view LockSides(dispute: Room, disabled_ids: List<Text>) {
  live undecided = Server.leading.undecided(dispute.id)
  live names = (@undecided else []).map(person => person.name)
  live enabled = dispute.writers.filter(writer => not disabled_ids.has(writer.id))
  live refusal =
    locking.refusal(dispute.proposal, side => @enabled.any(writer => writer.side == side))

  fn lock() {
    // allow(unchecked-edit): the question is about who has no side at this moment.
    seen = Seen.of(@undecided else return)
    is_sure = await dialog.confirm(
      "Lock the sides?",
      detail: "Nobody can take, change or leave a side afterward.{leaves_out(@names)}",
      accept: "Lock them",
    )

    if is_sure { await Server.leading.open_review(dispute.id, seen) }
  }

  if not @names.is_empty() { <p>"No side yet: {@names.join(", ")}."</p> }
  if @refusal is some(reason) { <p class="muted">{reason}</p> }
  <button
    class="primary"
    disabled={@undecided is none or @refusal is not none}
    on.click={await lock()}
  >
    "Lock sides and start reviews"
  </button>
}

view OpenVote(id: Text) {
  <p class="muted">"Reviews go on during the vote, so nobody is shut out when it opens."</p>
  <button class="primary" on.click={await Server.leading.open_vote(id)}>"Open the vote"</button>
}

view CloseVote(dispute: Room, disabled_ids: List<Text>) {
  live turnout = Turnout.of(dispute.writers.map(writer => writers.ballot_of(writer)))
  live not_counted = dispute.writers.filter(writer => not writers.ballot_of(writer).counts())
  live disabled = dispute.writers.filter(writer => disabled_ids.has(writer.id))

  fn close() {
    // allow(unchecked-edit): the question is about the turnout at this moment.
    seen = Seen.of(@turnout)
    is_sure = await dialog.confirm(
      "Close the vote?",
      detail: "{@turnout.voted.size.with_noun("ballot", "ballots")} will count."
        + leaves_out(@not_counted.map(it => it.name))
        + marks_disabled(@disabled.map(it => it.name)),
      accept: "Close and count",
    )

    if is_sure { await Server.leading.close_vote(dispute.id, seen) }
  }

  <p>"Ballots cast: {@turnout.voted.size} of {@turnout.earned.size} earned."</p>
  <button class="primary" on.click={await close()}>"Close the vote"</button>
}

fn leaves_out(names: [Text]) -> Text {
  if names.is_empty() { "" } else { " This leaves out {names.join(", ")}." }
}

fn marks_disabled(names: [Text]) -> Text {
  if names.is_empty() { "" } else { " Disabled: {names.join(", ")}." }
}

fn withdraw(id: Text) {
  is_sure = await dialog.confirm(
    "Withdraw this dispute?",
    detail: "It stays on record with no result, and can't be reopened.",
    accept: "Withdraw it",
    is_destructive: true,
  )

  if is_sure { await Server.leading.withdraw(id) }
}
