// Where a dispute's lead moves it on.
import calls
import widgets/dialog
import ../../src/leading
import ../../src/room { Room }

pub view LeadPanel(dispute: Room) {
  <div class="card stack lead-panel">
    <h2>"You lead this dispute"</h2>
    if dispute.stage is :choosing { <LockSides dispute={dispute}/> }
    if dispute.allowed.has(:open_vote) { <OpenVote id={dispute.id}/> }
    <div class="row">
      if dispute.allowed.has(:edit_proposal) {
        <a class="button ghost small" href="/disputes/{dispute.id}/edit">"Edit"</a>
      }
      if dispute.allowed.has(:withdraw) {
        <button class="ghost small" on.click={await withdraw(dispute.id)}>"Withdraw"</button>
      }
    </div>
  </div>
}

view LockSides(dispute: Room) {
  live undecided = Server.leading.undecided(dispute.id)
  live decision = calls.deciding_on(dispute.writers.map(writer => writer.id))
  live names = (@undecided else []).join(", ")

  fn lock() {
    left_out = if @names.is_empty() { "" } else { " This leaves out {@names}." }
    is_sure = await dialog.confirm(
      "Lock the sides?",
      detail: "Nobody can take, change or leave a side afterward.{left_out}",
      accept: "Lock them",
    )

    if is_sure { await Server.leading.open_review(dispute.id, @decision.seen) }
  }

  if not @names.is_empty() { <p>"No side yet: {@names}."</p> }
  if not dispute.allowed.has(:open_review) {
    <p class="muted">"Reviews can start once each side has a writer."</p>
  }
  <button class="primary" disabled={not dispute.allowed.has(:open_review)} on.click={await lock()}>
    "Lock sides and start reviews"
  </button>
}

view OpenVote(id: Text) {
  <p class="muted">"Reviews go on during the vote, so nobody is shut out when it opens."</p>
  <button class="primary" on.click={await Server.leading.open_vote(id)}>"Open the vote"</button>
}

fn withdraw(id: Text) {
  is_sure = await dialog.confirm(
    "Withdraw this dispute?",
    detail: "It stays on record with no result, and can't be reopened.",
    accept: "Withdraw it",
    is_destructive: true,
  )

  if is_sure { await Server.leading.withdraw(id) }
}
