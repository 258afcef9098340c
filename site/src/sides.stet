// The two options, with who started on each and why. This is where a writer takes a side.
import avatar { Avatar }
import calls { Seen }
import drafts
import editing { Draft }
import widgets/dialog
import ../../share/proposal { Side }
import ../../src/room { Room, Writer }
import ../../src/stances { Stake }
import ./layout { CancelButton, ProseField }
import ./parts { OptionLabel }
import ./writers

pub view Sides(dispute: Room) {
  if not dispute.proposal.background.is_blank() {
    <p class="prose background">{dispute.proposal.background}</p>
  }
  <div class="sides">
    for side in Side.all key side { <SideCard dispute={dispute} side={side}/> }
  </div>
}

view SideCard(dispute: Room, side: Side) {
  live pitch = dispute.proposal.option(side).pitch
  live camp = writers.on_side(dispute, side)

  <article class="card stack side-card side-{side.name}">
    <header class="row">
      <h2><OptionLabel proposal={dispute.proposal} side={side}/></h2>
      <span class="muted end headcount">{@camp.size.with_noun("writer", "writers")}</span>
    </header>
    if not @pitch.is_blank() { <p class="prose">{@pitch}</p> }
    <ul class="arguments">
      for writer in @camp { <Argument dispute={dispute} writer={writer}/> }
    </ul>
    if dispute.allowed.has(:take_side) { <SideButton dispute={dispute} side={side}/> }
  </article>
}

view Argument(dispute: Room, writer: Writer) {
  var is_editing = false
  live may_edit = writer.is_me and dispute.allowed.has(:argue)

  <li>
    <Avatar name={writer.name}/>
    <div>
      <strong>
        {writer.name} if writer.is_me { " (you)" }
      </strong>
      if @is_editing and @may_edit {
        <ArgumentForm id={dispute.id} me={writer} on.close={@is_editing = false}/>
      } else {
        if not writer.argument.is_blank() { <p class="prose">{writer.argument}</p> }
        if @may_edit {
          <button class="link" on.click={@is_editing = true}>
            if writer.argument.is_blank() { "Say why" } else { "Edit your argument" }
          </button>
        }
      }
    </div>
  </li>
}

view ArgumentForm(id: Text, me: Writer, on.close) {
  var draft = Draft.of(me.argument)

  <form
    edits={edit @draft}
    key={id}
    on.submit={
      await Server.stances.argue(id, me.side, form)
      on.close()
    }
  >
    <ProseField label="Why are you on this side?" value={edit @draft} autofocus/>
    <drafts.Autosave name="argument {me.side.name}"/>
    <footer>
      <button>"Save argument"</button>
      <CancelButton on.cancel={on.close()}/>
    </footer>
  </form>
}

view SideButton(dispute: Room, side: Side) {
  live me = writers.me(dispute)
  live decision = calls.deciding_on(dispute.proposal)
  live name = dispute.proposal.option(side).name

  if @me?.side == side {
    <button
      class="ghost"
      on.click={
        stake = await agree_to_give_up(@me) else return
        await Server.stances.leave(dispute.id, stake)
      }
    >
      "Leave this side"
    </button>
  } else {
    <button
      class.side-button={@me is none}
      on.click={
        stake = await agree_to_give_up(@me) else return
        await Server.stances.take_side(dispute.id, @decision.seen, stake, side)
      }
    >
      if @me is none { "Side with “{@name}”" } else { "Switch to “{@name}”" }
    </button>
  }
}

// Returns what the writer is giving up, or none if they'd rather not. It asks first if that has
// anything that they wrote.
fn agree_to_give_up(me: Writer?) -> Seen<Stake?>? {
  stake = me.map(it => Stake { side: it.side, argument: it.argument, summary: it.current?.text })
  has_words = stake is some(it) and (not it.argument.is_blank() or it.summary is not none)
  is_sure = not has_words
    or await dialog.confirm(
      "Give up your side?",
      detail: "What you've written in this dispute will be discarded.",
      accept: "Give it up",
      is_destructive: true,
    )

  // allow(unchecked-edit): only this writer can have changed their side and their words.
  if is_sure { Seen.of(stake) } else { none }
}
