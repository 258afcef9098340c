// Where a writer states the other side's case, and rewords it.
import calls
import drafts
import editing { Draft }
import ../../share/proposal { Prose, Side }
import ../../share/wordings { max_wordings }
import ../../src/room { Room, Writer }
import ../../src/summaries
import ./layout { CancelButton, ProseField }
import ./parts { OptionLabel }
import ./roster { StandingBadge }
import ./summary_text { SummaryText }
import ./writers

pub view MySummary(dispute: Room, me: Writer) {
  var is_rewording = false
  live their_side = me.side.opposite()
  live may_write = dispute.allowed.has(:summarize)

  <article
    id="my-summary"
    tabindex="-1"
    class="card stack side-card my-summary side-{@their_side.name}"
  >
    <header class="row">
      <hgroup>
        <p>"Your summary of the case for"</p>
        <h2><OptionLabel proposal={dispute.proposal} side={@their_side}/></h2>
      </hgroup>
      <span class="end"><StandingBadge writer={me} stage={dispute.stage}/></span>
    </header>
    <SummaryText id={dispute.id} writer={me}/>
    if @may_write and (me.current?.number else 0) >= max_wordings {
      <p class="muted">
        "A summary can have only {max_wordings} wordings, so this one has to stand."
      </p>
    } else if @may_write and (@is_rewording or me.current is none) {
      <TheirWords dispute={dispute} side={@their_side}/>
      <SummaryForm dispute={dispute} me={me} on.close={@is_rewording = false}/>
    } else if @may_write {
      <div><button on.click={@is_rewording = true}>"Reword"</button></div>
    } else if me.current is none {
      <p class="muted">"You didn't write one."</p>
    }
  </article>
}

// The other side's own words, to have at hand while writing.
view TheirWords(dispute: Room, side: Side) {
  live pitch = dispute.proposal.option(side).pitch
  live arguing = writers.on_side(dispute, side).filter(writer => not writer.argument.is_blank())

  if not @pitch.is_blank() or not @arguing.is_empty() {
    <details open>
      <summary>"What they say"</summary>
      <div class="stack">
        if not @pitch.is_blank() { <p class="prose">{@pitch}</p> }
        for writer in @arguing {
          <div class="remark">
            <strong>{writer.name}</strong><p class="prose">{writer.argument}</p>
          </div>
        }
      </div>
    </details>
  }
}

view SummaryForm(dispute: Room, me: Writer, on.close) {
  live saved: Prose = me.current?.text else ""
  live acceptance = calls.deciding_on(me.standing is :earned)
  var draft = Draft.of(@saved)

  <form
    edits={edit @draft}
    key={me.side}
    on.submit={
      await Server.summaries.write(dispute.id, me.side, @acceptance.seen, form)
      on.close()
    }
  >
    <ProseField
      label="Their case, in your words"
      value={edit @draft}
      placeholder="Put it so well that they'd wish they had said it that way."
      required
    />
    if me.standing is :earned {
      <p class="alert warning">
        "If you reword this, you have no ballot until an opponent accepts it again."
      </p>
    }
    <drafts.Autosave name="summary {me.side.name}"/>
    <footer>
      <button class="primary">
        if dispute.stage is :choosing { "Save draft" } else { "Send for review" }
      </button>
      if me.current is not none {
        <CancelButton on.cancel={on.close()}/>
      }
    </footer>
  </form>
}
