// What the vote came to, and where the lead breaks a tie.
import drafts
import editing { Draft }
import ../../share/outcome { Outcome, TieBreak }
import ../../share/proposal { Side }
import ../../src/leading
import ../../src/room { Room }
import ./flow { Flow }
import ./layout { ProseField }
import ./parts { OptionLabel }

pub view Result(dispute: Room, outcome: Outcome) {
  live tally = outcome.tally

  if outcome.winner() is some(winner) {
    <Decision dispute={dispute} outcome={outcome} winner={winner}/>
  } else {
    <div class="card stack decision">
      <hgroup>
        <h2>"It's a tie"</h2>
        <p>"The vote was {@tally.votes(:a)} to {@tally.votes(:b)}, so {dispute.lead} decides."</p>
      </hgroup>
      if dispute.allowed.has(:break_tie) { <TieBreakForm dispute={dispute}/> }
    </div>
  }
  <dl class="stats">
    <div>
      <dt>"Changed their minds"</dt>
      <dd>{@tally.changed_minds()}</dd>
    </div>
    <div>
      <dt>"Ballots counted"</dt>
      <dd>"{@tally.counted()} of {dispute.writers.size}"</dd>
    </div>
  </dl>
  <Flow proposal={dispute.proposal} tally={@tally}/>
}

view Decision(dispute: Room, outcome: Outcome, winner: Side) {
  live score = "{outcome.tally.votes(winner)} to {outcome.tally.votes(winner.opposite())}"
  live pitch = dispute.proposal.option(winner).pitch

  <div class="card stack side-card decision side-{winner.name}">
    <hgroup>
      <h2><OptionLabel proposal={dispute.proposal} side={winner}/></h2>
      <p>
        if outcome.tie_break is none {
          "Won the vote, {@score}."
        } else {
          "Chosen by {dispute.lead}, after a tie of {@score}."
        }
      </p>
    </hgroup>
    if not @pitch.is_blank() { <p class="prose">{@pitch}</p> }
    if outcome.tie_break is some(tie_break) and not tie_break.reason.is_blank() {
      <div class="remark">
        <strong>{dispute.lead}</strong><p class="prose">{tie_break.reason}</p>
      </div>
    }
  </div>
}

view TieBreakForm(dispute: Room) {
  var draft = Draft<TieBreak>.blank()

  <form
    edits={edit @draft}
    key={dispute.id}
    on.submit={await Server.leading.break_tie(dispute.id, form)}
  >
    <fieldset>
      <legend>"Which goes into the story? Your choice is final."</legend>
      for side in Side.all key side {
        <label>
          <input type="radio" name="side" checked={edit @draft.side} value={side.name} required/>
          <OptionLabel proposal={dispute.proposal} side={side}/>
        </label>
      }
    </fieldset>
    <ProseField label="Tell the room why (optional)" value={edit @draft.reason}/>
    <drafts.Autosave name="tie-break"/>
    <footer><button class="primary">"Settle it"</button></footer>
  </form>
}
