// Where a writer votes, or is told why they can't yet.
import calls { Seen }
import icons { Icon }
import ../../share/press { Press }
import ../../share/proposal { Side }
import ../../src/ballots
import ../../src/room { Room }
import ./parts { OptionLabel }
import ./writers

var last_press: Press? = none
var last_choice: (Text, Side)? = none  // with its dispute's id

pub view Ballot(dispute: Room) {
  <div class="stack ballot">
    <hgroup>
      <h2>
        if dispute.my_part is :writer { "Your ballot" } else { "The ballot" }
      </h2>
      <p role="status">{status(dispute)}</p>
    </hgroup>
    <div class="sides">
      for side in Side.all key side { <Choice dispute={dispute} side={side}/> }
    </div>
    <p class="muted">
      "Everyone sees who has voted, and once the vote closes, each starting side's totals. "
      "So if your side all votes one way, that gives your vote away, as it does if only you vote."
    </p>
  </div>
}

view Choice(dispute: Room, side: Side) {
  live option = dispute.proposal.option(side)
  live is_chosen = dispute.my_vote == side
  live is_on_its_way = cast.running and @last_choice == (dispute.id, side)

  <button
    class="plain card choice side-{side.name}"
    aria-label="Vote for “{@option.name}”"
    aria-pressed={@is_chosen}
    disabled={not dispute.allowed.has(:vote)}
    on.click={
      @last_choice = (dispute.id, side)
      cast(dispute.id, dispute.my_press, side)
    }
  >
    <span class="heading">
      <OptionLabel proposal={dispute.proposal} side={side}/>
      if @is_on_its_way {
        <span class="spinner"></span>
      } else {
        <Icon name={if @is_chosen { icons.circle_check_big } else { icons.circle }}/>
      }
    </span>
    <span class="prose">{@option.pitch}</span>
    if writers.me(dispute)?.side == side { <small class="muted">"You started here"</small> }
  </button>
}

// Each press waits its turn here, for as long as that takes. A button that awaited the call itself
// would drop a press while its last was on the way.
action cast(id: Text, shown: Press?, side: Side) {
  queue if running

  previous = @last_press else Press { screen: Random.below(1 << 50), number: 0 }
  press = Press { ..previous, number: previous.number + 1 }
  @last_press = press

  // allow(unchecked-edit): only this writer can have changed their vote.
  await Server.ballots.cast(id, Seen.of(shown), press, side)
}

fn status(dispute: Room) -> Text {
  me = writers.me(dispute) else return "Only the writers who took a side have a ballot."
  vote = dispute.my_vote.map(side => dispute.proposal.option(side).name)
  match (me.standing is :earned, vote) {
    (false, none) => "You earn it when an opponent accepts your summary."
    (false, some(name)) =>
      "You voted for “{name}”, but that won't count until your new wording is accepted."
    (true, some(name)) => "You voted for “{name}”. You can change that until the vote closes."
    (true, none) if dispute.stage is :voting =>
      "You've earned it. Vote for whichever you now believe in."
    (true, none) => "You've earned it, and can use it once the vote opens."
  }
}
