// Who has earned a ballot, who has used theirs, and who has been disabled.
import icons { Icon }
import ../../share/proposal { Side }
import ../../share/stage { Stage }
import ../../src/room { Room, Standing, Writer }
import ./parts { OptionLabel }
import ./writers

pub view Roster(dispute: Room, disabled_ids: List<Text>) {
  live earned = dispute.writers.count(writer => writer.standing is :earned)

  <div class="card stack roster">
    <h2>"Ballots"</h2>
    if dispute.stage is :choosing {
      <p class="muted">"A writer earns one when an opponent accepts their summary as fair."</p>
    } else {
      <p class="earned">"{@earned} of {dispute.writers.size} earned"</p>
      <progress aria-label="Ballots earned" value={@earned} max={dispute.writers.size}></progress>
    }
    for side in Side.all key side {
      <Camp dispute={dispute} side={side} disabled_ids={disabled_ids}/>
    }
  </div>
}

view Camp(dispute: Room, side: Side, disabled_ids: List<Text>) {
  live camp = writers.on_side(dispute, side)

  if not @camp.is_empty() {
    <div class="camp">
      <p>"Started on" <OptionLabel proposal={dispute.proposal} side={side}/></p>
      <ul>
        for writer in @camp {
          <li>
            <div>
              <span class="name">{writer.name}</span>
              if disabled_ids.has(writer.id) { <small class="danger">"Disabled"</small> }
            </div>
            <StandingBadge writer={writer} stage={dispute.stage}/>
          </li>
        }
      </ul>
    </div>
  }
}

pub view StandingBadge(writer: Writer, stage: Stage) {
  live is_earned = writer.standing is :earned
  live is_unused = stage is :tied | :settled and not writer.has_voted
  live needs_attention = writer.standing is :returned or (writer.has_voted and not @is_earned)

  <span
    class="badge"
    class.success={@is_earned and not @is_unused}
    class.warning={@needs_attention}
  >
    if writers.ballot_of(writer).counts() { <Icon name={icons.check}/> }
    {label(writer.standing, writer.has_voted, stage)}
  </span>
}

table label(standing: Standing, has_voted: Bool, stage: Stage) -> Str {
  :earned    | true | _                     => "Voted"
  :earned    | _    | :tied or :settled     => "Didn't vote"
  :earned    | _    | _                     => "Ballot earned"
  _          | true | :voting               => "Vote on hold"
  _          | true | _                     => "Not counted"
  :unwritten | _    | _                     => "No summary"
  :returned  | _    | _                     => "Returned"
  :waiting   | _    | :choosing             => "Drafted"
  :waiting   | _    | :reviewing or :voting => "Awaiting review"
  :waiting   | _    | _                     => "Not reviewed"
}
