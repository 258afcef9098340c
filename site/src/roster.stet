// Who has earned a ballot.
import ../../share/proposal { Side }
import ../../share/stage { Stage }
import ../../src/room { Room, Standing }
import ./parts { OptionLabel }
import ./writers

pub view Roster(dispute: Room) {
  live earned = dispute.writers.count(writer => writer.standing is :earned)

  <div class="card stack roster">
    <h2>"Ballots"</h2>
    if dispute.stage is :choosing {
      <p class="muted">"A writer earns one when an opponent accepts their summary as fair."</p>
    } else {
      <p class="earned">"{@earned} of {dispute.writers.size} earned"</p>
      <progress aria-label="Ballots earned" value={@earned} max={dispute.writers.size}></progress>
    }
    for side in Side.all key side { <Camp dispute={dispute} side={side}/> }
  </div>
}

view Camp(dispute: Room, side: Side) {
  live camp = writers.on_side(dispute, side)

  if not @camp.is_empty() {
    <div class="camp">
      <OptionLabel proposal={dispute.proposal} side={side}/>
      <ul>
        for writer in @camp {
          <li>
            <span class="name">{writer.name}</span>
            <StandingBadge standing={writer.standing} stage={dispute.stage}/>
          </li>
        }
      </ul>
    </div>
  }
}

pub view StandingBadge(standing: Standing, stage: Stage) {
  <span class="badge" class.success={standing is :earned} class.warning={standing is :returned}>
    {label(standing, stage)}
  </span>
}

table label(standing: Standing, stage: Stage) -> Str {
  :unwritten | _                     => "No summary"
  :waiting   | :choosing             => "Drafted"
  :waiting   | :reviewing or :voting => "Awaiting review"
  :waiting   | _                     => "Not reviewed"
  :returned  | _                     => "Returned"
  :earned    | _                     => "Ballot earned"
}
