// Shows how far a dispute has got.
import icons { Icon }
import ../../share/stage { Stage }

pub table label(stage: Stage) -> Str {
  :choosing  => "Taking sides"
  :reviewing => "Reviewing summaries"
  :voting    => "Voting"
  :tied      => "Tied"
  :settled   => "Settled"
  :withdrawn => "Withdrawn"
}

pub view StageBadge(stage: Stage) {
  <span class="badge" class.primary={stage is :voting} class.warning={stage is :tied}>
    {label(stage)}
  </span>
}

pub view StageTrack(stage: Stage) {
  live last_step = if stage is :tied { Stage.tied } else { Stage.settled }
  live steps: List<Stage> = [:choosing, :reviewing, :voting, @last_step]

  if @steps.find(stage) is some(current) {
    <ol class="track" aria-label="Stages">
      for i, step in @steps key i {
        is_done = i < current or stage is :settled
        <li class.done={is_done} aria-current={if i == current { "step" }}>
          <span class="dot" aria-hidden="true">
            if is_done { <Icon name={icons.check}/> } else { "{i + 1}" }
          </span>
          <span class="step-name">{label(step)}</span>
        </li>
      }
    </ol>
  } else {
    <p class="alert">"This dispute was withdrawn, so it has no result."</p>
  }
}
