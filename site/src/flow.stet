// Draws where the writers started, and where their votes went.
import ../../share/outcome { Tally }
import ../../share/proposal { Proposal, Side }
import ./flow_layout { Band }
import ./parts { OptionLabel }

pub view Flow(proposal: Proposal, tally: Tally) {
  live layout = flow_layout.lay_out(tally)

  <figure class="card stack">
    <figcaption><span>"Where they started"</span><span>"How they voted"</span></figcaption>
    <div class="drawing" style.height="{@layout.height}px">
      <div class="bars started">
        for side in Side.all key side {
          <Bar
            proposal={proposal}
            side={side}
            writers={tally.camp(side).headcount()}
            per_writer={@layout.per_writer}
          />
        }
      </div>
      <svg viewBox="0 0 100 {@layout.height}" preserveAspectRatio="none" aria-hidden="true">
        for i, band in @layout.bands key i { <Ribbon band={band}/> }
      </svg>
      <div class="bars voted">
        for i, to in flow_layout.endings key i {
          <Bar
            proposal={proposal}
            side={to}
            writers={flow_layout.ending_at(tally, to)}
            per_writer={@layout.per_writer}
          />
        }
      </div>
    </div>
    for side in Side.all if tally.camp(side).switched > 0 key side {
      <p class="moved">
        <strong>{tally.camp(side).switched.with_noun("writer", "writers")}</strong>
        " moved from “{proposal.option(side).name}” to “{proposal.option(side.opposite()).name}”."
      </p>
    }
  </figure>
}

// `side` is none for the writers who weren't counted.
view Bar(proposal: Proposal, side: Side?, writers: Int, per_writer: Int) {
  <div
    class="bar"
    class.side-a={side == :a}
    class.side-b={side == :b}
    style.height="{writers * per_writer}px"
  >
    if side is some(option) {
      <strong>{writers}</strong>
      <OptionLabel proposal={proposal} side={option}/>
    } else if writers > 0 {
      <strong>{writers}</strong>
      <span class="muted">"Not counted"</span>
    }
  </div>
}

view Ribbon(band: Band) {
  (left, right) = (band.left_top, band.right_top)
  (left_end, right_end) = (left + band.thickness, right + band.thickness)

  <path
    class="side-{band.from.name}"
    class.switched={band.to == band.from.opposite()}
    class.uncounted={band.to is none}
    d="M0 {left} C50 {left} 50 {right} 100 {right} V{right_end} C50 {right_end} 50 {left_end} 0 {left_end} Z"
  />
}
