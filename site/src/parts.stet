// Small pieces that several screens draw.
import ../../share/proposal { Proposal, Side }

pub table letter(side: Side) -> Str {
  :a => "A"
  :b => "B"
}

// An option's name, after a mark that has its letter and its color.
pub view OptionLabel(proposal: Proposal, side: Side) {
  <span class="option-label side-{side.name}">
    <span class="side-mark" aria-hidden="true">{letter(side)}</span>
    <span class="option-name">{proposal.option(side).name}</span>
  </span>
}
