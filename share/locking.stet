// What the sides need before they can lock.
import ./proposal { Proposal, Side }

// Returns why they can't yet.
pub fn refusal(proposal: Proposal, has_enabled_writer: fn(Side) -> Bool) -> Text? {
  lacking = match (has_enabled_writer(:a), has_enabled_writer(:b)) {
    (true, true) => return none
    (false, true) => "“{proposal.a.name}” has"
    (true, false) => "“{proposal.b.name}” has"
    (false, false) => "“{proposal.a.name}” and “{proposal.b.name}” have"
  }

  "Each side needs a writer who isn't disabled, and {lacking} none."
}
