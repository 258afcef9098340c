// A writer's summary of the other side's case, as it's saved.

pub type SummaryText = Text
  where not it.is_blank() and it.char_count() <= 4_000, "Write a summary of up to 4,000 characters."

pub data Wording { text: SummaryText, written_at: Moment }

// `earlier` has the oldest first.
pub data Summary { current: Wording, earlier: List<Wording> = [] }

pub fn Summary.reworded(self, text: SummaryText, now: Moment) -> Summary {
  var earlier = copy @earlier
  earlier.push(@current)
  Summary { current: Wording { text, written_at: now }, earlier }
}
