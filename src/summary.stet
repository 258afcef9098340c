// A writer's summary of the other side's case, as it's saved.

pub type SummaryText = Text
  where not it.is_blank() and it.char_count() <= 4_000, "Write a summary of up to 4,000 characters."

pub type Note = Text
  where not it.is_blank() and it.char_count() <= 2_000,
    "Say what's missing, in up to 2,000 characters."

pub data Acceptance { reviewer_id: Text, at: Moment }
pub data Return { reviewer_id: Text, note: Note, at: Moment }

// Reviews belong to one wording, so a new one starts with none.
pub data Wording {
  text: SummaryText,
  written_at: Moment,
  returns: List<Return> = [],
  acceptance: Acceptance? = none,
}

// `earlier` has the oldest first.
pub data Summary { current: Wording, earlier: List<Wording> = [] }

// Wordings are numbered from 1.
pub fn Summary.current_number(self) -> Int { @earlier.size + 1 }

pub fn Summary.reworded(self, text: SummaryText, now: Moment) -> Summary {
  var earlier = copy @earlier
  earlier.push(@current)
  Summary { current: Wording { text, written_at: now }, earlier }
}
