// What a dispute can be waiting for from someone, as the page puts it under "Your turn" and as the
// mail does.

pub type Prompt =
  | take_side
  | write_summary
  | reword_summary
  | review(summaries: Int)
  | vote
  | open_vote
  | close_vote
  | break_tie
  | end_hold

pub fn Prompt.wording(self) -> Text {
  match self {
    :take_side => "Take a side"
    :write_summary => "State their case"
    :reword_summary => "Reword your summary"
    :review(count) => "Review {count.with_noun("summary", "summaries")}"
    :vote => "Cast your ballot"
    :open_vote => "Everyone is ready to vote"
    :close_vote => "Everyone has voted"
    :break_tie => "Break the tie"
    :end_hold => "It's held, so move it on or set a new deadline"
  }
}
