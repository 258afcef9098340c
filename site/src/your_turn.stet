// Tells someone what a dispute is waiting for from them.
import icons { Icon }
import ../../src/to_do { ToDo }

pub fn wording(item: ToDo) -> Text {
  match item {
    :take_side => "Take a side"
    :write_summary => "State their case"
    :reword_summary => "Reword your summary"
    :review(count) => "Review {count.with_noun("summary", "summaries")}"
    :vote => "Cast your ballot"
    :open_vote => "Everyone is ready to vote"
    :close_vote => "Everyone has voted"
    :break_tie => "Break the tie"
    :end_hold => "It's held, so move it on or set a new deadline"
  }
}

pub view YourTurn(children: view()) {
  <div class="your-turn">
    <strong><Icon name={icons.feather}/>"Your turn"</strong>
    children()
  </div>
}
