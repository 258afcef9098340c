// The summaries that this person may read, starting with their own.
import avatar { Avatar }
import ../../share/proposal { Side }
import ../../src/room { Room, Writer }
import ./my_summary { MySummary }
import ./review_buttons { ReviewButtons }
import ./roster { StandingBadge }
import ./summary_text { SummaryText }
import ./writers

pub view SummaryList(dispute: Room) {
  if writers.me(dispute) is some(me) { <MySummary dispute={dispute} me={me}/> }
  <div id="others-summaries" tabindex="-1" class="stack">
    for side in Side.all key side { <SummariesOf dispute={dispute} side={side}/> }
    if who_reads(dispute) is some(hint) { <p class="muted">{hint}</p> }
  </div>
}

// Explains why some summaries aren't listed.
fn who_reads(dispute: Room) -> Str? {
  match dispute.stage {
    :choosing => "Each summary is a private draft until the sides lock."
    :reviewing | :voting =>
      "Until the vote closes, a summary is read only by its author, their opponents and the lead."
    :withdrawn => "In a withdrawn dispute, each summary is read only by its author."
    :tied | :settled => none
  }
}

// The summaries of one side's case, which are by the writers on the other.
view SummariesOf(dispute: Room, side: Side) {
  live authors = writers.on_side(dispute, side.opposite())
    .filter(writer => not writer.is_me and writer.current is not none)

  if not @authors.is_empty() {
    <div class="stack summaries side-{side.name}">
      <h2>"How its opponents put “{dispute.proposal.option(side).name}”"</h2>
      for author in @authors { <SummaryCard dispute={dispute} author={author}/> }
    </div>
  }
}

view SummaryCard(dispute: Room, author: Writer) {
  <article class="card stack side-card" aria-label="{author.name}'s summary">
    <header class="row">
      <Avatar name={author.name}/>
      <strong>{author.name}</strong>
      <span class="end"><StandingBadge writer={author} stage={dispute.stage}/></span>
    </header>
    <SummaryText id={dispute.id} writer={author}/>
    if author.current is some(wording) {
      <ReviewButtons id={dispute.id} author={author} wording={wording}/>
    }
  </article>
}
