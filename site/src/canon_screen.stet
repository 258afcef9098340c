// Everything that the room has decided, to search when someone asks "didn't we settle that?"
import icons { Icon }
import locale
import extra/data_table
import ../../src/canon { Entry }
import ./layout { Shell }

view CanonScreen() at "/canon" in Shell {
  live entries = await Server.canon.list()

  <title>"Canon"</title>
  <hgroup>
    <h1>"Canon"</h1>
    <p>"What the room has settled, and how many minds it changed."</p>
  </hgroup>
  if @entries.is_empty() {
    <div class="empty">
      <Icon name={icons.book_open}/>
      <h2>"Nothing is settled yet"</h2>
      <p>"Each dispute is recorded here when it ends."</p>
    </div>
  } else {
    <Decisions entries={@entries}/>
  }
}

view Decisions(entries: List<Entry>) {
  live columns = [
    data_table.column("question", "Question", cell_class: "wrap"),
    data_table.column("decision", "Decision", cell_class: "wrap", also_shows: [
      "option_a", "option_b", "remark",
    ]),
    data_table.column("vote", "Vote", has_data: false),
    data_table.column("changed_minds", "Changed minds"),
    data_table.column("lead", "Lead"),
    data_table.column("posted_at", "Posted"),
  ]

  live table = data_table.table(entries, entry => entry.id, @columns, default_sort: "-posted_at")

  <data_table.Search table={@table}/>
  <data_table.Table table={@table} label="Decisions">
    view cell(entry, field) {
      match field {
        "question" => <a class="row-link" href="/disputes/{entry.id}">{entry.question}</a>
        "decision" => <Decision entry={entry}/>
        "vote" => "{score(entry)}"
        "posted_at" => "{locale.local_date(entry.posted_at).map(day => locale.date(day)) else ""}"
        else => "{@table.cell_text(entry, field)}"
      }
    }
  </data_table.Table>
  <data_table.Footer table={@table}/>
}

view Decision(entry: Entry) {
  <div class="decision">
    if entry.decision is some(winner) {
      loser = if winner == entry.option_a { entry.option_b } else { entry.option_a }
      <strong>{winner}</strong>
      <span class="muted">"over {loser}"</span>
    } else {
      <span class="badge">{entry.remark else ""}</span>
      <span class="muted">"{entry.option_a} or {entry.option_b}"</span>
    }
  </div>
}

fn score(entry: Entry) -> Text {
  (some(won), some(lost)) = (entry.votes_for, entry.votes_against) else return ""
  if entry.remark is some(remark) { "{won} to {lost}, {remark}" } else { "{won} to {lost}" }
}
