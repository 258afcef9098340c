// A summary's current wording and its reviews, and how it got there.
import icons { Icon }
import extra/data_table/pagination { Pagination }
import extra/diff_view
import extra/prose_diff { Paragraph, Span }
import widgets/relative_time { RelativeTime }
import ../../share/wordings { wordings_per_page }
import ../../src/room { Revision, Wording, Writer }

pub view SummaryText(id: Text, writer: Writer) {
  var wants_history = false

  current = writer.current else return

  <p class="prose summary-text">{current.text}</p>
  <Reviews wording={current}/>
  if current.number > 1 {
    <details class="history" on.toggle={@wants_history = true}>
      <summary>"What changed over {current.number} wordings"</summary>
      if @wants_history {
        <History id={id} writer={writer} count={current.number}/>
      }
    </details>
  }
}

view Reviews(wording: Wording) {
  for i, note in wording.notes key i {
    <div class="remark note">
      <strong>"Returned by {note.reviewer}"</strong>
      <p class="prose">{note.text}</p>
    </div>
  }
  if wording.accepted_by is some(reviewer) {
    <p class="accepted success"><Icon name={icons.badge_check}/>"Accepted as fair by {reviewer}"</p>
  }
}

// Shows each wording as a change to the one before it, with the newest first.
view History(id: Text, writer: Writer, count: Int) {
  var page: u32 = 1
  live page_count = count.ceil_div(wordings_per_page)
  live revisions = Server.room.history(id, writer.id, @page)

  <div class="stack" aria-busy={@revisions is none}>
    if @page_count > 1 {
      <Pagination
        label="Pages of {writer.name}'s wordings"
        page={@page}
        page_count={@page_count}
        on.change={@page = u32(value)}
      />
    }
    for revision in @revisions else [] key revision.wording.number {
      <Changes revision={revision} is_current={revision.wording.number == count}/>
    }
  </div>
}

view Changes(revision: Revision, is_current: Bool) {
  wording = revision.wording

  <div class="stack wording">
    <small class="muted">
      "Wording {wording.number} · "
      <RelativeTime at={wording.written_at} is_past={true}/>
    </small>
    if revision.previous is some(previous) {
      (before, after) = paragraphs_to_compare(previous, wording.text)
      <diff_view.Prose class="changes" before={before} after={after} whole_text={true}/>
    } else {
      <p class="prose">{wording.text}</p>
    }
    if not is_current { <Reviews wording={wording}/> }
  </div>
}

const most_lines_apart = 60

// A comparison takes about ten elements for each paragraph. So if either text has very many lines,
// each is compared as one paragraph that has its line breaks in it.
fn paragraphs_to_compare(before: Str, after: Str) -> (List<Paragraph>, List<Paragraph>) {
  if max(before.lines().size, after.lines().size) <= most_lines_apart {
    return (prose_diff.from_text(before), prose_diff.from_text(after))
  }

  ([Paragraph { spans: [Span { text: before }] }], [Paragraph { spans: [Span { text: after }] }])
}
