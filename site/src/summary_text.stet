// A summary's current wording and its reviews, and how it got there.
import icons { Icon }
import extra/diff_view
import extra/prose_diff
import widgets/relative_time { RelativeTime }
import ../../src/room { Wording, Writer }

pub view SummaryText(writer: Writer) {
  current = writer.wordings.last() else return

  <p class="prose summary-text">{current.text}</p>
  <Reviews wording={current}/>
  if writer.wordings.size > 1 { <History wordings={writer.wordings}/> }
}

view Reviews(wording: Wording) {
  for i, note in wording.notes key i {
    <div class="remark note">
      <strong>"Returned by {note.reviewer}"</strong>
      <p class="prose">{note.text}</p>
    </div>
  }
  if wording.accepted_by is some(reviewer) {
    <p class="accepted success"><Icon name={icons.badge_check}/>"Accepted as fair by {reviewer}"</p>
  }
}

// Shows each wording as a change to the one before it, with the newest first.
view History(wordings: List<Wording>) {
  <details class="history">
    <summary>"What changed over {wordings.size} wordings"</summary>
    <div class="stack">
      for i in reverse 0..wordings.size key i {
        wording = wordings.get(i) else continue
        <div class="stack wording">
          <small class="muted">
            "Wording {wording.number} · "
            <RelativeTime at={wording.written_at} is_past={true}/>
          </small>
          if wordings.get(i - 1) is some(previous) {
            <diff_view.Prose
              class="changes"
              before={prose_diff.from_text(previous.text)}
              after={prose_diff.from_text(wording.text)}
              whole_text={true}
            />
          } else {
            <p class="prose">{wording.text}</p>
          }
          if i < wordings.size - 1 { <Reviews wording={wording}/> }
        </div>
      }
    </div>
  </details>
}
