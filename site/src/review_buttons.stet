// How an opponent accepts a summary, or returns it with a note.
import calls
import drafts
import editing { Draft }
import icons { Icon }
import ../../src/reviews { Reading }
import ../../src/room { Wording, Writer }
import ../../src/summary { Note }
import ./layout { CancelButton, ProseField }

// If the summary is reworded while it's on the screen, the next press is stopped and says so.
pub view ReviewButtons(id: Text, author: Writer, wording: Wording) {
  live decision = calls.deciding_on(Reading { number: wording.number, text: wording.text })
  var is_returning = false
  var note = Draft<Note>.blank()

  if @is_returning and author.verdicts.has(:send_back) {
    <form
      edits={edit @note}
      key={author.id}
      on.submit={
        await Server.reviews.send_back(id, author.id, @decision.seen, form)
        form.reset()
        @is_returning = false
      }
    >
      <ProseField
        label="What does {author.name} miss or get wrong?"
        value={edit @note}
        required
        autofocus
      />
      <drafts.Autosave name="note {author.id}"/>
      <footer>
        <button>"Return it"</button>
        <CancelButton on.cancel={@is_returning = false}/>
      </footer>
    </form>
  } else if author.verdicts.has(:accept) {
    <div class="row">
      <button
        aria-label="Accept as fair: {author.name}'s summary"
        on.click={await Server.reviews.accept(id, author.id, @decision.seen)}
      >
        <Icon name={icons.check} class="success"/>
        "Accept as fair"
      </button>
      if author.verdicts.has(:send_back) {
        <button
          aria-label="Return with a note: {author.name}'s summary"
          on.click={@is_returning = true}
        >
          <Icon name={icons.undo_2}/>
          "Return with a note"
        </button>
      }
      <small class="muted">"Accepting gives them a ballot, and is final."</small>
    </div>
  }
}
