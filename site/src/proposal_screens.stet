// Where a lead writes a dispute's question and its two options.
import editing { Draft }
import router
import ../../share/proposal { PlotOption, Proposal, Side }
import ../../src/disputes
import ../../src/room
import ./deadlines { NewDeadlineFields }
import ./layout { Field, ProseField, Shell }
import ./parts { letter }

view NewDisputeScreen() at "/disputes/new" in Shell {
  var draft = Draft<Proposal>.blank()

  <title>"Post a dispute"</title>
  <hgroup>
    <h1>"Post a dispute"</h1>
    <p>"You'll take no side in it. You move it along, and decide it if the vote is tied."</p>
  </hgroup>
  <form
    class="proposal-form"
    edits={edit @draft}
    key={1}
    on.submit={
      id = await Server.disputes.post(form)
      form.reset()
      router.push("/disputes/{id}")
    }
  >
    <ProposalFields draft={edit @draft}/>
    <NewDeadlineFields/>
    <footer>
      <button class="primary">"Post"</button>
      <button type="button" on.click={router.push("/")}>"Cancel"</button>
    </footer>
  </form>
}

view EditDisputeScreen(id: Text) at "/disputes/{id}/edit" in Shell {
  live dispute = await Server.room.show(id)
  var draft = Draft.of(@dispute.proposal)

  <title>"Edit the dispute"</title>
  <hgroup>
    <h1>"Edit the dispute"</h1>
    <p>"Its lead can change it until a writer takes a side."</p>
  </hgroup>
  <form
    class="proposal-form"
    edits={edit @draft}
    key={id}
    on.submit={
      await Server.disputes.update(id, form)
      router.push("/disputes/{id}")
    }
  >
    <ProposalFields draft={edit @draft}/>
    <footer>
      <button class="primary">"Save"</button>
      <button type="button" on.click={router.push("/disputes/{id}")}>"Cancel"</button>
    </footer>
  </form>
}

view ProposalFields(edit draft: Draft<Proposal>) {
  <Field
    label="Question"
    value={edit @draft.question}
    placeholder="Does the companion survive the siege?"
    required
  />
  <ProseField
    label="Background (optional)"
    value={edit @draft.background}
    placeholder="Where this falls in the story, and what depends on it."
  />
  <div class="sides">
    <OptionFields side={:a} draft={edit @draft.a}/>
    <OptionFields side={:b} draft={edit @draft.b}/>
  </div>
}

view OptionFields(side: Side, edit draft: Draft<PlotOption>) {
  <div class="card stack side-card side-{side.name}">
    <Field label="Option {letter(side)}" value={edit @draft.name} required/>
    <ProseField label="What happens in {letter(side)} (optional)" value={edit @draft.pitch}/>
  </div>
}
