// One dispute, from its question to its result.
import widgets/relative_time { RelativeTime }
import ../../src/room
import ./layout { Shell }
import ./lead_panel { LeadPanel }
import ./sides { Sides }
import ./stages { StageTrack }

view DisputeScreen(id: Text) at "/disputes/{id}" in Shell {
  live dispute = await Server.room.show(id)

  <title>{@dispute.proposal.question}</title>
  <hgroup>
    <h1>{@dispute.proposal.question}</h1>
    <p>
      "Led by {@dispute.lead} · posted "
      <RelativeTime at={@dispute.posted_at} is_past={true}/>
    </p>
  </hgroup>
  <StageTrack stage={@dispute.stage}/>
  <div class="room">
    <div class="stack">
      <Sides dispute={@dispute}/>
    </div>
    <aside class="stack">
      if @dispute.my_part is :lead and not @dispute.allowed.is_empty() {
        <LeadPanel dispute={@dispute}/>
      }
    </aside>
  </div>
}
