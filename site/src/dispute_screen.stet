// One dispute, from its question to its result.
import widgets/relative_time { RelativeTime }
import ../../src/room
import ./layout { Shell }
import ./sides { Sides }

view DisputeScreen(id: Text) at "/disputes/{id}" in Shell {
  live dispute = await Server.room.show(id)

  <title>{@dispute.proposal.question}</title>
  <hgroup>
    <h1>{@dispute.proposal.question}</h1>
    <p>
      "Led by {@dispute.lead} · posted "
      <RelativeTime at={@dispute.posted_at} is_past={true}/>
    </p>
  </hgroup>
  if not @dispute.proposal.background.is_blank() {
    <p class="prose background">{@dispute.proposal.background}</p>
  }
  <Sides dispute={@dispute}/>
}
