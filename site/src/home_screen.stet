// The first screen, which lists the open disputes and the latest results.
import icons { Icon }
import widgets/relative_time { RelativeTime }
import ../../src/account
import ../../src/canon { Entry }
import ../../src/disputes { Listed }
import ./layout { Shell }
import ./parts { OptionLabel }
import ./stages { StageBadge }
import ./your_turn { YourTurn }

view HomeScreen() at "/" in Shell {
  live listed = await Server.disputes.list()
  live settled = await Server.canon.latest()
  live is_lead = await Server.account.is_lead()

  <title>"Open disputes"</title>
  <header>
    <hgroup>
      <h1>"Open disputes"</h1>
      <p>"Take a side, state theirs fairly, and then vote."</p>
    </hgroup>
    if @is_lead {
      <a class="button primary" href="/disputes/new"><Icon name={icons.plus}/>"Post a dispute"</a>
    }
  </header>
  if @listed.is_empty() {
    <div class="empty">
      <Icon name={icons.feather}/>
      <h2>"No open disputes"</h2>
      <p>"When the room splits over a turn in the plot, the lead posts the two options here."</p>
    </div>
  }
  <div class="cards">
    for dispute in @listed { <DisputeCard dispute={dispute}/> }
  </div>
  if not @settled.is_empty() {
    <section>
      <header><h2>"Latest decisions"</h2><a href="/canon">"See the whole canon"</a></header>
      <ul class="list settled">
        for entry in @settled { <SettledRow entry={entry}/> }
      </ul>
    </section>
  }
}

view SettledRow(entry: Entry) {
  <li>
    <div>
      <a href="/disputes/{entry.id}">{entry.question}</a>
      <small>"{(entry.changed_minds else 0).with_noun("mind", "minds")} changed"</small>
    </div>
    <strong>{entry.decision else ""}</strong>
  </li>
}

view DisputeCard(dispute: Listed) {
  <article class="card dispute-card">
    <div class="row">
      <StageBadge stage={dispute.stage}/>
      if dispute.is_held { <span class="badge warning">"Held"</span> }
    </div>
    <h3><a href="/disputes/{dispute.id}">{dispute.proposal.question}</a></h3>
    <ul>
      for (side, headcount) in dispute.headcounts key side {
        <li>
          <OptionLabel proposal={dispute.proposal} side={side}/>
          <small class="muted headcount">{headcount.with_noun("writer", "writers")}</small>
        </li>
      }
    </ul>
    if dispute.schedule.next_in_words() is some(next) {
      <small class="next-deadline">{next}</small>
    }
    if not dispute.to_do.is_empty() {
      <YourTurn>
        <span class="to-do">{dispute.to_do.map(item => item.wording()).join(" · ")}</span>
      </YourTurn>
    }
    <small class="muted">
      "Led by {dispute.lead} · "
      <RelativeTime at={dispute.posted_at} is_past={true}/>
    </small>
  </article>
}
