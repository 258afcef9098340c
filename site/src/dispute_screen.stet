// One dispute, from its question to its result.
import widgets/relative_time { RelativeTime }
import widgets/tabs
import ../../share/prompt { Prompt }
import ../../src/room { Room }
import ./ballot { Ballot }
import ./deadlines { DeadlineList, HoldNotice }
import ./download { DownloadButton }
import ./layout { Shell }
import ./lead_panel { LeadPanel, TakeOver }
import ./result { Result }
import ./roster { Roster }
import ./sides { Sides }
import ./stages { StageTrack }
import ./summary_list { SummaryList }
import ./your_turn { YourTurn }

table Tab   | title: Str {
  cases     | "The two cases"
  summaries | "Summaries"
  vote      | "The vote"
}

// The lead's panel, where a hold is ended, is beside every tab.
table tab_for(item: Prompt) -> Tab? {
  :end_hold                                        => none
  :take_side                                       => :cases
  :write_summary or :reword_summary or :review(_)  => :summaries
  :vote or :open_vote or :close_vote or :break_tie => :vote
}

// The id of the element where it's done.
table place_for(item: Prompt) -> Literal {
  :write_summary or :reword_summary      => "my-summary"
  :review(_)                             => "others-summaries"
  :open_vote or :close_vote or :end_hold => "lead-panel"
  :take_side or :vote or :break_tie      => "room-main"
}

fn first_tab(dispute: Room) -> Tab {
  if dispute.stage is :voting and dispute.to_do.first() is some(item) {
    return tab_for(item) else :vote
  }

  match dispute.stage {
    :choosing | :withdrawn => :cases
    :reviewing => :summaries
    :voting | :tied | :settled => :vote
  }
}

view DisputeScreen(id: Text) at "/disputes/{id}" in Shell {
  live dispute = await Server.room.show(id)
  live disabled_ids = await Server.room.disabled_writers(id)

  // The tab follows the dispute only once it's over, so that nobody's writing is interrupted.
  var tab = first_tab(@dispute)

  task show_result {
    run while @dispute.outcome is not none

    @tab = :vote
  }

  task leave_withdrawn_vote {
    run while @dispute.stage is :withdrawn

    @tab = :cases
  }

  fn go_to(item: Prompt) {
    @tab = tab_for(item) else @tab
    Window.focus(place_for(item))
  }

  <title>{@dispute.proposal.question}</title>
  <header>
    <hgroup>
      <h1>{@dispute.proposal.question}</h1>
      <p>
        "Led by {@dispute.lead} · posted "
        <RelativeTime at={@dispute.posted_at} is_past={true}/>
      </p>
    </hgroup>
    <DownloadButton id={id}/>
  </header>
  <StageTrack stage={@dispute.stage}/>
  <DeadlineList schedule={@dispute.schedule}/>
  if @dispute.hold is some(hold) { <HoldNotice proposal={@dispute.proposal} hold={hold}/> }
  <div class="room">
    <div class="stack" id="room-main" tabindex="-1">
      if not @dispute.to_do.is_empty() {
        <YourTurn>
          for i, item in @dispute.to_do key i {
            <button class="link to-do" on.click={go_to(item)}>{item.wording()}</button>
          }
        </YourTurn>
      }
      <tabs.Tabs
        id="room"
        aria-label="Parts of the dispute"
        items={Tab.all.filter(it => it is not :vote or @dispute.stage is not :withdrawn)}
        selected={@tab}
        on.select={@tab = value}
      >
        view label(item) { {item.title} }
      </tabs.Tabs>
      <tabs.Panel id="room">
        <Part is_chosen={@tab is :cases}><Sides dispute={@dispute}/></Part>
        <Part is_chosen={@tab is :summaries}><SummaryList dispute={@dispute}/></Part>
        <Part is_chosen={@tab is :vote}>
          if @dispute.outcome is some(outcome) {
            <Result dispute={@dispute} outcome={outcome}/>
          } else if @dispute.stage is not :withdrawn {
            <Ballot dispute={@dispute}/>
          }
        </Part>
      </tabs.Panel>
    </div>
    <aside class="stack">
      if @dispute.my_part is :lead and @dispute.allowed.has(:withdraw) {
        <LeadPanel dispute={@dispute} disabled_ids={@disabled_ids}/>
      }
      if @dispute.my_part is :onlooker { <TakeOver dispute={@dispute}/> }
      <Roster dispute={@dispute} disabled_ids={@disabled_ids}/>
    </aside>
  </div>
}

// One tab's content. Once it's been seen, it's hidden and not removed, so that it keeps what's
// typed in it, and still notices a change to what was read there.
view Part(is_chosen: Bool, children: view()) {
  var was_seen = false

  task remember {
    run while is_chosen

    @was_seen = true
  }

  if is_chosen or @was_seen { <div class="stack" hidden={not is_chosen}>children()</div> }
}
