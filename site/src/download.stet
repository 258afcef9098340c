// Saves a dispute as plain text, for the story bible or a meeting. It's written from the `Room`
// that the page draws, so it can't give away anything that the page is denied.
import icons { Icon }
import locale
import time
import ../../share/outcome { Outcome }
import ../../share/proposal { Proposal, Side }
import ../../src/room { Room, Standing, Wording, Writer }
import ./parts { letter }
import ./stages
import ./writers

pub view DownloadButton(id: Text) {
  // This asks again, since a screen that has lost its connection may be out of date.
  <button on.click={save(await Server.room.show(id))}>
    <Icon name={icons.download}/>
    "Download"
  </button>
}

fn save(dispute: Room) {
  name = "dispute-{polish_day(dispute.posted_at)}.txt"
  text = paragraphs(dispute).join("\n\n") + "\n"
  Files.download(Files.from_bytes(name, "text/plain;charset=utf-8", text.bytes))
}

fn polish_day(at: Moment) -> time.Date {
  locale.local_date(at, zone: "Europe/Warsaw") else panic("every browser knows Warsaw's time")
}

fn paragraphs(dispute: Room) -> List<Text> {
  // Nobody's words are changed, cut short or left out.
  claim result.first() == dispute.proposal.question
  claim quotes(result, dispute.proposal.background)
  claim every side: Side { quotes(result, dispute.proposal.option(side).pitch) }
  claim every writer in dispute.writers { quotes_all(result, writer) }
  claim if dispute.outcome?.tie_break is some(call) { quotes(result, call.reason) }

  proposal = dispute.proposal
  facts = """
    Lead: {dispute.lead}
    Posted: {polish_day(dispute.posted_at)}
    Stage: {stages.label(dispute.stage)}
    """

  var found: List<Text> = [proposal.question, facts]
  found.append(passage("Background", proposal.background))
  for side in Side.all {
    found.append(option(proposal, side, writers.on_side(dispute, side)))
  }

  if dispute.outcome is some(outcome) {
    found.append(count(proposal, outcome) + decision(proposal, outcome))
  }

  found
}

fn option(proposal: Proposal, side: Side, camp: [Writer]) -> List<Text> {
  claim quotes(result, proposal.option(side).pitch)
  claim every writer in camp { quotes_all(result, writer) }

  var found: List<Text> = ["=== Option {letter(side)}: {proposal.option(side).name} ==="]
  found.append(passage("Pitch", proposal.option(side).pitch))
  if camp.is_empty() { found.push("No writers") }
  found + camp.flat_map(writer => contribution(proposal, writer))
}

fn contribution(proposal: Proposal, writer: Writer) -> List<Text> {
  claim quotes_all(result, writer)

  var found: List<Text> = ["--- {writer.name} ---"]
  found.append(passage("Argument", writer.argument))
  current = writer.current
  if current is not none or writer.standing is not :unwritten {
    subject = proposal.option(writer.side.opposite()).name
    words = current?.text else "(Private, so it's left out of this copy)"
    found.append(passage("Summary of “{subject}”", words))
  }

  found.push(match current?.accepted_by {
    some(reviewer) => "Accepted by {reviewer}"
    none => status(writer.standing)
  })

  found
}

table status(standing: Standing) -> Str {
  :unwritten => "No summary"
  :waiting   => "Not reviewed"
  :returned  => "Returned"
  :earned    => "Accepted"
}

fn count(proposal: Proposal, outcome: Outcome) -> List<Text> {
  tally = outcome.tally
  figures = """
    Vote closed: {polish_day(outcome.closed_at)}
    {proposal.a.name}: {tally.votes(:a).with_noun("vote", "votes")}
    {proposal.b.name}: {tally.votes(:b).with_noun("vote", "votes")}
    Changed minds: {tally.changed_minds()}
    """

  ["=== Result ===", figures]
}

fn decision(proposal: Proposal, outcome: Outcome) -> List<Text> {
  // An option with more votes is always the one that's named, and a tie has only the lead's pick.
  claim every side: Side {
    if outcome.tally.votes(side) > outcome.tally.votes(side.opposite()) {
      result.first() == "Winner: {proposal.option(side).name}"
    }
  }

  claim if outcome.tally.votes(:a) == outcome.tally.votes(:b) {
    match outcome.tie_break {
      some(call) =>
        result.first() == "Winner: {proposal.option(call.side).name}" and result.has("Lead's call")
      none => result == ["Waiting for the lead"]
    }
  }

  claim if outcome.tie_break is some(call) { quotes(result, call.reason) }

  winner = outcome.winner() else return ["Waiting for the lead"]
  var found: List<Text> = ["Winner: {proposal.option(winner).name}"]
  if outcome.tie_break is some(tie_break) {
    found.push("Lead's call")
    found.append(passage("Reason", tie_break.reason))
  }

  found
}

// People's words aren't indented or wrapped, so that they can be pasted just as they were saved.
fn passage(heading: Str, words: Str) -> List<Text> {
  if words.is_blank() { [] } else { ["{heading}:\n{words}"] }
}

// Whether some paragraph ends with these words, whole and unchanged.
spec fn quotes(found: [Text], words: Str) -> Bool {
  words.is_blank() or any paragraph in found { paragraph.ends_with(words) }
}

spec fn quotes_all(found: [Text], writer: Writer) -> Bool {
  quotes(found, writer.argument) and quotes(found, writer.current?.text else "")
}
