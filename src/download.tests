// Downloading a dispute as text.
import test_tabs { BrowserTab, TestFile, css }
import server/scenarios { StoredRow, checkpoint, stored_rows, wait }
import ../share/outcome { TieBreak }
import ../share/proposal { PlotOption, Proposal }
import ./helpers/actor { Actor, joined, the_admin }
import ./helpers/calendar { march, wait_until }
import ./helpers/pages { press_download, sign_in_by_form }
import ./helpers/studio { Studio, companion, posted, sides_taken, under_review, vote_open }
import ./leading
import ./main { play }

with scenarios, test_tabs

fn download(reader: Actor) -> Text {
  tab = reader.open()
  file = press_download(tab)
  tab.close()
  file.text()
}

// Whose summaries a download has, out of those that `under_review` writes.
fn authors_in(text: Str) -> Text {
  text.lines().filter_map(line => line.strip_suffix("'s first wording.")).join(" ")
}

fn result_in(text: Str) -> Text? { text.cut_text("\n\n=== Result ===\n\n").1 }

test "a settled dispute's download has every argument and summary, and the result" {
  play(() => {
    Studio { lena, ania, adam, bartek, basia } = sides_taken()
    for writer in [ania, adam, bartek, basia] {
      _ = writer.send(writer.arguing("{writer.name}'s argument."))
      writer.write("{writer.name}'s summary.")
    }

    lena.open_review()
    for writer in [ania, adam] { bartek.accept(writer) }
    for writer in [bartek, basia] { ania.accept(writer) }
    lena.open_vote()
    adam.vote(:a)
    for writer in [ania, bartek, basia] { writer.vote(:b) }
    wait_until(march(8, "00:30"))  // It's still 7 March on the device.
    lena.close_vote()

    file = press_download(lena.newcomer("Ewa").open())
    expect file.name == "dispute-2027-03-01.txt"
    expect file.text() == """
      Does Jagna survive the siege?

      Lead: Lena
      Posted: 2027-03-01
      Stage: Settled

      Background:
      Act 3 opens the morning after the gate falls.

      === Option A: She dies ===

      Pitch:
      She holds the gate alone.

      --- Adam ---

      Argument:
      Adam's argument.

      Summary of “She lives”:
      Adam's summary.

      Accepted by Bartek

      --- Ania ---

      Argument:
      Ania's argument.

      Summary of “She lives”:
      Ania's summary.

      Accepted by Bartek

      === Option B: She lives ===

      Pitch:
      She's pulled from the rubble.

      --- Bartek ---

      Argument:
      Bartek's argument.

      Summary of “She dies”:
      Bartek's summary.

      Accepted by Ania

      --- Basia ---

      Argument:
      Basia's argument.

      Summary of “She dies”:
      Basia's summary.

      Accepted by Ania

      === Result ===

      Vote closed: 2027-03-08
      She dies: 1 vote
      She lives: 3 votes
      Changed minds: 1

      Winner: She lives

      """
  })
}

test "a download has each current wording and how it stands, and no notes" {
  play(() => {
    Studio { lena, ania, adam, bartek, basia } = sides_taken()
    for writer in [ania, adam, basia] { writer.write("{writer.name}'s first wording.") }
    lena.open_review()
    basia.send_back(ania, "You left out the cost.")
    ania.write("Ania's second wording.")
    bartek.accept(ania)
    bartek.send_back(adam, "That's a straw man.")
    lena.open_vote()
    ania.vote(:a)
    lena.close_vote()
    expect download(adam).cut_text("She holds the gate alone.\n\n").1 == """
      --- Adam ---

      Summary of “She lives”:
      Adam's first wording.

      Returned

      --- Ania ---

      Summary of “She lives”:
      Ania's second wording.

      Accepted by Bartek

      === Option B: She lives ===

      Pitch:
      She's pulled from the rubble.

      --- Bartek ---

      No summary

      --- Basia ---

      Summary of “She dies”:
      Basia's first wording.

      Not reviewed

      === Result ===

      Vote closed: 2027-03-01
      She dies: 1 vote
      She lives: 0 votes
      Changed minds: 0

      Winner: She dies

      """
  })
}

test "a tie's download waits for the lead, and then gives their call" {
  play(() => {
    Studio { lena, ania, adam, bartek, basia } = vote_open()
    for writer in [ania, adam] { writer.vote(:a) }
    for writer in [bartek, basia] { writer.vote(:b) }
    expect result_in(download(lena)) is none
    lena.close_vote()
    figures = "Vote closed: 2027-03-01\nShe dies: 2 votes\nShe lives: 2 votes\nChanged minds: 0"
    expect result_in(download(ania)) == "{figures}\n\nWaiting for the lead\n"

    wait(24h)
    (reason, ending) =
      each(("We need her in Act 4.", "\nReason:\nWe need her in Act 4.\n"), ("", ""))
    lena.send(Server.leading.break_tie(lena.dispute_id, TieBreak { side: :b, reason }))
    expect result_in(download(ania)) == "{figures}\n\nWinner: She lives\n\nLead's call\n{ending}"
  })
}

test "people's words are downloaded character for character" {
  play(() => {
    Studio { lena, ania, bartek, .. } = sides_taken()
    argument =
      each("Zażółć <b>gęślą</b> & jaźń\n\n# Koniec", " \t\u{feff}z\u{307}\r\n\n\n😀\u{0} \n")
    summary = "ż".repeat(4_000)
    _ = ania.send(ania.arguing(argument))
    ania.write(summary)
    lena.open_review()
    bartek.accept(ania)
    lena.open_vote()
    ania.vote(:a)
    lena.close_vote()
    expect download(bartek)
      .contains("\nArgument:\n{argument}\n\nSummary of “She lives”:\n{summary}\n\n")
  })
}

test "the lead's download for a meeting has every summary, and no result" {
  play(() => {
    Studio { lena, ania, bartek, .. } = under_review()
    bartek.accept(ania)
    expect download(lena) == """
      Does Jagna survive the siege?

      Lead: Lena
      Posted: 2027-03-01
      Stage: Reviewing summaries

      Background:
      Act 3 opens the morning after the gate falls.

      === Option A: She dies ===

      Pitch:
      She holds the gate alone.

      --- Adam ---

      Summary of “She lives”:
      Adam's first wording.

      Not reviewed

      --- Ania ---

      Summary of “She lives”:
      Ania's first wording.

      Accepted by Bartek

      === Option B: She lives ===

      Pitch:
      She's pulled from the rubble.

      --- Bartek ---

      Summary of “She dies”:
      Bartek's first wording.

      Not reviewed

      --- Basia ---

      Summary of “She dies”:
      Basia's first wording.

      Not reviewed

      """
  })
}

test "a bare dispute is named for its day in Poland, and has no empty heading" {
  play(() => {
    var lena = joined("Lena", :lead)
    wait_until(march(2, "00:30"))
    empty = each("", " \n")
    lena = lena.post(Proposal {
      question: companion().question,
      background: empty,
      a: PlotOption { name: "She dies", pitch: empty },
      b: PlotOption { name: "She lives", pitch: empty },
    })

    tab = test_tabs.open_blank_tab()
    tab.set_time_zone("Europe/London")
    tab.visit("/disputes/{lena.dispute_id}")
    sign_in_by_form(tab, lena)
    expected = """
      Does Jagna survive the siege?

      Lead: Lena
      Posted: 2027-03-02
      Stage: Taking sides

      === Option A: She dies ===

      No writers

      === Option B: She lives ===

      No writers

      """

    expect press_download(tab) == TestFile { name: "dispute-2027-03-02.txt", body: expected.bytes }
    lena.withdraw()
    expect press_download(tab).text() == expected.replace("Taking sides", "Withdrawn")
  })
}

test "a download has only the summaries that its reader may read" {
  play(() => {
    Studio { lena, ania, adam, bartek, basia } = sides_taken()
    for writer in [ania, adam, bartek, basia] { writer.write("{writer.name}'s first wording.") }
    admin = the_admin().in_dispute_of(lena)
    tabs = [lena, ania, bartek, lena.newcomer("Ewa"), admin].map(reader => reader.open())
    only_their_own: List<Text> = ["", "Ania", "Bartek", "", ""]
    expect tabs.map(tab => authors_in(press_download(tab).text())) == only_their_own

    everyone = "Adam Ania Bartek Basia"
    while_running: List<Text> = [everyone, "Ania Bartek Basia", "Adam Ania Bartek", "", ""]
    lena.open_review()
    expect tabs.map(tab => authors_in(press_download(tab).text())) == while_running
    lena.open_vote()
    expect tabs.map(tab => authors_in(press_download(tab).text())) == while_running

    if each(false, true) {
      lena.withdraw()
      expect tabs.map(tab => authors_in(press_download(tab).text())) == only_their_own
    } else {
      lena.close_vote()
      expect tabs.all(tab => authors_in(press_download(tab).text()) == everyone)
    }
  })
}

test "a summary that's left out is called private, and not missing" {
  play(() => {
    Studio { lena, ania, adam, bartek, .. } = sides_taken()
    for writer in [ania, adam, bartek] { writer.write("Their case.") }
    lena.open_review()
    bartek.accept(ania)
    bartek.send_back(adam, "Too short.")
    expect download(lena.newcomer("Ewa")).cut_text("--- Adam ---\n\n").1 == """
      Summary of “She lives”:
      (Private, so it's left out of this copy)

      Returned

      --- Ania ---

      Summary of “She lives”:
      (Private, so it's left out of this copy)

      Accepted

      === Option B: She lives ===

      Pitch:
      She's pulled from the rubble.

      --- Bartek ---

      Summary of “She dies”:
      (Private, so it's left out of this copy)

      Not reviewed

      --- Basia ---

      No summary

      """
  })
}

test "writers come in the page's order" {
  play(() => {
    lena = posted()
    for name in ["Zofia", "ola", "Marek"] { _ = lena.recruit(name, :a) }
    tab = lena.open()
    names = press_download(tab)
      .text()
      .lines()
      .filter_map(line => line.strip_prefix("--- ")?.strip_suffix(" ---"))
    expect names == ["Marek", "ola", "Zofia"]
    expect tab.texts(css(".arguments strong")) == ["Marek", "ola", "Zofia"]
  })
}

// All that's saved but sessions, which note the time of any request.
fn saved_rows() -> List<StoredRow> {
  stored_rows().filter(row => not row.table.starts_with("kit_member_sessions."))
}

test "downloading changes nothing, and mails nobody" {
  play(() => {
    Studio { lena, ania, .. } = under_review()
    readers = [lena, ania, lena.newcomer("Ewa")]
    wait(20m)  // for the prompts' own mail to go
    tabs = readers.map(reader => reader.open())
    (rows, since) = (saved_rows(), checkpoint())
    for tab in tabs {
      _ = press_download(tab)
      tab.close()
    }

    wait(20m)
    expect saved_rows() == rows and since.outgoing_calls("MAIL").is_empty()
  })
}

test "a screen that has lost its connection doesn't save an old copy" {
  play(() => {
    lena = under_review().lena
    tab = lena.open()
    tab.set_network(:offline)
    lena.open_vote()
    tab.click("Download")
    wait(1m)
    expect tab.downloads().is_empty()
    expect tab.has_text(test_tabs.role(:alert), "The server can't be reached.")
    tab.set_network(:ok)
    expect press_download(tab).text().contains("Stage: Voting")
  })
}

test "the button fits on a phone, beside the longest question" {
  play(() => {
    tab = joined("Lena", :lead).post(Proposal { ..companion(), question: "ż".repeat(200) }).open()
    tab.resize(320, 640)
    button = tab.bounding_box("Download")
    expect 0 <= button.x and button.x + button.width <= 320
    expect not tab.overflows_horizontally(css("html"))
    expect press_download(tab).text().starts_with("{"ż".repeat(200)}\n")
  })
}
