// Downloading a dispute as text.
import test_tabs { BrowserTab, TestFile, css }
import server/scenarios { StoredRow, checkpoint, stored_rows, wait }
import ../share/proposal { PlotOption, Proposal }
import ./account { sign_in_by_form, signed_in }
import ./disputes
import ./main { play }
import ./people { invited }
import ./studio { Actor, Studio, companion, march, sides_taken, under_review, wait_until }

with scenarios, test_tabs

fn press_download(tab: BrowserTab) -> TestFile {
  earlier = tab.downloads().size
  tab.click("Download")
  expect test_tabs.becomes_true(5s, () => tab.downloads().size == earlier + 1)
  tab.downloads()[earlier]
}

fn download(reader: Actor) -> Text { press_download(reader.open()).text() }

// Whose summaries a download has, out of those that `under_review` writes.
fn authors_in(text: Str) -> Text {
  text.lines().filter_map(line => line.strip_suffix("'s first wording.")).join(" ")
}

test "the lead's download for a meeting has every summary, and no result" {
  play(() => {
    Studio { lena, ania, bartek, .. } = under_review()
    bartek.accept(ania)
    expect download(lena) == """
      Does Jagna survive the siege?

      Lead: Lena
      Posted: 2027-03-01
      Stage: Reviewing summaries

      Background:
      Act 3 opens the morning after the gate falls.

      === Option A: She dies ===

      Pitch:
      She holds the gate alone.

      --- Adam ---

      Summary of “She lives”:
      Adam's first wording.

      Not reviewed

      --- Ania ---

      Summary of “She lives”:
      Ania's first wording.

      Accepted by Bartek

      === Option B: She lives ===

      Pitch:
      She's pulled from the rubble.

      --- Bartek ---

      Summary of “She dies”:
      Bartek's first wording.

      Not reviewed

      --- Basia ---

      Summary of “She dies”:
      Basia's first wording.

      Not reviewed

      """
  })
}

test "a bare dispute is named for its day in Poland, and has no empty heading" {
  play(() => {
    (client, _) = invited("Lena", :lead)
    wait_until(march(2, "00:30"))
    empty = each("", " \n")
    id = client.send(Server.disputes.post(Proposal {
      question: companion().question,
      background: empty,
      a: PlotOption { name: "She dies", pitch: empty },
      b: PlotOption { name: "She lives", pitch: empty },
    }))

    tab = test_tabs.open_blank_tab()
    tab.set_time_zone("Europe/London")
    tab.visit("/disputes/{id}")
    sign_in_by_form(tab, "lena", "a-password")
    expected = """
      Does Jagna survive the siege?

      Lead: Lena
      Posted: 2027-03-02
      Stage: Taking sides

      === Option A: She dies ===

      No writers

      === Option B: She lives ===

      No writers

      """

    expect press_download(tab) == TestFile { name: "dispute-2027-03-02.txt", body: expected.bytes }
    Actor { name: "Lena", client, id }.withdraw()
    expect press_download(tab).text() == expected.replace("Taking sides", "Withdrawn")
  })
}

test "a download has only the summaries that its reader may read" {
  play(() => {
    Studio { lena, ania, adam, bartek, basia } = sides_taken()
    for writer in [ania, adam, bartek, basia] { writer.write("{writer.name}'s first wording.") }
    admin = Actor { name: "Admin", client: signed_in("admin"), id: lena.id }
    tabs = [lena, ania, bartek, lena.invite("Ewa"), admin].map(reader => reader.open())
    only_their_own: List<Text> = ["", "Ania", "Bartek", "", ""]
    expect tabs.map(tab => authors_in(press_download(tab).text())) == only_their_own

    everyone = "Adam Ania Bartek Basia"
    while_running: List<Text> = [everyone, "Ania Bartek Basia", "Adam Ania Bartek", "", ""]
    lena.open_review()
    expect tabs.map(tab => authors_in(press_download(tab).text())) == while_running
    lena.open_vote()
    expect tabs.map(tab => authors_in(press_download(tab).text())) == while_running

    if each(false, true) {
      lena.withdraw()
      expect tabs.map(tab => authors_in(press_download(tab).text())) == only_their_own
    } else {
      lena.close_vote()
      expect tabs.all(tab => authors_in(press_download(tab).text()) == everyone)
    }
  })
}

test "a summary that's left out is called private, and not missing" {
  play(() => {
    Studio { lena, ania, adam, bartek, .. } = sides_taken()
    for writer in [ania, adam, bartek] { writer.write("Their case.") }
    lena.open_review()
    bartek.accept(ania)
    bartek.send_back(adam, "Too short.")
    expect download(lena.invite("Ewa")).cut_text("--- Adam ---\n\n").1 == """
      Summary of “She lives”:
      (Private, so it's left out of this copy)

      Returned

      --- Ania ---

      Summary of “She lives”:
      (Private, so it's left out of this copy)

      Accepted

      === Option B: She lives ===

      Pitch:
      She's pulled from the rubble.

      --- Bartek ---

      Summary of “She dies”:
      (Private, so it's left out of this copy)

      Not reviewed

      --- Basia ---

      No summary

      """
  })
}

test "writers come in the page's order" {
  play(() => {
    lena = studio.posted()
    for name in ["Zofia", "ola", "Marek"] { _ = lena.recruit(name, :a) }
    tab = lena.open()
    names = press_download(tab)
      .text()
      .lines()
      .filter_map(line => line.strip_prefix("--- ")?.strip_suffix(" ---"))
    expect names == ["Marek", "ola", "Zofia"]
    expect tab.texts(css(".arguments strong")) == ["Marek", "ola", "Zofia"]
  })
}

// All that's saved but sessions, which note the time of any request.
fn saved_rows() -> List<StoredRow> {
  stored_rows().filter(row => not row.table.starts_with("kit_member_sessions."))
}

test "downloading changes nothing, and mails nobody" {
  play(() => {
    Studio { lena, ania, .. } = under_review()
    readers = [lena, ania, lena.invite("Ewa")]
    wait(20m)  // for the prompts' own mail to go
    tabs = readers.map(reader => reader.open())
    (rows, since) = (saved_rows(), checkpoint())
    for tab in tabs {
      _ = press_download(tab)
      tab.close()
    }

    wait(20m)
    expect saved_rows() == rows and since.outgoing_calls("MAIL").is_empty()
  })
}

test "a screen that has lost its connection doesn't save an old copy" {
  play(() => {
    lena = under_review().lena
    tab = lena.open()
    tab.set_network(:offline)
    lena.open_vote()
    tab.click("Download")
    wait(1m)
    expect tab.downloads().is_empty()
    expect tab.has_text(test_tabs.role(:alert), "The server can't be reached.")
    tab.set_network(:ok)
    expect press_download(tab).text().contains("Stage: Voting")
  })
}

test "the button fits on a phone, beside the longest question" {
  play(() => {
    (client, _) = invited("Lena", :lead)
    id = client.send(Server.disputes.post(Proposal { ..companion(), question: "ż".repeat(200) }))
    tab = Actor { name: "Lena", client, id }.open()
    tab.resize(320, 640)
    button = tab.bounding_box("Download")
    expect 0 <= button.x and button.x + button.width <= 320
    expect not tab.overflows_horizontally(css("html"))
    expect press_download(tab).text().starts_with("{"ż".repeat(200)}\n")
  })
}
