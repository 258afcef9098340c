// What a dispute does about a writer whom an admin has disabled.
import test_tabs { BrowserTab, css }
import server/scenarios { wait }
import ../share/stage { Stage }
import ./helpers/actor { the_admin }
import ./helpers/studio { Studio, posted, sides_taken, vote_open }
import ./main { play }

with scenarios, test_tabs

// The names that the roster marks "Disabled".
fn marked(tab: BrowserTab) -> List<Text> {
  expect tab.texts(css(".roster li small")).all(mark => mark == "Disabled")
  tab.texts(css(".roster li:has(small) .name"))
}

test "everyone sees a disabled writer marked, until the vote closes or the dispute is withdrawn" {
  play(() => {
    Studio { lena, ania, bartek, .. } = sides_taken()
    stage = each(Stage.all)
    if stage is not :choosing { lena.open_review() }
    if stage is :voting | :tied | :settled { lena.open_vote() }
    if stage is :tied | :settled { lena.close_vote() }
    if stage is :settled { lena.break_tie(:a) }
    if stage is :withdrawn { lena.withdraw() }

    the_admin().disable(bartek)
    names: List<Text> = if stage is :choosing | :reviewing | :voting { ["Bartek"] } else { [] }
    for person in [lena, ania, lena.newcomer("Ewa")] { expect marked(person.open()) == names }
  })
}

test "an open screen follows who is disabled" {
  play(() => {
    Studio { ania, bartek, .. } = vote_open()
    tab = ania.open()
    the_admin().disable(bartek)
    wait(5s)
    expect marked(tab) == ["Bartek"]
    the_admin().enable(bartek)
    wait(5s)
    expect marked(tab).is_empty()
  })
}

test "the lead is told who is disabled as they close the vote, and a ballot of theirs counts" {
  play(() => {
    Studio { lena, ania, bartek, basia, .. } = vote_open()
    bartek.vote(:b)
    for person in [bartek, basia, lena.newcomer("Ewa")] { the_admin().disable(person) }
    writers = ania.open()
    expect marked(writers) == ["Bartek", "Basia"] and not writers.screen().contains("Ewa")

    tab = lena.open()
    tab.click("Close the vote")
    expect tab.is_visible(
      "1 ballot will count. This leaves out Ania, Adam, Basia. Disabled: Bartek, Basia."
    )
    tab.click("Close and count")
    expect tab.texts(css(".decision .option-name")) == ["She lives"]
    expect tab.is_visible("Won the vote, 1 to 0.") and marked(tab).is_empty()
  })
}

test "sides don't lock while one has only a disabled writer, and the lead is told which" {
  play(() => {
    lena = posted()
    (_, bartek) = (lena.recruit("Ania", :a), lena.recruit("Bartek", :b))
    the_admin().disable(bartek)
    refusal = "Each side needs a writer who isn't disabled, and “She lives” has none."
    expect lena.open_review() fails e and e.message == refusal
    tab = lena.open()
    expect tab.is_visible(refusal) and tab.is_disabled("Lock sides and start reviews")

    if each(true, false) { the_admin().enable(bartek) } else { _ = lena.recruit("Basia", :b) }
    wait(5s)
    tab.click("Lock sides and start reviews")
    tab.click("Lock them")
    expect lena.room().stage is :reviewing
  })
}

test "the refusal names just the sides that lack a writer" {
  play(() => {
    lena = posted()
    expect lena.open_review() fails e
      and e.message.ends_with("“She dies” and “She lives” have none.")
    (ania, _) = (lena.recruit("Ania", :a), lena.recruit("Bartek", :b))
    the_admin().disable(ania)
    expect lena.open_review() fails e and e.message.ends_with(", and “She dies” has none.")
  })
}

test "disabling a side's writers stops a lock that's on its way, but undoes none that's done" {
  play(() => {
    Studio { lena, bartek, basia, .. } = sides_taken()
    (locking, is_done) = (lena.locking(), each(true, false))
    if is_done { lena.send(locking) }
    for writer in [bartek, basia] { the_admin().disable(writer) }
    if is_done {
      lena.open_vote()
      expect lena.room().writers.size == 4
    } else {
      expect lena.send(locking) fails e and e.message.contains("“She lives” has none")
    }
  })
}

test "a writer who is disabled keeps their ballot and the ballots that they gave" {
  play(() => {
    Studio { lena, ania, bartek, .. } = vote_open()
    for writer in [ania, bartek] { writer.vote(:b) }
    the_admin().disable(bartek)
    lena.close_vote()
    expect lena.outcome().tally.votes(:b) == 2
  })
}
