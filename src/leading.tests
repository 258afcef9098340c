import calls { Edit }
import test_tabs { css }
import server/scenarios { wait }
import ./disputes
import ./helpers/actor { joined, the_admin }
import ./helpers/studio { Studio, companion, posted, sides_taken }
import ./main { play }
import ./stances

with scenarios

test "the lead locks the sides once both have a writer, and is told who is left out"
    with test_tabs {
  play(() => {
    lena = posted()
    _ = lena.recruit("Ania", :a)
    tab = lena.open()
    expect tab.is_disabled("Lock sides and start reviews")
    expect lena.open_review() fails e and e.message.contains("Each side needs a writer")

    _ = (lena.recruit("Bartek", :b), lena.recruit("Basia", :b), lena.newcomer("Ewa"))
    the_admin().disable(joined("Gone"))
    tab.reload()
    expect tab.is_visible("No side yet: Admin, Ewa.")
    tab.click("Lock sides and start reviews")
    expect tab.has_text(css("dialog"), "This leaves out Admin, Ewa.")
    tab.click("Lock them")
    expect tab.texts(css("[aria-current=step] .step-name")) == ["Reviewing summaries"]

    tab.click("Disputes")
    expect tab.texts(css(".dispute-card .badge")) == ["Reviewing summaries"]
    expect tab.texts(css(".headcount")) == ["1 writer", "2 writers"]
  })
}

test "once reviews start, nobody takes, changes, leaves or reargues a side" with test_tabs {
  play(() => {
    Studio { lena, ania, .. } = sides_taken()
    ewa = lena.newcomer("Ewa")
    lena.open_review()
    locked = "Sides are locked, now that summaries are being reviewed."
    expect ewa.take_side(:b) fails e and e.message == locked
    expect ania.take_side(:b) fails e and e.message == locked
    expect ania.leave() fails e and e.message == locked
    expect ania.send(Server.stances.argue(ania.dispute_id, :a, Edit.of("", "New."))) fails e
      and e.message == locked

    tab = ania.open()
    tab.click("The two cases")
    expect tab.count(css(".sides .side-card")) == 2 and tab.count(css(".sides button")) == 0
  })
}

test "a switch that arrives just after the lock is refused, and the writer is told" with test_tabs {
  play(() => {
    Studio { lena, ania, .. } = sides_taken()
    tab = ania.open()
    tab.set_network(:late_request(5s))
    tab.click("Switch to “She lives”")
    lena.open_review()
    wait(20s)
    expect tab.has_text(css("body"), "Sides are locked, now that summaries are being reviewed.")
    expect lena.sees(ania).side is :a
  })
}

test "sides don't lock if someone has left since the lead looked" {
  play(() => {
    Studio { lena, ania, .. } = sides_taken()
    locking = lena.locking()
    ania.leave()
    expect lena.send(locking) fails e and e.message.contains("just taken or left a side")
  })
}

test "the lead edits the options until a writer takes a side" with test_tabs {
  play(() => {
    lena = posted()
    (ania, tab) = (lena.newcomer("Ania"), lena.open())
    tab.click("Edit")
    tab.type("Option A", "She falls")
    tab.click("Save")
    expect tab.texts(css(".side-card .option-name")) == ["She falls", "She lives"]

    taking_as_it_was =
      Server.stances.take_side(lena.dispute_id, Seen.of(companion()), ania.stake(), :a)
    expect ania.send(taking_as_it_was) fails e and e.code == "changed_elsewhere"
    ania.take_side(:a)
    undoing = Server.disputes.update(lena.dispute_id, Edit.of(lena.room().proposal, companion()))
    expect lena.send(undoing) fails e and e.message.contains("the options can't change")
  })
}

test "a withdrawn dispute leaves the open list, and takes no more changes" with test_tabs {
  play(() => {
    Studio { lena, ania, .. } = sides_taken()
    tab = lena.open()
    tab.click("Withdraw")
    tab.click("Withdraw it")
    expect tab.is_visible("This dispute was withdrawn, so it has no result.")
    tab.click("Disputes")
    expect tab.is_visible("No open disputes")
    expect ania.take_side(:b) fails e and e.message == "This dispute has been withdrawn."
    expect lena.open_review() fails e and e.message == "This dispute has been withdrawn."
  })
}

test "nobody else runs a lead's dispute, even another lead or an admin" with test_tabs {
  play(() => {
    Studio { lena, ania, .. } = sides_taken()
    for other in [ania, lena.newcomer("Marek", :lead), the_admin().in_dispute_of(lena)] {
      refusal = "Only this dispute's lead can do that."
      editing = Server.disputes.update(lena.dispute_id, Edit.of(companion(), companion()))
      expect other.send(editing) fails e and e.message == refusal
      expect other.open_review() fails e and e.message == refusal
      expect other.withdraw() fails e and e.message == refusal
      expect other.open_vote() fails e and e.message == refusal
      expect other.close_vote() fails e and e.message == refusal
      expect other.break_tie(:a) fails e and e.message == refusal
      expect other.open().count(css(".lead-panel")) == 0
    }
  })
}

test "sides don't lock on someone whom the lead wasn't told about" with test_tabs {
  play(() => {
    lena = sides_taken().lena
    tab = lena.open()
    tab.click("Lock sides and start reviews")
    expect tab.has_text(css("dialog"), "This leaves out Admin.")
    _ = lena.newcomer("Ewa")
    tab.click("Lock them")
    expect lena.room().stage is :choosing
  })
}

test "the lead isn't asked to lock the sides before the page knows who is left out" with test_tabs {
  play(() => {
    tab = sides_taken().lena.open_tab("/")
    tab.set_network(:late_request(10s), only: "/_calls/leading/undecided")
    tab.click("Does Jagna survive the siege?")
    was_offered = tab.is_enabled("Lock sides and start reviews")
    wait(15s)
    expect not was_offered and tab.is_enabled("Lock sides and start reviews")
  })
}

test "a writer can't ask who has no side, since that names everyone who has been invited" {
  play(() => {
    Studio { lena, ania, .. } = sides_taken()
    _ = lena.invite("Iga")
    expect ania.send(Server.leading.undecided(lena.dispute_id)) fails e and e.kind is :forbidden
  })
}
