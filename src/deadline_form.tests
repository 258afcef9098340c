// The deadline form reports a clash just when there is one.
import test_tabs { BrowserTab, css }
import server/scenarios { wait }
import ../share/schedule { Schedule }
import ./deadlines { first_week }
import ./main { play }
import ./studio { march, sides_taken, wait_until }

with scenarios, test_tabs

fn shows_clash(tab: BrowserTab) -> Bool { tab.has_text(css(".deadline-form"), "changed") }

test "a lead who watched her dispute lock and be held sets a deadline at the first press" {
  play(() => {
    lena = sides_taken().lena
    lena.schedule(Schedule { sides: march(1, "12:00"), voting: march(1, "12:04") })
    wait_until(march(1, "11:59"))
    tab = lena.open()
    wait(6m)
    expect tab.count(css(".hold")) == 1
    tab.type("For voting", "2027-03-09T12:00")
    tab.click("Save deadlines")
    expect lena.room().schedule == Schedule { voting: march(9, "12:00") }
    expect tab.count(css(".hold")) == 0 and not shows_clash(tab)
  })
}

test "the first press saves after a lock and after the vote opens, but not after another save" {
  play(() => {
    lena = sides_taken().lena
    lena.schedule(first_week())
    tab = lena.open()
    tab.click("Lock sides and start reviews")
    tab.click("Lock them")
    tab.type("For voting", "2027-03-09T12:00")
    tab.click("Save deadlines")
    expect lena.room().schedule.voting == march(9, "12:00") and not shows_clash(tab)

    tab.click("Open the vote")
    tab.type("For voting", "2027-03-10T12:00")
    tab.click("Save deadlines")
    expect lena.room().schedule.voting == march(10, "12:00") and not shows_clash(tab)

    tab.type("For voting", "2027-03-11T12:00")
    if each(false, true) { tab.set_network(:hold_streams) }
    lena.schedule(Schedule { voting: march(12, "12:00") })
    wait(1s)
    tab.click("Save deadlines")
    expect lena.room().schedule.voting == march(12, "12:00") and shows_clash(tab)
  })
}
