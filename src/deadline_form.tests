// The form in which a lead changes deadlines. It reports a clash just when there is one.
import test_tabs { BrowserTab, css }
import zone { LocalTime }
import server/scenarios { wait }
import ../share/proposal { Side }
import ../share/schedule { Schedule, Timed }
import ./helpers/calendar { first_week, instant, march, wait_past, wait_until }
import ./helpers/pages { sign_in_by_form }
import ./helpers/studio { posted, sides_taken }
import ./main { play }

with scenarios, test_tabs

test "a lead who is abroad moves one deadline and clears another" {
  play(() => {
    lena = posted(first_week())
    tab = test_tabs.open_blank_tab()
    tab.set_time_zone("America/Los_Angeles")
    tab.visit("/disputes/{lena.dispute_id}")
    sign_in_by_form(tab, lena)
    tab.click("Clear the deadline for reviewing")
    tab.type("For taking sides", "2027-03-01T10:30")
    tab.click("Save deadlines")
    expect tab.texts(css(".field-error"))
      == ["The deadline for taking sides has to be at least an hour away."]
    tab.type("For taking sides", "2027-03-06T12:00")
    tab.click("Save deadlines")
    expect lena.room().schedule == Schedule { sides: march(6, "12:00"), voting: march(8, "17:00") }
    expect tab.texts(css(".deadlines dd"))
      == ["Sat 6 Mar 2027, 12:00 Polish time", "Mon 8 Mar 2027, 17:00 Polish time"]
  })
}

test "a deadline that's typed is back after a look at another tab, a reload or a visit elsewhere" {
  play(() => {
    tab = sides_taken().lena.open()
    tab.type("For voting", "2027-03-08T17:00")
    tab.click("Summaries")
    if each(true, false) {
      tab.reload()
    } else {
      tab.click("Canon")
      tab.back()
    }

    expect tab.value("For voting") == "2027-03-08T17:00"
  })
}

test "what was typed for a stage that ends doesn't stop the rest being saved" {
  play(() => {
    lena = sides_taken().lena
    had_deadlines = each(false, true)
    if had_deadlines { lena.schedule(first_week()) }
    tab = lena.open()
    tab.type("For taking sides", "2027-03-02T12:00")
    tab.type("For voting", "2027-03-09T12:00")
    lena.open_review()
    if each(false, true) { tab.reload() }
    wait(15s)
    expect not tab.is_visible("For taking sides")

    // If the lock took a deadline away, the first press may be stopped, to show that.
    for _ in 0..if had_deadlines { 2 } else { 1 } { tab.click("Save deadlines") }
    expect (lena.room().schedule.sides, lena.room().schedule.voting)
      == (none, some(march(9, "12:00")))
  })
}

fn shows_clash(tab: BrowserTab) -> Bool { tab.has_text(css(".deadline-form"), "changed") }

test "a lead who watched her dispute lock and be held sets a deadline at the first press" {
  play(() => {
    lena = sides_taken().lena
    lena.schedule(Schedule { sides: march(1, "12:00"), voting: march(1, "12:04") })
    wait_until(march(1, "11:59"))
    tab = lena.open()

    // She touches nothing, or makes an edit of which nothing is left by the time of the hold.
    match each(0..4) {
      1 => tab.click("Clear the deadline for taking sides")
      2 => tab.type("For taking sides", "2027-03-02T12:00")
      3 => for at in ["2027-03-02T12:00", "2027-03-01T12:04"] { tab.type("For voting", at) }
      else => {}
    }

    wait(6m)
    expect tab.count(css(".hold")) == 1
    tab.type("For voting", "2027-03-09T12:00")
    tab.click("Save deadlines")
    expect lena.room().schedule == Schedule { voting: march(9, "12:00") }
    expect tab.count(css(".hold")) == 0 and not shows_clash(tab)
    wait(1s)
    expect tab.is_focused("Save deadlines")
  })
}

test "the first press saves after a lock and after the vote opens, but not after another save" {
  play(() => {
    lena = sides_taken().lena
    lena.schedule(first_week())
    tab = lena.open()
    tab.click("Lock sides and start reviews")
    tab.click("Lock them")
    tab.type("For voting", "2027-03-09T12:00")
    tab.click("Save deadlines")
    expect lena.room().schedule.voting == march(9, "12:00") and not shows_clash(tab)

    tab.click("Open the vote")
    tab.type("For voting", "2027-03-10T12:00")
    tab.click("Save deadlines")
    expect lena.room().schedule.voting == march(10, "12:00") and not shows_clash(tab)

    tab.type("For voting", "2027-03-11T12:00")

    // The other save reaches this screen before her press, or overtakes her press on its way.
    is_overtaken = each(false, true)
    if is_overtaken {
      tab.set_network(:late_request(5s))
      tab.click("Save deadlines")
    }

    lena.schedule(Schedule { voting: march(12, "12:00") })
    wait(10s)
    if not is_overtaken { tab.click("Save deadlines") }
    expect lena.room().schedule.voting == march(12, "12:00") and shows_clash(tab)
  })
}

test "a lock doesn't take the lead out of a field that she hasn't filled yet" {
  play(() => {
    lena = sides_taken().lena
    lena.schedule(first_week())
    tab = lena.open()
    tab.focus("For voting")
    lena.open_review()
    wait(5s)
    expect tab.is_focused("For voting") and not tab.is_visible("For taking sides")
  })
}

// What can happen while the lead's page is open.
type Event = move_on | deadline_comes | save_elsewhere | enter(Timed) | clear(Timed) | save | reload

type Events = List<Event> where it.size <= 8

// What the lead has entered and not saved, and whether the deadlines have changed since she began.
// `rival` is a deadline for voting that another screen saved after she had entered hers.
data Typing {
  fields: Map<Timed, LocalTime?> = Map(),
  is_overtaken: Bool = false,
  rival: LocalTime? = none,
}

test "a fair change of deadlines is saved at the first press, unless they've changed since" (
  are_set: (Bool, Bool, Bool),
  events: Events,
) {
  set_time_limit(2m)
  play(() => {
    lena = posted(Schedule {
      sides: if are_set.0 { march(1, "11:05") } else { none },
      reviewing: if are_set.1 { march(1, "11:06") } else { none },
      voting: if are_set.2 { march(1, "11:07") } else { none },
    })

    for (name, side) in [("Ania", Side.a), ("Bartek", Side.b)] { _ = lena.recruit(name, side) }
    wait_past(march(1, "11:04"))
    tab = lena.open()
    var typing = Typing {}
    for i, event in events + [:enter(:voting), :save] {
      before = lena.room()
      match event {
        :move_on => match before.stage {
          :choosing => lena.open_review()
          :reviewing => lena.open_vote()
          else => {}
        }
        :deadline_comes => wait(1m)
        :save_elsewhere => {
          voting = march(20 + i, "09:00")
          lena.schedule(Schedule { ..before.schedule, voting })
          if typing.fields.has(:voting) { typing.rival = voting }
        }
        :enter(timed) | :clear(timed) => {
          if timed.has_ended(before.stage) { continue }
          entered: LocalTime? = if event is :enter(_) {
            march(5 + Int(timed), "12:{i.zero_pad(2)}")
          } else {
            none
          }

          tab.type("For {timed.activity}", entered.map(it => field_text(it)) else "")
          typing.fields[timed] = entered
        }
        :reload => tab.reload()
        :save => {
          tab.click("Save deadlines")
          wanted = typing.over(before.schedule)
          saved = lena.room().schedule
          if typing.rival is not none and typing.rival == before.schedule.voting {
            expect saved == before.schedule and shows_clash(tab)
          }

          if typing.is_overtaken { return }
          expect saved == if is_in_order(wanted) { wanted } else { before.schedule }
          expect not shows_clash(tab)
          if is_in_order(wanted) { typing = Typing {} }
          continue
        }
      }

      wait(1s)
      after = lena.room()
      typing.fields.retain((timed, entered) => {
        not timed.has_ended(after.stage) and entered != before.schedule.of(timed)
      })

      if after.schedule != before.schedule { typing.is_overtaken = not typing.fields.is_empty() }
      if typing.fields.is_empty() { typing.rival = none }
    }
  })
}

fn Typing.over(self, saved: Schedule) -> Schedule {
  times = Timed.all.map(timed => @fields.get(timed) else saved.of(timed))
  Schedule { sides: times[0], reviewing: times[1], voting: times[2] }
}

fn is_in_order(schedule: Schedule) -> Bool {
  times = Timed.all.filter_map(timed => schedule.of(timed)).map(it => instant(it))
  times == times.sorted()
}

fn field_text(at: LocalTime) -> Text { zone.format("%Y-%m-%dT%H:%M", at.date.at(at.time)) }
