import calls { Edit }
import test_tabs { css }
import time
import server/scenarios { wait }
import ./disputes
import ./helpers/actor { joined, the_admin }
import ./helpers/calendar { first_week, in_2027, instant, march, wait_past }
import ./helpers/studio { companion, posted, sides_taken, unreviewed_since, vote_open }
import ./main { play }

with scenarios

fn utc(text: Str) -> Moment {
  time.parse("2027-{text}:00Z") else panic("that isn't a time")
}

fn saved_as(wall: LocalTime) -> Moment? {
  Deadlines {}.changed_to(Schedule { sides: wall }, :choosing, utc("03-01T09:00")).sides
}

test "a deadline is in Polish time, and a time that the clocks repeat means the first" {
  for (wall, at) in [
    (march(3, "17:00"), utc("03-03T16:00")),
    (march(28, "01:59"), utc("03-28T00:59")),
    (march(28, "03:00"), utc("03-28T01:00")),
    (march(29, "17:00"), utc("03-29T15:00")),
    (in_2027(10, 31, "02:30"), utc("10-31T00:30")),
    (in_2027(10, 31, "03:00"), utc("10-31T02:00")),
  ] {
    expect saved_as(wall) == at
    expect Deadlines { sides: at }.schedule().sides == wall
  }
}

test "an hour's notice is just enough" {
  expect saved_as(march(1, "11:00")) == utc("03-01T10:00")
  expect saved_as(march(1, "10:59")) fails _
}

test "a deadline that's too soon, out of order or not on the clock changes nothing" {
  play(() => {
    lena = posted(first_week())
    for (schedule, problem) in [
      (Schedule { sides: march(1, "10:30") }, "taking sides has to be at least an hour away"),
      (Schedule { voting: in_2027(2, 1, "17:00") }, "voting has to be at least an hour away"),
      (
        Schedule { ..first_week(), reviewing: march(3, "17:00") },
        "reviewing has to be later than the one for taking sides",
      ),
      (
        Schedule { sides: march(9, "17:00"), voting: march(8, "17:00") },
        "voting has to be later than the one for taking sides",
      ),
      (Schedule { voting: march(28, "02:30") }, "voting is a time that the clocks skip in Poland"),
      (Schedule { voting: march(8, "17:00:30") }, "voting has to be a whole minute"),
    ] {
      message: Text = "The deadline for {problem}."
      expect lena.schedule(schedule) fails e and e.message == message
      expect lena.post(companion(), schedule) fails e and e.message == message
    }

    expect lena.send(Server.disputes.list()).map(it => it.schedule) == [first_week()]
  })
}

test "neither a writer nor an admin sets a deadline in someone else's dispute" {
  play(() => {
    lena = posted()
    admin = the_admin().in_dispute_of(lena)
    for other in [lena.recruit("Ania", :a), lena.newcomer("Ewa"), admin] {
      expect other.schedule(first_week()) fails e and e.kind is :forbidden
    }

    expect lena.room().schedule == Schedule {}
  })
}

test "a deadline that's minutes away can be left, moved or cleared" {
  play(() => {
    soon = Schedule { sides: march(1, "11:05") }
    lena = posted(soon)
    wait(1h)
    changed = each(Schedule { ..soon, voting: march(8, "17:00") }, first_week(), Schedule {})
    lena.schedule(changed)
    expect lena.room().schedule == changed
  })
}

test "an early move leaves the later deadlines, and its own can't be set again" {
  play(() => {
    lena = sides_taken().lena
    lena.schedule(first_week())
    lena.open_review()
    expect lena.room().schedule == Schedule { ..first_week(), sides: none }
    expect lena.schedule(first_week()) fails e and e.kind is :invalid

    // That's before the deadline that the sides had.
    lena.schedule(Schedule { ..lena.room().schedule, reviewing: march(2, "17:00") })
    lena.open_vote()
    expect lena.room().schedule == Schedule { voting: march(8, "17:00") }
  })
}

test "a dispute has no deadlines once it's closed or withdrawn" {
  play(() => {
    (lena, schedule) = (vote_open().lena, Schedule { voting: march(8, "17:00") })
    lena.schedule(schedule)
    if each(true, false) { lena.close_vote() } else { lena.withdraw() }
    expect lena.schedule(schedule) fails e and e.kind is :forbidden
    expect lena.room().schedule == Schedule {}
  })
}

test "an old screen's save doesn't undo newer deadlines" {
  play(() => {
    lena = posted()
    late = lena.scheduling(Schedule { sides: march(2, "12:00") })
    lena.schedule(first_week())
    expect lena.send(late) fails _
    expect lena.room().schedule == first_week()
  })
}

test "a lead posts with deadlines, which everyone sees, and the list has the next" with test_tabs {
  play(() => {
    tab = joined("Lena", :lead).open_tab("/disputes/new")
    for (field, text) in [
      ("Question", "Does Jagna survive?"),
      ("Option A", "No"),
      ("Option B", "Yes"),
      ("For reviewing", "2027-03-28T02:30"),
      ("For voting", "2027-03-29T17:00"),
    ] {
      tab.type(field, text)
    }

    tab.click("Post")
    expect tab.texts(css(".field-error"))
      == ["The deadline for reviewing is a time that the clocks skip in Poland."]
    tab.type("For reviewing", "2027-03-05T09:05")
    tab.click("Post")
    expect tab.value("For voting") == "2027-03-29T17:00"

    home = joined("Ania").open_tab("/")
    expect home.texts(css(".next-deadline"))
      == ["Deadline for reviewing: Fri 5 Mar 2027, 09:05 Polish time"]
    home.click("Does Jagna survive?")
    expect home.texts(css(".deadlines dt")) == ["Deadline for reviewing", "Deadline for voting"]
    expect home.texts(css(".deadlines dd"))
      == ["Fri 5 Mar 2027, 09:05 Polish time", "Mon 29 Mar 2027, 17:00 Polish time"]
    expect not home.is_visible("Save deadlines")
  })
}

test "everyone sees a hold and its reasons, and its lead is led to end it" with test_tabs {
  play(() => {
    lena = posted(first_week())
    ania = lena.recruit("Ania", :a)
    wait_past(march(3, "16:59"))
    tab = lena.open()
    wait(75s)
    home = ania.open_tab("/")
    expect home.texts(css(".badge")) == ["Taking sides", "Held"]
    home.click("Does Jagna survive the siege?")
    for shown in [home, tab] {
      expect shown.has_text(css(".hold"), "Held. The deadline for taking sides came, but:")
      expect shown.texts(css(".hold li")) == ["“She lives” had no writer who isn't disabled."]
      expect shown.count(css(".deadlines")) == 0
    }

    expect ania.room().to_do == [:write_summary]
    tab.click("It's held, so move it on or set a new deadline")
    expect tab.is_focused(css(".lead-panel")) and tab.value("For voting") == ""
    tab.type("For taking sides", "2027-03-03T19:00")
    tab.click("Save deadlines")
    expect tab.count(css(".hold")) == 0 and not tab.is_visible("Your turn")
  })
}

test "a held vote names the side that owes reviews, and shows no count" with test_tabs {
  play(() => {
    tab = unreviewed_since(instant(march(6, "17:00"))).ania.open()
    expect tab.texts(css(".hold li"))
      == ["“She lives” owed reviews, of summaries that had waited 24 hours or more."]
    tab.click("The vote")
    expect not tab.is_visible("Ballots counted")
  })
}
