import calls { Edit }
import time
import server/scenarios { wait }
import ./account { signed_in }
import ./main { play }
import ./studio { Actor, companion, in_2027, march, posted, sides_taken, vote_open }
import ./disputes

with scenarios

// 17:00 on 3, 5 and 8 March.
pub fn first_week() -> Schedule {
  Schedule { sides: march(3, "17:00"), reviewing: march(5, "17:00"), voting: march(8, "17:00") }
}

fn utc(text: Str) -> Moment {
  time.parse("2027-{text}:00Z") else panic("that isn't a time")
}

fn saved_as(wall: LocalTime) -> Moment? {
  Deadlines {}.changed_to(Schedule { sides: wall }, :choosing, utc("03-01T09:00")).sides
}

test "a deadline is in Polish time, and a time that the clocks repeat means the first" {
  for (wall, at) in [
    (march(3, "17:00"), utc("03-03T16:00")),
    (march(28, "01:59"), utc("03-28T00:59")),
    (march(28, "03:00"), utc("03-28T01:00")),
    (march(29, "17:00"), utc("03-29T15:00")),
    (in_2027(10, 31, "02:30"), utc("10-31T00:30")),
    (in_2027(10, 31, "03:00"), utc("10-31T02:00")),
  ] {
    expect saved_as(wall) == at
    expect Deadlines { sides: at }.schedule().sides == wall
  }
}

test "an hour's notice is just enough" {
  expect saved_as(march(1, "11:00")) == utc("03-01T10:00")
  expect saved_as(march(1, "10:59")) fails _
}

test "a deadline that's too soon, out of order or not on the clock changes nothing" {
  play(() => {
    lena = posted(first_week())
    for (schedule, problem) in [
      (Schedule { sides: march(1, "10:30") }, "taking sides has to be at least an hour away"),
      (Schedule { voting: in_2027(2, 1, "17:00") }, "voting has to be at least an hour away"),
      (
        Schedule { ..first_week(), reviewing: march(3, "17:00") },
        "reviewing has to be later than the one for taking sides",
      ),
      (
        Schedule { sides: march(9, "17:00"), voting: march(8, "17:00") },
        "voting has to be later than the one for taking sides",
      ),
      (Schedule { voting: march(28, "02:30") }, "voting is a time that the clocks skip in Poland"),
      (Schedule { voting: march(8, "17:00:30") }, "voting has to be a whole minute"),
    ] {
      message: Text = "The deadline for {problem}."
      expect lena.schedule(schedule) fails e and e.message == message
      expect lena.client.send(Server.disputes.post(companion(), schedule)) fails e
        and e.message == message
    }

    expect lena.client.send(Server.disputes.list()).map(it => it.schedule) == [first_week()]
  })
}

test "neither a writer nor an admin sets a deadline in someone else's dispute" {
  play(() => {
    lena = posted()
    admin = Actor { ..lena, client: signed_in("admin") }
    for other in [lena.recruit("Ania", :a), lena.invite("Ewa"), admin] {
      expect other.schedule(first_week()) fails e and e.kind is :forbidden
    }

    expect lena.room().schedule == Schedule {}
  })
}

test "a deadline that's minutes away can be left, moved or cleared" {
  play(() => {
    soon = Schedule { sides: march(1, "11:05") }
    lena = posted(soon)
    wait(1h)
    changed = each(Schedule { ..soon, voting: march(8, "17:00") }, first_week(), Schedule {})
    lena.schedule(changed)
    expect lena.room().schedule == changed
  })
}

test "an early move leaves the later deadlines, and its own can't be set again" {
  play(() => {
    lena = sides_taken().lena
    lena.schedule(first_week())
    lena.open_review()
    expect lena.room().schedule == Schedule { ..first_week(), sides: none }
    expect lena.schedule(first_week()) fails e and e.kind is :invalid

    // That's before the deadline that the sides had.
    lena.schedule(Schedule { ..lena.room().schedule, reviewing: march(2, "17:00") })
    lena.open_vote()
    expect lena.room().schedule == Schedule { voting: march(8, "17:00") }
  })
}

test "a dispute has no deadlines once it's closed or withdrawn" {
  play(() => {
    (lena, schedule) = (vote_open().lena, Schedule { voting: march(8, "17:00") })
    lena.schedule(schedule)
    if each(true, false) { lena.close_vote() } else { lena.withdraw() }
    expect lena.schedule(schedule) fails e and e.kind is :forbidden
    expect lena.room().schedule == Schedule {}
  })
}

test "an old screen's save doesn't undo newer deadlines" {
  play(() => {
    lena = posted()
    late = lena.scheduling(Schedule { sides: march(2, "12:00") })
    lena.schedule(first_week())
    expect lena.client.send(late) fails _
    expect lena.room().schedule == first_week()
  })
}
