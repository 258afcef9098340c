// The times that scenes use, and waiting for them.
import time
import zone { LocalTime }
import server/scenarios { checkpoint, wait }
import ../../share/schedule { Schedule }

// A Polish time in 2027. A scene starts just after 10:00 on 1 March.
pub fn march(day: Int, clock: Str) -> LocalTime { in_2027(3, day, clock) }

pub fn in_2027(month: Int, day: Int, clock: Str) -> LocalTime {
  LocalTime {
    date: time.Date.of(2027, month, day) else panic("there's no such day"),
    time: time.TimeOfDay.parse(clock) else panic("there's no such time"),
  }
}

pub fn instant(wall: LocalTime) -> Moment {
  // Summer time begins on 28 March, which is after every scene's end.
  wall.date.at(wall.time) - 1h
}

pub fn server_time() -> Moment { Moment.from_ms(checkpoint().at) }

pub fn wait_until(wall: LocalTime) { wait(instant(wall) - server_time()) }

// Waits until the server has had a moment to do what's due at this time.
pub fn wait_past(wall: LocalTime) { wait(instant(wall) + 1s - server_time()) }

// 17:00 on 3, 5 and 8 March.
pub fn first_week() -> Schedule {
  Schedule { sides: march(3, "17:00"), reviewing: march(5, "17:00"), voting: march(8, "17:00") }
}

pub fn closing_on_the_8th() -> Schedule { Schedule { voting: march(8, "17:00") } }
