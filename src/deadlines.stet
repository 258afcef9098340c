// A dispute's deadlines, as they're saved, and what a lead may make of them.
import calls
import tzdata
import zone { LocalTime }
import ../share/schedule { Schedule, Timed }
import ../share/stage { Stage }

const least_notice = 1h
const poland = tzdata.load("Europe/Warsaw") else panic("the tz database has Warsaw")

pub data Deadlines { sides: Moment? = none, reviewing: Moment? = none, voting: Moment? = none }

pub fn Deadlines.of(self, timed: Timed) -> Moment? {
  match timed {
    :sides => @sides
    :reviewing => @reviewing
    :voting => @voting
  }
}

pub fn Deadlines.next(self) -> (Timed, Moment)? {
  claim (result is none) == (self == Deadlines {})
  claim if result is some((first, time)) {
    @of(first) == time and every other: Timed { Int(other) >= Int(first) or @of(other) is none }
  }

  if @sides is some(at) { return (:sides, at) }
  if @reviewing is some(at) { return (:reviewing, at) }
  (:voting, try @voting)
}

pub fn Deadlines.times(self) -> List<Moment> { Timed.all.filter_map(timed => @of(timed)) }

// Whether one of these has come. It then goes as soon as timekeeper.stet has acted on it.
pub fn Deadlines.are_overdue(self, now: Moment) -> Bool {
  claim result == any timed: Timed { @of(timed) is some(at) and at <= now }

  (@sides is some(lock) and lock <= now)
    or (@reviewing is some(opening) and opening <= now)
    or (@voting is some(close) and close <= now)
}

// Those that still stand once a dispute is at this stage.
pub fn Deadlines.left_at(self, stage: Stage) -> Deadlines {
  Deadlines {
    sides: if Timed.sides.has_ended(stage) { none } else { @sides },
    reviewing: if Timed.reviewing.has_ended(stage) { none } else { @reviewing },
    voting: if Timed.voting.has_ended(stage) { none } else { @voting },
  }
}

pub fn Deadlines.schedule(self) -> Schedule {
  Schedule {
    sides: @sides.map(at => poland.to_local(at)),
    reviewing: @reviewing.map(at => poland.to_local(at)),
    voting: @voting.map(at => poland.to_local(at)),
  }
}

// Returns the deadlines that a lead has entered in place of these, or refuses them.
pub fn Deadlines.changed_to(self, entered: Schedule, stage: Stage, now: Moment) -> Deadlines {
  changed = Deadlines {
    sides: moment_for(entered, :sides),
    reviewing: moment_for(entered, :reviewing),
    voting: moment_for(entered, :voting),
  }

  for timed in Timed.all {
    at = changed.of(timed) else continue
    if timed.has_ended(stage) { refuse(timed, "can't be set, since that stage has ended") }
    if at != @of(timed) and at < now + least_notice {
      refuse(timed, "has to be at least an hour away")
    }

    for earlier in Timed.all {
      if Int(earlier) < Int(timed) and changed.of(earlier) is some(other) and at <= other {
        refuse(timed, "has to be later than the one for {earlier.activity}")
      }
    }
  }

  changed
}

fn moment_for(entered: Schedule, timed: Timed) -> Moment? {
  wall = try entered.of(timed)
  if wall.time.second != 0 or wall.time.ms != 0 { refuse(timed, "has to be a whole minute") }
  match poland.to_moment(wall) {
    :unique(at) | :ambiguous(at, _) => at
    :skipped(_, _) => refuse(timed, "is a time that the clocks skip in Poland")
  }
}

fn refuse(timed: Timed, problem: Str) -> never {
  fail calls.invalid("The deadline for {timed.activity} {problem}.", field: timed.name)
}
