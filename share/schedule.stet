// A dispute's deadlines, as people enter and read them.
import zone { LocalTime }
import ./stage { Stage }

// The stages that can have a deadline, in order.
pub table Timed | stage: Stage | activity: Str {
  sides         | :choosing    | "taking sides"
  reviewing     | :reviewing   | "reviewing"
  voting        | :voting      | "voting"
}

pub table Timed.has_ended(self, stage: Stage) -> Bool {
  _                     | :choosing  => false
  :reviewing or :voting | :reviewing => false
  :voting               | :voting    => false
  _                     | _          => true
}

// These are in Polish time, wherever the reader's device is.
pub data Schedule {
  sides: LocalTime? = none,
  reviewing: LocalTime? = none,
  voting: LocalTime? = none,
}

pub fn Schedule.of(self, timed: Timed) -> LocalTime? {
  match timed {
    :sides => @sides
    :reviewing => @reviewing
    :voting => @voting
  }
}

// Says when the next deadline is, and what it's for.
pub fn Schedule.next_in_words(self) -> Text? {
  for timed in Timed.all {
    if @of(timed) is some(at) { return "Deadline for {timed.activity}: {in_words(at)}" }
  }

  none
}

pub fn in_words(at: LocalTime) -> Text {
  "{zone.format("%a %-d %b %Y, %H:%M", at.date.at(at.time))} Polish time"
}
