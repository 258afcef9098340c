// What a vote came to.
import ./proposal { Prose, Side }

// What became of the writers who started on one side. `uncounted` are those who had no ballot, or
// didn't use it.
pub data Camp { stayed: Size, switched: Size, uncounted: Size }

pub fn Camp.headcount(self) -> Int { @stayed + @switched + @uncounted }

pub data Tally { a: Camp, b: Camp }

pub fn Tally.camp(self, started: Side) -> Camp {
  match started {
    :a => @a
    :b => @b
  }
}

pub fn Tally.votes(self, side: Side) -> Int { @camp(side).stayed + @camp(side.opposite()).switched }
pub fn Tally.counted(self) -> Int { @votes(:a) + @votes(:b) }
pub fn Tally.changed_minds(self) -> Int { @a.switched + @b.switched }

// Returns none for a tie.
pub fn Tally.majority(self) -> Side? {
  claim every side: Side { (result == side) == (@votes(side) > @votes(side.opposite())) }

  if @votes(:a) == @votes(:b) { return none }
  if @votes(:a) > @votes(:b) { :a } else { :b }
}

pub data TieBreak { side: Side, reason: Prose }

pub data Outcome { tally: Tally, closed_at: Moment, tie_break: TieBreak? = none }

// Returns none while a tie waits for the lead.
pub fn Outcome.winner(self) -> Side? {
  claim if @tally.votes(:a) == @tally.votes(:b) {
    result == @tie_break?.side
  } else {
    result is not none
  }

  // Nothing that the lead says can make an option beat one that had more votes.
  claim if result is some(side) { @tally.votes(side) >= @tally.votes(side.opposite()) }

  if @tally.majority() is some(side) { side } else { @tie_break?.side }
}
