// Picks out the writers in a dispute that a part of the screen is about, and their ballots.
import locale
import ../../share/proposal { Side }
import ../../share/turnout { BallotStatus }
import ../../src/room { Room, Writer }

// Returns the person who is looking, if they've taken a side.
pub fn me(dispute: Room) -> Writer? { dispute.writers.first_where(writer => writer.is_me) }

// Returns those who started on this side, in the order of their names.
pub fn on_side(dispute: Room, side: Side) -> List<Writer> {
  var found = dispute.writers.filter(writer => writer.side == side)
  locale.sort_by(edit found, writer => writer.name)
  found
}

pub fn ballot_of(writer: Writer) -> BallotStatus {
  BallotStatus {
    writer_id: writer.id,
    is_earned: writer.standing is :earned,
    is_cast: writer.has_voted,
  }
}
