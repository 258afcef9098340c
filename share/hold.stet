// Why a deadline didn't move its dispute on.
import ./proposal { Side }
import ./schedule { Timed }

pub type Reason =
  | stage_not_reached
  | no_writer(Side)  // who isn't disabled
  | no_ballot        // that counts
  | owes_reviews(Side)

// The reasons are as they were when that deadline came.
pub data Hold { deadline: Timed, reasons: List<Reason> }
