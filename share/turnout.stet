// Whose ballots would count if the vote closed now. The server and the lead's page have to agree.

// What everyone may know of a writer's ballot.
pub data BallotStatus { writer_id: Text, is_earned: Bool, is_cast: Bool }

// A ballot that's been cast stops counting if its writer rewords their summary.
pub fn BallotStatus.counts(self) -> Bool { @is_earned and @is_cast }

// The ids of the writers who have earned a ballot, and of those of them who have voted.
pub data Turnout { earned: List<Text>, voted: List<Text> }

pub fn Turnout.of(ballots: [BallotStatus]) -> Turnout {
  Turnout {
    earned: ballots.filter(it => it.is_earned).map(it => it.writer_id),
    voted: ballots.filter(it => it.counts()).map(it => it.writer_id),
  }
}
