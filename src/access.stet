// Who may see and do what. Queries and mutations get their rows from these functions, and don't
// test the user themselves.
import server/backend { User }
import ./state { Dispute, State }

// Everyone who has an account was invited to the writers' room, so each may see every dispute.
pub fn disputes_newest_first(db: State, _user: User) -> List<(Text, Dispute)> {
  db.disputes.all().reversed().to_list()
}
