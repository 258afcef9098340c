// Each account has one role, which is saved as its rank (`user.role`). access.stet says what each
// may do. An export that takes `Staff` in place of `User` refuses writers.

pub type Role = writer | lead | admin

// Accounts are saved with these numbers, so they can't change.
pub table Role.rank(self) -> Int {
  :writer => 0
  :lead   => 1
  :admin  => 5
}

pub fn with_rank(rank: Int) -> Role {
  Role.all.filter(role => role.rank() <= rank).max_by(role => role.rank()) else :writer
}
