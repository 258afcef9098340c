// Whether people can create their own accounts. Here a lead invites each of them, since the plot is
// confidential, and a writer with a second account could accept their own summary.
pub const anyone_may_join = false
