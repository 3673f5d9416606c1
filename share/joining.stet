// Whether people can create their own accounts. If not, staff have to invite each of them.
// NOTES.md says that they can't, and so does the claim on `account.join`.
pub const anyone_may_join = false
