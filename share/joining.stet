// Whether people can create their own accounts. They can't, since anyone who is in can close a
// path.
pub const anyone_may_join = false
