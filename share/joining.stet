// Whether people can create their own accounts, and wait to be let in. If not, each of them has to
// be invited.
pub const anyone_may_join = true
