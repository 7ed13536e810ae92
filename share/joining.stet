// Whether people can create their own accounts. They can't, since a stranger who joined could take
// every room. Office managers invite each of them.
pub const anyone_may_join = false
