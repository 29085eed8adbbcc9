// Whether people can create their own accounts. Everyone who has one sees the whole tour, so a
// manager has to invite each of them.
pub const anyone_may_join = false
