// Whether people can create their own accounts. If not, a teacher has to invite each of them.
// With a second account, an author could test their own puzzle.
pub const anyone_may_join = false
