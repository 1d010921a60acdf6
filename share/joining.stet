// Whether people can create their own accounts. Prototypes are confidential, so an admin has to
// invite each of them.
pub const anyone_may_join = false
