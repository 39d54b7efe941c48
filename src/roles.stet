// Each account has one role, which is saved as its rank (`user.role`). An export that takes `Staff`
// in place of `User` refuses anyone whose rank is below a tutor's.
import calls

// Everyone who joins by themselves waits for a tutor to let them in. An admin is a tutor who also
// gives out roles.
pub type Role = waiting | student | tutor | admin

// The gaps are for roles that are added later, since a saved rank can't change its meaning.
pub table Role.rank(self) -> Int {
  :waiting => 0
  :student => 10
  :tutor   => 20
  :admin   => 30
}

pub fn with_rank(rank: Int) -> Role {
  Role.all.filter(role => role.rank() <= rank).max_by(role => role.rank()) else :waiting
}

pub fn is_let_in(rank: Int) -> Bool { rank >= Role.student.rank() }
pub fn is_tutor(rank: Int) -> Bool { rank >= Role.tutor.rank() }
pub fn is_student(rank: Int) -> Bool { is_let_in(rank) and not is_tutor(rank) }

// The rules and access.stet both use those three, so only this would notice a mistake in one.
claim every role: Role {
  is_let_in(role.rank()) == (role is not :waiting)
    and is_student(role.rank()) == (role is :student)
    and is_tutor(role.rank()) == (role is :tutor | :admin)
}

pub fn check_at_least(rank: Int, least: Role) {
  if rank < least.rank() { fail calls.forbidden("You aren't allowed to do that.") }
}
