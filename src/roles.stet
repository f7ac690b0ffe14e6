// Each account has one role, which is saved as its rank (`user.role`). An export that takes `Staff`
// in place of `User` refuses anyone whose rank is below a teacher's.
import calls

pub type Role = pupil | teacher | lead_teacher

// The gap is for roles that you add later, since a saved rank can't change its meaning.
pub table Role.rank(self) -> Int {
  :pupil        => 0
  :teacher      => 1
  :lead_teacher => 5
}

pub fn with_rank(rank: Int) -> Role {
  Role.all.filter(role => role.rank() <= rank).max_by(role => role.rank()) else :pupil
}

pub fn check_at_least(rank: Int, least: Role) {
  if rank < least.rank() { fail calls.forbidden("You aren't allowed to do that.") }
}

pub fn is_teacher(rank: Int) -> Bool { rank >= Role.teacher.rank() }

// What claims mean by a teacher or a lead teacher. 1 is the rank that a teacher's account is saved
// with. It's written out, and not taken from `Role.rank` or `is_teacher`, so that a slip in those
// fails the proofs and doesn't change what they say.
pub spec fn has_teachers_rank(rank: Int) -> Bool { rank >= 1 }
