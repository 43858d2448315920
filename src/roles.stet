// Each account has one role, which is saved as its rank (`user.role`). An export that takes `Staff`
// in place of `User` refuses anyone below a manager. An admin is a manager who also gives roles.
import calls

pub type Role = member | manager | admin

// The gap is for roles that are added later, since a saved rank can't change its meaning.
pub table Role.rank(self) -> Int {
  :member  => 0
  :manager => 1
  :admin   => 5
}

pub fn with_rank(rank: Int) -> Role {
  Role.all.filter(role => role.rank() <= rank).max_by(role => role.rank()) else :member
}

pub fn is_manager(rank: Int) -> Bool { rank >= Role.manager.rank() }

pub fn check_is_admin(rank: Int) {
  if rank < Role.admin.rank() { fail calls.forbidden("Only an admin can give out roles.") }
}
