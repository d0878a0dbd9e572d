// Each account has one role, which is saved as its rank (`user.role`). The server library's `Staff`
// means whoever runs an app, so here an export that takes one is for officers and admins.
import calls

// Each role may do all that the ones before it may.
pub type Role = staff | officer | admin

// The gap is for roles that are added later, since a saved rank can't change its meaning.
pub table Role.rank(self) -> Int {
  :staff   => 0
  :officer => 1
  :admin   => 5
}

pub fn with_rank(rank: Int) -> Role {
  Role.all.filter(role => role.rank() <= rank).max_by(role => role.rank()) else :staff
}

pub fn is_admin(rank: Int) -> Bool { rank >= Role.admin.rank() }

pub fn check_at_least(rank: Int, least: Role) {
  if rank < least.rank() { fail calls.forbidden("You aren't allowed to do that.") }
}
