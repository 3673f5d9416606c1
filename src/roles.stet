// Each account has one role, which is saved as its rank (`user.role`). An export that takes `Staff`
// in place of `User` refuses anyone whose rank is below a designer's.
import calls

pub type Role = leader | designer | admin

// The gap is for roles that you add later, since a saved rank can't change its meaning.
pub table Role.rank(self) -> Int {
  :leader   => 0
  :designer => 1
  :admin    => 5
}

// The rules compare ranks, and the accounts that are already saved have these.
claim Role.leader.rank() == 0 and Role.designer.rank() == 1 and Role.admin.rank() == 5

pub fn with_rank(rank: Int) -> Role {
  Role.all.filter(role => role.rank() <= rank).max_by(role => role.rank()) else :leader
}

pub fn check_at_least(rank: Int, least: Role) {
  if rank < least.rank() { fail calls.forbidden("You aren't allowed to do that.") }
}
