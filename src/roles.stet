// Each account has one role, which is saved as its rank (`user.role`). An export that takes `Staff`
// in place of `User` refuses anyone whose rank is below a manager's.

pub type Role = researcher | manager | admin

// Accounts are saved with these numbers, so none can change.
pub table Role.rank(self) -> Int {
  :researcher => 0
  :manager    => 1
  :admin      => 5
}

pub fn with_rank(rank: Int) -> Role {
  Role.all.filter(role => role.rank() <= rank).max_by(role => role.rank()) else :researcher
}
