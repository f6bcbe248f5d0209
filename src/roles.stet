// Each account has one role, which is saved as its rank (`user.role`). An export that takes `Staff`
// in place of `User` is only for managers.
pub type Role = worker | leader | manager

// The gap is for roles that are added later, since a saved rank can't change its meaning.
pub table Role.rank(self) -> Int {
  :worker  => 0
  :leader  => 1
  :manager => 5
}

pub table with_rank(rank: Int) -> Role {
  5..  => :manager
  1..  => :leader
  else => :worker
}

claim every role: Role { with_rank(role.rank()) == role }
