// Each account has one role, which is saved as its rank (`user.role`). An export that takes `Staff`
// in place of `User` is only for supervisors. access.stet says what the other roles may do.

// Whoever joins is a newcomer until a supervisor gives them another role.
pub type Role = newcomer | patrol | call_taker | supervisor

// The gap is for roles that are added later, since a saved rank can't change its meaning.
pub table Role.rank(self) -> Int {
  :newcomer   => 0
  :patrol     => 1
  :call_taker => 2
  :supervisor => 5
}

pub table with_rank(rank: Int) -> Role {
  1    => :patrol
  2    => :call_taker
  5    => :supervisor
  else => :newcomer
}

claim every role: Role { with_rank(role.rank()) == role }
