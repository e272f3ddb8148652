// Each account has one role, which is saved as its rank (`user.role`). An export that takes `Staff`
// in place of `User` refuses everyone but a head miller.

pub type Role = hand | head_miller

// The gap is for roles that are added later, since a saved rank can't change its meaning.
pub table Role.rank(self) -> Int {
  :hand        => 0
  :head_miller => 5
}

pub fn is_head_miller(rank: Int) -> Bool {
  // The rules and the mutations both call this, so only this claim would notice a mistake in it.
  claim result == (rank >= 5)

  rank >= Role.head_miller.rank()
}

pub fn with_rank(rank: Int) -> Role {
  if is_head_miller(rank) { :head_miller } else { :hand }
}
