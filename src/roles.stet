// Each account has one role, which is saved as its rank (`user.role`). An export that takes `Staff`
// in place of `User` is only for head guides.

pub type Role = guide | head_guide

// The gap is for roles that are added later, since a saved rank can't change its meaning.
pub table Role.rank(self) -> Int {
  :guide      => 0
  :head_guide => 5
}

pub fn with_rank(rank: Int) -> Role {
  if rank >= Role.head_guide.rank() { :head_guide } else { :guide }
}
