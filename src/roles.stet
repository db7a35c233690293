// Each account has one role, which is saved as its rank (`user.role`). access.stet says what each
// may do.

pub type Role = coach | researcher | admin

// The gap is for roles that are added later, since a saved rank can't change its meaning.
pub table Role.rank(self) -> Int {
  :coach      => 0
  :researcher => 1
  :admin      => 5
}

pub fn with_rank(rank: Int) -> Role {
  if rank >= Role.admin.rank() { return :admin }
  if rank >= Role.researcher.rank() { :researcher } else { :coach }
}
