// Each account has one role, which is saved as its rank (`user.role`). An export that takes `Staff`
// in place of `User` refuses everyone but a head of department.

pub table Role | label: Str {
  teacher      | "Teacher"
  head         | "Head of department"
}

// The gap is for roles that are added later, since a saved rank can't change its meaning.
pub table Role.rank(self) -> Int {
  :teacher => 0
  :head    => 5
}

pub fn with_rank(rank: Int) -> Role {
  if rank >= Role.head.rank() { :head } else { :teacher }
}
