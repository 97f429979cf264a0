// Each account has one role, which is saved as its rank (`user.role`). A role may do all that the
// lower ones may.
pub type Role = curator | tester | admin

// The gap is for roles that are added later, since a saved rank can't change its meaning.
pub table Role.rank(self) -> Int {
  :curator => 0
  :tester  => 1
  :admin   => 5
}

pub fn with_rank(rank: Int) -> Role {
  Role.all.filter(role => role.rank() <= rank).max_by(role => role.rank()) else :curator
}

// Accounts are saved with these, and the claims about who may do what take their word for it.
expect Role.all.map(role => role.rank()) == [0, 1, 5]
