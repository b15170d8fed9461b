// Each account has one role, which is saved as its rank (`user.role`). An export that takes `Staff`
// in place of `User` refuses anyone below a maintainer.

// Whoever joins by themselves is a newcomer. If they began as a helper, any stranger could record a
// use in a public conversation, and then tick off the corrections that it needs.
pub type Role = newcomer | helper | maintainer | admin

// The gaps are for roles that are added later, since a saved rank can't change its meaning.
pub table Role.rank(self) -> Int {
  :newcomer   => 0
  :helper     => 1
  :maintainer => 3
  :admin      => 5
}

pub fn with_rank(rank: Int) -> Role {
  Role.all.filter(role => role.rank() <= rank).max_by(role => role.rank()) else :newcomer
}
