// Each account has one role, which is saved as its rank (`user.role`). An export that takes `Staff`
// in place of `User` is only for stewards. Whether someone is a resident or the owner isn't a role,
// since it can never change: see `Side` in roll.stet.

pub type Role = member | steward

// The gap is for roles that are added later, since a saved rank can't change its meaning.
pub table Role.rank(self) -> Int {
  :member  => 0
  :steward => 5
}

pub fn is_steward(rank: Int) -> Bool { rank >= Role.steward.rank() }

// The rules and the code both call `is_steward`, so only this would notice a mistake in it.
claim every role: Role { is_steward(role.rank()) == (role is :steward) }
