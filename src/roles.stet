// Each account has one role, which is saved as its rank (`user.role`). Anyone may own an appliance,
// and the staff's roles add duties to that.
pub type Role = owner | technician | clerk | manager

// The gap is for roles that are added later, since a saved rank can't change its meaning.
pub table Role.rank(self) -> Int {
  :owner      => 0
  :technician => 1
  :clerk      => 2
  :manager    => 5
}

pub fn with_rank(rank: Int) -> Role {
  Role.all.first_where(role => role.rank() == rank) else :owner
}

// To `serve` is to see every appliance and repair, and to help their owners.
pub type Duty = serve | sell | repair | manage

table Role.has(self, duty: Duty) -> Bool {
  :manager    | _                 => true
  :clerk      | :serve or :sell   => true
  :technician | :serve or :repair => true
  _           | _                 => false
}

pub fn may(rank: Int, duty: Duty) -> Bool {
  claim if rank == Role.owner.rank() { not result }

  // This is the table in NOTES.md. The ranks are written out, since they're saved in accounts.
  claim result == match duty {
    :serve => rank is 1 | 2 | 5
    :sell => rank is 2 | 5
    :repair => rank is 1 | 5
    :manage => rank == 5
  }

  with_rank(rank).has(duty)
}

expect Role.all.map(role => role.rank()) == [0, 1, 2, 5]
