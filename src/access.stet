// Who is calling, and which rows they may reach.

import json { Json }

// The library knows a role by its rank, and lets staff manage only those of a lower one.
pub table Role | rank: Int {
  member       | 0
  coordinator  | 1
  admin        | 2
}

pub Role is Json

pub fn role_with_rank(rank: Int) -> Role {
  Role.all.first_where(role => role.rank == rank) else panic("only a Role's rank is ever stored")
}
