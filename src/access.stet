// The team's roles, and who may do what.
import json { Json }

// Each role includes those before it. The admin comes from the server's settings.
pub table Role    | rank: Int {
  developer       | 0
  release_manager | 1
  admin           | 2
}

pub Role is Json

pub fn role_with_rank(rank: Int) -> Role {
  Role.all.first_where(role => role.rank == rank) else panic("ranks only come from Role")
}
