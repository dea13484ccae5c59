// What an account is for. The library stores a role as its rank, so a rank must never change.
import json { Json }

pub table Role | rank: Int {
  researcher   | 0
  scheduler    | 1
  operator     | 2
  admin        | 3
}

pub Role is Json

pub fn of_rank(rank: Int) -> Role {
  claim result.rank == rank

  Role.all.first_where(role => role.rank == rank) else panic("an account's rank is that of a role")
}

pub fn operates(rank: Int) -> Bool { rank >= Role.operator.rank }

pub fn uploads(rank: Int) -> Bool { rank == Role.scheduler.rank or rank == Role.admin.rank }

// Saved accounts hold these numbers. They're written out again here, so that no edit to the table
// can give an account another role than it was saved with.
claim every role: Role {
  role.rank == match role {
    :researcher => 0
    :scheduler => 1
    :operator => 2
    :admin => 3
  }
}

// The routes and the rules on stored data both rest on these two.
claim every role: Role { operates(role.rank) == (role is :operator | :admin) }
claim every role: Role { uploads(role.rank) == (role is :scheduler | :admin) }
