// What an account is for. The library stores a role as its rank, so a rank must never change.
// Every rank from an admin's up is an admin's. The higher ones are for those made at a start.
import json { Json }
import server/members { Member }

pub table Role | rank: Int {
  researcher   | 0
  scheduler    | 1
  operator     | 2
  admin        | 3
}

pub Role is Json

pub fn of_rank(rank: Int) -> Role {
  claim if rank >= 3 { result is :admin } else { result.rank == rank }

  if rank > Role.admin.rank { return :admin }
  Role.all.first_where(role => role.rank == rank) else panic("no rank is below 0")
}

// The rank for an admin who's made at this start.
pub fn rank_above(accounts: [Member]) -> Int {
  claim every account in accounts { result > account.role }
  claim every role: Role { result > role.rank }  // So nobody made through the API is their equal.

  var highest = Role.admin.rank
  for account in accounts { highest = max(highest, account.role) }
  highest + 1
}

pub fn operates(rank: Int) -> Bool { rank >= Role.operator.rank }

pub fn uploads(rank: Int) -> Bool { rank == Role.scheduler.rank or rank >= Role.admin.rank }

// Saved accounts hold these numbers. They're written out again here, so that no edit to the table
// can give an account another role than it was saved with.
claim every role: Role {
  role.rank == match role {
    :researcher => 0
    :scheduler => 1
    :operator => 2
    :admin => 3
  }
}

// The routes and the rules on stored data both rest on these two.
claim every role: Role { operates(role.rank) == (role is :operator | :admin) }
claim every role: Role { uploads(role.rank) == (role is :scheduler | :admin) }

claim every rank: Int {
  if rank >= 3 { operates(rank) and uploads(rank) }
}
