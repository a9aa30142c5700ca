// Who may do what. Each role includes those before it, and anyone who joins starts as an applicant,
// who may see nothing.
import json { Json }
import server/verbs { HasRole }

// The server library saves a role as its rank, so a rank can't be changed.
pub const executive_rank = 1
pub const lead_rank = 2
pub const planner_rank = 3
pub const admin_rank = 4

pub table Role | rank: Int {
  applicant    | 0
  executive    | executive_rank
  lead         | lead_rank
  planner      | planner_rank
  admin        | admin_rank
}

pub Role is Json

pub fn role_of(rank: Int) -> Role {
  Role.all.first_where(role => role.rank == rank) else panic("only these ranks are given out")
}

pub data Person { id: Text, name: Text }

pub type Reader = HasRole<Text, executive_rank>
pub type Planner = HasRole<Text, planner_rank>
