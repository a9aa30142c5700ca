// Who may do what. Each role includes those before it, and anyone who joins starts as an applicant,
// who may see nothing.
import error
import json { Json }
import server/members { Members }
import server/verbs { HasRole }

// The server library saves a role as its rank, so a rank can't be changed.
pub const executive_rank = 1
pub const lead_rank = 2
pub const planner_rank = 3
pub const admin_rank = 4

pub table Role | rank: Int {
  applicant    | 0
  executive    | executive_rank
  lead         | lead_rank
  planner      | planner_rank
  admin        | admin_rank
}

pub Role is Json

pub fn role_of(rank: Int) -> Role {
  Role.all.first_where(role => role.rank == rank) else panic("only these ranks are given out")
}

pub data Person { id: Text, name: Text }

// This ignores case. It also finds an email address that nobody has confirmed, since a name grants
// nothing here until an admin gives its member a role.
pub fn member_named(people: Members, name: Str) -> Person? {
  people.any_by_name(name).map(member => Person { id: member.id, name: member.name })
}

// Finds the member whom a planner has named as a project's lead.
pub fn lead_named(people: Members, name: Str) -> Person {
  if member_named(people, name) is some(person) and can_lead(people, person) { return person }
  fail error.with_field(error.bad_request("isn't a member who can lead a project"), "lead")
}

pub fn can_lead(people: Members, person: Person) -> Bool {
  people.get(person.id) is some(member) and member.role >= lead_rank
}

pub type Reader = HasRole<Text, executive_rank>
pub type Lead = HasRole<Text, lead_rank>
pub type Planner = HasRole<Text, planner_rank>
