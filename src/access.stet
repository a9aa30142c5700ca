// Who may do what. Each role includes those before it, and anyone who joins starts as an applicant,
// who may see nothing.
import json { Json }
import server/http { SignedIn, Staff }
import server/members { Members }
import server/verbs
import ./queries

// The server library saves a role as its rank, so a rank can't be changed.
pub const executive_rank = 1
pub const lead_rank = 2
pub const planner_rank = 3
pub const admin_rank = 4

pub table Role | rank: Int {
  applicant    | 0
  executive    | executive_rank
  lead         | lead_rank
  planner      | planner_rank
  admin        | admin_rank
}

pub Role is Json

pub fn role_of(rank: Int) -> Role {
  Role.all.first_where(role => role.rank == rank) else panic("only these ranks are given out")
}

pub data Person { id: Text, name: Text }

// This ignores case. It also finds an email address that nobody has confirmed, since a name grants
// nothing here until an admin gives its member a role.
pub fn member_named(people: Members, name: Str) -> Person? {
  people.any_by_name(name).map(member => Person { id: member.id, name: member.name })
}

// A project's present lead may keep it, whatever their role is.
pub fn may_lead(people: Members, person: Person, present: Person?) -> Bool {
  person == present or (people.get(person.id) is some(member) and member.role >= lead_rank)
}

// A route's caller, who has at least this rank, and whose query has no names but Q's.
pub check Caller<B, least, Q> { pub caller: B }

pub Caller<B: http.Verified<Text>, least, Q: http.Query> is verbs.Caller<Text> {
  role = least
  checks = []
  never_refuses = true

  fn enter(_by: B, request: http.Request) { queries.check_names<Q>(request) }

  fn admit(take by: B, _given: (), edit _tx: verbs.NoDatabase) -> Caller<B, least, Q> {
    Caller { caller: by }
  }
}

pub type Applicant = Caller<SignedIn<Text>, 0, queries.Empty>
pub type Reader<Q = queries.Empty> = Caller<SignedIn<Text>, executive_rank, Q>
pub type Lead = Caller<SignedIn<Text>, lead_rank, queries.Empty>
pub type Planner<Q = queries.Empty> = Caller<SignedIn<Text>, planner_rank, Q>
pub type Admin = Caller<Staff<Text>, admin_rank, queries.Empty>
