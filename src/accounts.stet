// Joining, logging in and out, and giving people their roles.
import error
import json { Json }
import server/account { Password }
import server/http { Anyone, NoLimit, Request, Response }
import server/members
import server/verbs { Verbs }
import ./access { Admin, Applicant, Planner, Role }
import ./paging { PageSize }
import ./state { database }

pub fn add_routes(edit router: http.Router<Text>) {
  router.write("POST /logout", log_out)
  router.read("GET /members", list)
  router.write("PUT /members/:id/role", set_role)

  // These hash a password, so they get a longer time limit.
  router.with(members.slow, group => {
    group.write("POST /join", join)
    group.write("POST /login", log_in)
    group.write("PUT /password", change_password)
  })
}

// server/members limits the rate of these two itself.
fn join(_: Anyone<NoLimit>, request: Request) -> Response {
  members.sign_up_by_name(request, database)
}

fn log_in(_: Anyone<NoLimit>, request: Request) -> Response {
  members.log_in_by_name(request, database)
}

fn log_out(applicant: Applicant, request: Request) -> Response {
  members.log_out(request, applicant.caller, database)
}

data NewPassword is Json { old_password: Password, password: Password }

// This ends all of the caller's sessions, and the reply has a new token.
fn change_password(applicant: Applicant, request: Request, new: NewPassword) -> Response {
  caller = applicant.caller
  members.new_password(request, caller, new.old_password, new.password, database, (_, member) => {
    member.to_response()
  })
}

data MemberView is Json { id: Text, name: Text, role: Role }
data MemberPage is Json { members: List<MemberView>, next: Text? }
data WantedMembers is http.Query { after: Text = "", limit: PageSize = paging.usual_size }

fn view(member: members.Member) -> MemberView {
  MemberView { id: member.id, name: member.name, role: access.role_of(member.role) }
}

// Planners need this list to choose a project's lead.
fn list(_: Planner<WantedMembers>, wanted: WantedMembers) -> MemberPage {
  page = database.members().list(wanted.after, wanted.limit)
  MemberPage { members: page.items.map(view), next: page.next }
}

data NewRole is Json { role: Role }

// An admin can't change their own role, so the last admin can't be lost. If two demote each other
// at once, the library refuses the second write, since its caller's role has been lowered.
fn set_role(admin: Admin, request: Request, id: Str, new: NewRole) -> Response {
  database.write(request, admin.caller, (_, tx) => {
    if id == tx.user_id {
      fail error.forbidden("An admin can't change their own role.", code: "outranked")
    }

    members.set_role(edit tx, id, new.role.rank, members.allowed_by_app(), database)
    http.json_of(200, view(error.found(tx.members.get(id))))
  })
}
