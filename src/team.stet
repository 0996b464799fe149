// The team's accounts. Nobody joins by themselves, and customers need no account.
import error
import json { Json }
import server/account { Password }
import server/http { Anyone, Created, NoLimit, Reply, Request, Response, SignedIn, Staff }
import server/members { Member }
import server/verbs { Verbs }
import ./access { Role }
import ./state { database }

pub fn add_routes(edit router: http.Router<Text>) {
  router.write("POST /logout", log_out)
  router.read("GET /members", list)
  router.write("DELETE /members/:id", remove)

  // These hash a password, so they get a longer time limit.
  router.with(members.slow, group => {
    group.write("POST /login", log_in)
    group.write("POST /password", change_password)
    group.write("POST /members", add)
  })
}

data MemberResponse is Json { id: Text, name: Text, role: Role }

fn response_for(member: Member) -> MemberResponse {
  MemberResponse { id: member.id, name: member.name, role: access.role_with_rank(member.role) }
}

data Credentials is Json { name: Text, password: Password }

// server/members limits the rate of logins itself.
fn log_in(_: Anyone<NoLimit>, request: Request, sent: Credentials) -> Response {
  login = members.Login(sent.name, sent.password)
  members.log_in(request, login, database, (_, member) => http.json_of(200, response_for(member)))
}

fn log_out(caller: SignedIn<Text>, request: Request) -> Response {
  members.log_out(request, caller, database)
}

data PasswordChange is Json { old_password: Password, new_password: Password }

fn change_password(caller: SignedIn<Text>, request: Request, sent: PasswordChange) -> Response {
  members.new_password(
    request,
    caller,
    sent.old_password,
    sent.new_password,
    database,
    (_, member) => { http.json_of(200, response_for(member)) },
  )
}

data MembersResponse is Json { members: List<MemberResponse> }

fn list(_: SignedIn<Text>) -> MembersResponse {
  MembersResponse { members: database.members().list().items.map(response_for) }
}

// No request could remove an admin, so those come only from the server's settings.
table GivenRole   | team_role: Role {
  developer       | :developer
  release_manager | :release_manager
}

GivenRole is Json

data NewMember is Json { name: Text, password: Text, role: GivenRole }

fn add(caller: Staff<Text>, request: Request, new: NewMember) -> Response {
  // The library would let the caller give their own role.
  if new.role.team_role.rank >= caller.role {
    fail error.forbidden("only the admin adds a release manager")
  }

  password = members.hash_password(new.password, database)
  database.write(request, caller, (_, tx) => {
    role = new.role.team_role
    member = members.add_account(edit tx, new.name, password, database)
    members.set_role(edit tx, member.id, role.rank, members.as_staff(caller), database)
    Created(MemberResponse { id: member.id, name: member.name, role }).respond()
  })
}

// The library refuses unless the caller outranks the member. Their notes stay with the team.
fn remove(caller: Staff<Text>, request: Request, id: Str) -> Response {
  database.write(request, caller, (_, tx) => {
    members.remove_account(edit tx, id, members.as_staff(caller), database)
    http.empty(204)
  })
}
