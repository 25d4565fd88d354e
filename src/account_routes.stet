// Logging in, and managing accounts. Nobody joins by themselves, since the drawings aren't public.
import error
import json { Json }
import server/account { Password }
import server/http { Anyone, Created, NoLimit, Reply, Request, Response, SignedIn, Staff }
import server/members
import server/verbs { Verbs }
import ./access { Role }
import ./state { database }

pub fn add_routes(edit router: http.Router<Text>) {
  router.write("POST /logout", log_out)
  router.read("GET /members", list)
  router.write("DELETE /members/:id", remove)

  // These hash a password, so they get a longer time limit.
  router.with(members.slow, group => {
    group.write("POST /login", log_in)
    group.write("PUT /me/password", change_password)
    group.write("POST /members", add)
  })
}

// server/members limits attempts itself.
fn log_in(_: Anyone<NoLimit>, request: Request) -> Response {
  members.log_in_by_name(request, database)
}

fn log_out(caller: SignedIn<Text>, request: Request) -> Response {
  members.log_out(request, caller, database)
}

data PasswordChange is Json { password: Password, new_password: Password }

fn change_password(caller: SignedIn<Text>, request: Request, given: PasswordChange) -> Response {
  members.new_password(
    request,
    caller,
    given.password,
    given.new_password,
    database,
    (_, member) => { http.json_of(200, member) },
  )
}

data MemberView is Json { id: Text, name: Text, role: Role }
data MemberList is Json { members: List<MemberView> }

fn list(_: Staff<Text>) -> MemberList {
  views = database.members().list().items.map(member => {
    role = access.role_at(member.role) else panic("every account is given a Role's level")
    MemberView { id: member.id, name: member.name, role }
  })

  MemberList { members: views }
}

// Nobody could remove another owner.
type BelowOwner = Int where it < Role.owner.level

data NewMember is Json { name: Text, password: Text, role: Role }

fn add(admin: Staff<Text>, request: Request, new: NewMember) -> Response {
  level = BelowOwner.of(new.role.level) else fail error.forbidden("An owner can't be added.")
  hash = members.hash_password(new.password, database)
  database.write(request, admin, (_, tx) => {
    member = members.add_account(edit tx, new.name, hash, database)
    members.set_role(edit tx, member.id, level, members.as_staff(admin), database)
    Created(MemberView { id: member.id, name: member.name, role: new.role }).respond()
  })
}

fn remove(admin: Staff<Text>, request: Request, id: Str) -> Response {
  database.write(request, admin, (_, tx) => {
    members.remove_account(edit tx, id, members.as_staff(admin), database)
    http.empty(204)
  })
}
