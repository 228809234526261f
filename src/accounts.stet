// Accounts. Nobody joins by themselves: an administrator adds each person, with one role.
import json { Json }
import server/http { Anyone, Created, NoLimit, Reply, Request, Response, SignedIn }
import server/members
import server/verbs { Verbs }
import ./access { Admin }
import ./state { database, Role }

pub fn add_routes(edit router: http.Router<Text>) {
  router.write("POST /logout", log_out)

  // These hash a password, so they get a longer time limit.
  router.with(members.slow, group => {
    group.write("POST /login", log_in)
    group.write("POST /users", add_user)
  })
}

// server/members slows down anyone who guesses passwords.
fn log_in(_: Anyone<NoLimit>, request: Request) -> Response {
  members.log_in_by_name(request, database)
}

fn log_out(caller: SignedIn<Text>, request: Request) -> Response {
  members.log_out(request, caller, database)
}

data NewUser is Json { name: Text, password: Text, role: Role }
data User is Json { id: Text, name: Text, role: Role }

fn add_user(admin: Admin, request: Request, new: NewUser) -> Response {
  password = members.hash_password(new.password, database)
  database.write(request, admin, (state, tx) => {
    member = members.add_account(edit tx, new.name, password, database)
    state.roles.insert(member.id, new.role)
    Created(User { id: member.id, name: member.name, role: new.role }).respond()
  })
}
