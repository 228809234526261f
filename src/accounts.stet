// Accounts. Nobody joins by themselves: an administrator adds each person, with one role.
import json { Json }
import server/account
import server/http { Anyone, Created, NoLimit, Reply, Request, Response, SignedIn }
import server/members { Member }
import server/verbs { Verbs }
import ./access { Admin }
import ./paging { Page, Wanted }
import ./state { admin_rank, database, Role }

pub fn add_routes(edit router: http.Router<Text>) {
  router.write("POST /logout", log_out)
  router.read("GET /users", list_users)
  router.read("GET /administrators", list_administrators)
  router.write("POST /users/:id/disable", disable)
  router.write("POST /users/:id/enable", enable)

  // These hash a password, so they get a longer time limit.
  router.with(members.slow, group => {
    group.write("POST /login", log_in)
    group.write("POST /users", add_user)
    group.write("PUT /password", change_password)
    group.write("PUT /users/:id/password", reset_password)
  })
}

// `members.as_staff` covers only those of a lower rank than the caller. So a new administrator can
// manage all the earlier ones, and none of those can manage the new one. A name that's already in
// use changes nothing.
pub fn add_admin_from_settings() {
  rank = rank_above(database.members().list().items)
  members.add_admin_from_env("ADMIN_NAME", "ADMIN_PASSWORD", database, role: rank)
}

fn rank_above(everyone: [Member]) -> Int {
  claim result >= admin_rank
  claim every member in everyone { result > member.role }

  var rank = admin_rank
  for member in everyone { rank = max(rank, member.role + 1) }
  rank
}

// server/members slows down anyone who guesses passwords.
fn log_in(_: Anyone<NoLimit>, request: Request) -> Response {
  members.log_in_by_name(request, database)
}

fn log_out(caller: SignedIn<Text>, request: Request) -> Response {
  members.log_out(request, caller, database)
}

data NewUser is Json { name: Text, password: Text, role: Role }
data User is Json { id: Text, name: Text, role: Role, disabled: Bool = false }

fn add_user(admin: Admin, request: Request, new: NewUser) -> Response {
  password = members.hash_password(new.password, database)
  database.write(request, admin, (state, tx) => {
    if new.role is :client(region) { state.check_regions("role", [region]) }
    member = members.add_account(edit tx, new.name, password, database)
    state.roles.insert(member.id, new.role)
    Created(User { id: member.id, name: member.name, role: new.role }).respond()
  })
}

// Administrators have no role, and aren't listed.
fn list_users(_: Admin, wanted: Wanted) -> Page<User> {
  page = database.members().list(wanted.cursor, wanted.limit)
  state = database.state()
  users = page.items.filter_map(member => {
    role = try state.roles.get(member.id)
    User { id: member.id, name: member.name, role, disabled: member.disabled }
  })

  Page { items: users, next: page.next }
}

data Administrator is Json { id: Text, name: Text, disabled: Bool }

// Administrators are few and far between, so a page passes as many accounts as it takes to fill it.
fn list_administrators(_: Admin, request: Request, wanted: Wanted) -> Page<Administrator> {
  everyone = database.members()
  request.compute(() => {
    var items = List<Administrator>()
    for passed, member in everyone.list(wanted.cursor).items {
      if member.role < admin_rank { continue }
      if items.size == wanted.limit {
        return Page { items, next: everyone.list(wanted.cursor, limit: passed).next }
      }

      items.push(Administrator { id: member.id, name: member.name, disabled: member.disabled })
    }

    Page { items, next: none }
  })
}

fn disable(admin: Admin, request: Request, id: Str) -> Response {
  database.write(request, admin, (_, tx) => {
    members.disable(edit tx, id, members.as_staff(admin), database)
    http.empty(204)
  })
}

fn enable(admin: Admin, request: Request, id: Str) -> Response {
  database.write(request, admin, (_, tx) => {
    members.enable(edit tx, id, members.as_staff(admin), database)
    http.empty(204)
  })
}

data PasswordChange is Json { old_password: account.Password, password: account.Password }

// This ends all of the caller's sessions, and the response has the token of a new one.
fn change_password(caller: SignedIn<Text>, request: Request, change: PasswordChange) -> Response {
  members.new_password(
    request,
    caller,
    change.old_password,
    change.password,
    database,
    (_, member) => { member.to_response() },
  )
}

data PasswordReset is Json { password: Text }

fn reset_password(admin: Admin, request: Request, id: Str, reset: PasswordReset) -> Response {
  password = members.hash_password(reset.password, database)
  database.write(request, admin, (_, tx) => {
    members.set_password(edit tx, id, password, members.as_staff(admin), database)
    http.empty(204)
  })
}
