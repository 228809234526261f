import server/scenarios { anonymous, kill, start }
import ./scenes { added, signed_in, new_user, try_login, with_server }

with scenarios

test "only an administrator adds people" {
  with_server(() => {
    admin = signed_in("root")
    expect anonymous().post("/users", new_user("eve", "compliance")).status() == 401
    for role in ["analyst", "supervisor", "compliance"] {
      person = added(admin, role, role)
      expect person.post("/users", new_user("eve", "compliance")).status() == 403
    }

    expect admin.post("/users", new_user("eve", "boss")).status() == 400
    expect admin.post("/users", new_user("analyst", "compliance")).status() == 409
    expect try_login("eve", "eve password").status() == 401
  })
}

test "an account survives a crash, and logging out ends a session" {
  with_server(() => {
    _ = added(signed_in("root"), "ann", "analyst")
    kill()
    start([])
    ann = signed_in("ann")
    expect ann.post("/logout", "").status() == 204
    expect ann.post("/logout", "").status() == 401
  })
}
