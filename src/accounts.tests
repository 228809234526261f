import server/scenarios { anonymous, kill, start }
import ./scenes { added, signed_in, new_user, try_login, with_server }

with scenarios

test "only an administrator adds people" {
  with_server(() => {
    admin = signed_in("root")
    expect anonymous().post("/users", new_user("eve", "compliance")).status() == 401
    for role in ["analyst", "supervisor", "compliance"] {
      person = added(admin, role, role)
      expect person.post("/users", new_user("eve", "compliance")).status() == 403
    }

    expect admin.post("/users", new_user("eve", "boss")).status() == 400
    expect admin.post("/users", new_user("analyst", "compliance")).status() == 409
    expect try_login("eve", "eve password").status() == 401
  })
}

test "an account survives a crash, and logging out ends a session" {
  with_server(() => {
    _ = added(signed_in("root"), "ann", "analyst")
    kill()
    start([])
    ann = signed_in("ann")
    expect ann.post("/logout", "").status() == 204
    expect ann.post("/logout", "").status() == 401
  })
}

test "someone who is disabled is shut out until they're enabled" {
  with_server(() => {
    admin = signed_in("root")
    ann = added(admin, "ann", "analyst")
    id = admin.get("/users").text_at("items.0.id")
    expect ann.post("/users/{id}/disable", "").status() == 403
    expect admin.post("/users/nobody/disable", "").status() == 404

    expect admin.post("/users/{id}/disable", "").status() == 204
    expect admin.get("/users").json_at("items.0.disabled") == "true"
    expect ann.post("/logout", "").status() == 401
    expect try_login("ann", "ann password").status() == 403

    expect admin.post("/users/{id}/enable", "").status() == 204
    expect try_login("ann", "ann password").status() == 200
  })
}

test "people choose their own password, and an administrator resets one that's forgotten" {
  with_server(() => {
    admin = signed_in("root")
    ann = added(admin, "ann", "analyst")
    expect ann.put("/password", `{"old_password":"a guess","password":"her own words"}`).status()
      == 403
    expect ann.put("/password", `{"old_password":"ann password","password":"her own words"}`)
        .status()
      == 200
    expect try_login("ann", "ann password").status() == 401
    expect try_login("ann", "her own words").status() == 200

    id = admin.get("/users").text_at("items.0.id")
    expect admin.put("/users/{id}/password", `{"password":"a fresh start"}`).status() == 204
    expect try_login("ann", "her own words").status() == 401
    expect try_login("ann", "a fresh start").status() == 200
  })
}
