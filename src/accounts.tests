import tasks
import server/scenarios { TestClient, anonymous, as_user, start }
import ./scenes { added, signed_in, new_user, restart, try_login, with_server }

with scenarios

test "only an administrator adds people" {
  with_server(() => {
    admin = signed_in("root")
    expect anonymous().post("/users", new_user("eve", "compliance")).status() == 401
    for role in ["analyst", "supervisor", "compliance"] {
      person = added(admin, role, role)
      expect person.post("/users", new_user("eve", "compliance")).status() == 403
    }

    expect admin.post("/users", new_user("eve", "boss")).status() == 400
    expect admin.post("/users", new_user("analyst", "compliance")).status() == 409
    expect try_login("eve", "eve password").status() == 401
  })
}

test "an account survives a crash, and logging out ends a session" {
  with_server(() => {
    _ = added(signed_in("root"), "ann", "analyst")
    restart()
    ann = signed_in("ann")
    expect ann.post("/logout", "").status() == 204
    expect ann.post("/logout", "").status() == 401
  })
}

test "someone who is disabled is shut out until they're enabled" {
  with_server(() => {
    admin = signed_in("root")
    ann = added(admin, "ann", "analyst")
    id = admin.get("/users").text_at("items.0.id")
    expect ann.post("/users/{id}/disable", "").status() == 403
    expect admin.post("/users/nobody/disable", "").status() == 404

    expect admin.post("/users/{id}/disable", "").status() == 204
    expect admin.get("/users").json_at("items.0.disabled") == "true"
    expect ann.post("/logout", "").status() == 401
    expect try_login("ann", "ann password").status() == 403

    expect admin.post("/users/{id}/enable", "").status() == 204
    expect try_login("ann", "ann password").status() == 200
  })
}

test "people choose their own password, and an administrator resets one that's forgotten" {
  with_server(() => {
    admin = signed_in("root")
    ann = added(admin, "ann", "analyst")
    expect ann.put("/password", `{"old_password":"a guess","password":"her own words"}`).status()
      == 403
    expect ann.put("/password", `{"old_password":"ann password","password":"her own words"}`)
        .status()
      == 200
    expect try_login("ann", "ann password").status() == 401
    expect try_login("ann", "her own words").status() == 200

    id = admin.get("/users").text_at("items.0.id")
    expect admin.put("/users/{id}/password", `{"password":"a fresh start"}`).status() == 204
    expect try_login("ann", "her own words").status() == 401
    expect try_login("ann", "a fresh start").status() == 200
  })
}

data Person { id: Text, client: TestClient }

fn person(name: Str) -> Person {
  login = try_login(name, "{name} password")
  Person { id: login.text_at("id"), client: as_user(name).with_login(login) }
}

fn restart_with(name: Str) {
  start(["ADMIN_NAME={name}", "ADMIN_PASSWORD={name} password"])
}

fn new_admin(name: Str) -> Person {
  restart_with(name)
  person(name)
}

type Action = disable | enable | reset

// Returns the reply's status.
fn Person.tries(self, action: Action, id: Str, password: Str = "a fresh start") -> Int {
  reply = match action {
    :disable | :enable => @client.post("/users/{id}/{action}", "")
    :reset => @client.put("/users/{id}/password", json.object().put("password", password).finish())
  }

  reply.status()
}

test "an administrator who has left is shut out by one that a restart adds" {
  with_server(() => {
    root = person("root")
    rita = new_admin("rita")
    for action in Action.all {
      expect root.tries(action, rita.id) == 403
      expect rita.tries(action, rita.id) == 403
    }

    expect rita.tries(:disable, root.id) == 204
    if each(false, true) { restart_with("root") }
    expect root.client.post("/users", new_user("eve", "compliance")).status() == 401
    expect try_login("root", "root password").status() == 403

    expect rita.tries(:enable, root.id) == 204
    expect person("root").tries(:disable, rita.id) == 403
  })
}

test "disabling an administrator leaves the accounts that they added working" {
  with_server(() => {
    root = person("root")
    cora = added(root.client, "cora", "compliance")
    expect new_admin("rita").tries(:disable, root.id) == 204
    expect cora.get("/restrictions").status() == 200
    expect try_login("cora", "cora password").status() == 200
  })
}

type AdminName = root | rita | sam | tom

// `by` and `on` count round the administrators that there are so far.
type Step = restart(AdminName) | act(by: u8, action: Action, on: u8)
type History = List<Step> where it.size <= 12

data Modeled { name: AdminName, person: Person, password: Text, is_disabled: Bool = false }

fn Modeled.new(name: AdminName) -> Modeled {
  Modeled { name, person: person(name.name), password: "{name} password" }
}

// Checks that their session has ended, and that they get another unless they're disabled.
fn Modeled.log_in_again(edit self) {
  expect @person.client.get("/users").status() == 401
  login = try_login(@name.name, @password)
  expect login.status() == if @is_disabled { 403 } else { 200 }
  if not @is_disabled { @person.client = as_user(@name.name).with_login(login) }
}

test "whatever has happened, an administrator manages just those added before them" (
  history: History,
) {
  set_time_limit(5m)
  with_server(() => {
    var admins: List<Modeled> = [Modeled(:root)]  // in the order that they were added
    for number, step in [Step.restart(:rita)] + history {
      match step {
        :restart(name) => {
          restart_with(name.name)
          if not admins.any(admin => admin.name == name) { admins.push(Modeled(name)) }
        }
        :act(by, action, on) => {
          (actor, target) = (by % admins.size, on % admins.size)
          password = "new password {number}"
          status = admins[actor].person.tries(action, admins[target].person.id, password)
          expect status
            == if admins[actor].is_disabled { 401 } else if target < actor { 204 } else { 403 }

          edit admin = admins[target]
          if status == 204 and (action is not :enable or admin.is_disabled) {
            match action {
              :disable => admin.is_disabled = true
              :enable => admin.is_disabled = false
              :reset => admin.password = password
            }

            admin.log_in_again()
          }
        }
      }

      for admin in admins {
        statuses = (
          admin.person.client.get("/users").status(),
          try_login(admin.name.name, admin.password).status(),
        )
        expect statuses == if admin.is_disabled { (401, 403) } else { (200, 200) }
      }
    }
  })
}

test "a restart with the name of another kind of account makes no administrator" {
  with_server(() => {
    root = person("root")
    _ = added(root.client, "ann", "analyst")
    restart_with("ann")
    expect signed_in("ann").get("/users").status() == 403
    expect new_admin("rita").tries(:disable, root.id) == 204
  })
}

test "when three administrators race to disable each other, the latest is left in control" {
  set_time_limit(5m)
  with_server(() => {
    admins = [person("root"), new_admin("rita"), new_admin("sam")]
    pairs = [(2, 0), (2, 1), (1, 0), (1, 2), (0, 2)]
    statuses = simulate(only: [], () => tasks.map_index(pairs.size, i => {
      (actor, target) = pairs[i]
      admins[actor].tries(:disable, admins[target].id)
    }))

    expect statuses[..2] == [204, 204]
    expect admins.map(admin => admin.client.get("/users").status()) == [401, 401, 200]
  })
}

test "administrators are listed apart from other accounts, even once they're disabled" {
  with_server(() => {
    root = person("root")
    cora = added(root.client, "cora", "compliance")
    rita = new_admin("rita")
    expect cora.get("/administrators").status() == 403
    expect root.client.get("/administrators").int_at("items.size") == 2

    expect rita.tries(:disable, root.id) == 204
    listed = rita.client.get("/administrators")
    for at, (id, name, disabled) in [(root.id, "root", true), (rita.id, "rita", false)] {
      expect listed.json_at("items.{at}")
        == json.object().put("id", id).put("name", name).put("disabled", disabled).finish()
    }

    expect rita.client.get("/users").int_at("items.size") == 1
  })
}

test "a page of administrators is full, whatever other accounts come between them" {
  names: List<Text> = ["root", "rita", "sam"]
  (limit, others) = (each(1..=4), each(0, 1, 5))
  with_server(() => {
    for name in names {
      admin = new_admin(name).client
      for n in 0..others { _ = added(admin, "{name}-{n}", "analyst") }
    }

    root = signed_in("root")
    var pages = List<List<Text>>(), cursor = ""
    loop {
      reply = root.get("/administrators?limit={limit}&cursor={cursor}")
      page = json.decode<Page<Administrator>>(reply.body)
      pages.push(page.items.map(admin => admin.name))
      cursor = page.next else break
    }

    expect pages == names.chunks(limit).map(chunk => copy chunk)
  })
}
