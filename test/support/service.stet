// Starts and calls the built server. A script starts in an empty folder, with the program's path in
// PROGRAM and its address in URL.
import exec
import json
import settings
import web

// Starts the server, and waits until it says that it's ready.
pub fn start(admin: Setting = "root") -> exec.Child {
  program = settings.program("PROGRAM") else panic("PROGRAM isn't set")
  options = exec.Start {
    output: :pipe,
    settings: [
      exec.EnvVar { name: "ADMIN_NAME", value: admin },
      exec.EnvVar { name: "ADMIN_PASSWORD", value: "{admin} password" },
    ],
    overrides: exec.any_environment(),
  }

  :started(server) = exec.start(program, options) else panic("the server didn't start")
  if Exec.stream(server, :output)?.next() is none { panic("the server didn't start") }
  server
}

pub fn stop(server: exec.Child) {
  if exec.stop(server, :term, 10s) is not :exited(0) { panic("the server didn't stop cleanly") }
}

pub fn send(client: web.Client, method: Str, path: Url, take body: json.Writer) -> json.Doc {
  text = body.finish()
  client.request(path, web.Request { method, body: :json(text) }).json()
}

pub fn status_of(client: web.Client, method: Str, path: Url, body: Str = `{}`) -> Int {
  client.send(path, web.Request { method, body: :json(body) }).status()
    else panic("there was no reply")
}

fn credentials(name: Str) -> json.Writer {
  json.object().put("name", name).put("password", "{name} password")
}

pub fn log_in(name: Str) -> web.Client {
  url = settings.url("URL") else panic("URL isn't set")
  var client = web.Client { site: web.site(url) }
  token = send(client, "POST", "/login", credentials(name)).at("token").text()
  client.auth = web.bearer_from_secret(copy token, url)
  client
}

pub fn add_user(admin: web.Client, name: Str, role: Str) -> web.Client {
  _ = send(admin, "POST", "/users", credentials(name).raw("role", role))
  log_in(name)
}
