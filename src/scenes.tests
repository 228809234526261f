// Helpers for scenes, which run the real server on a simulated network, disk and clock. Each starts
// on Monday 2027-03-01, just after 09:00.
import json
import server/scenarios { Reply, TestClient, anonymous, as_user, kill, start }
import ./main

pub fn with_server(scene: fn()) {
  scenarios.run(main.main, settings: ["ADMIN_NAME=root", "ADMIN_PASSWORD=root password"], scene)
}

// Kills the server, and starts it again on the same data.
pub fn restart() {
  kill()
  start([])
}

pub fn refusal(reply: Reply) -> Text { "{reply.status()} {reply.text_at("error")}" }

pub fn try_login(name: Str, password: Str) -> Reply {
  anonymous().post("/login", json.object().put("name", name).put("password", password).finish())
}

pub fn signed_in(name: Str) -> TestClient {
  as_user(name).with_login(try_login(name, "{name} password"))
}

pub fn new_user(name: Str, role: Str) -> Text {
  json.object().put("name", name).put("password", "{name} password").put("role", role).finish()
}

pub fn added(admin: TestClient, name: Str, role: Str) -> TestClient {
  expect admin.post("/users", new_user(name, role)).status() == 201
  signed_in(name)
}

pub fn new_client(name: Str, region: Str) -> Text {
  json.object()
    .put("name", name)
    .put("password", "{name} password")
    .object("role", json.object().put("client", region))
    .finish()
}

// A bank that publishes in the regions "uk" and "us", with one person in each role.
pub data Bank {
  admin: TestClient,
  analyst: TestClient,
  supervisor: TestClient,
  compliance: TestClient,
  uk_client: TestClient,
  us_client: TestClient,
}

// Several banks can share a server, if each has its own `prefix` for its people and regions.
pub fn open_bank(prefix: Str = "") -> Bank {
  admin = signed_in("root")
  compliance = added(admin, "{prefix}cora", "compliance")
  expect compliance.put("/regions/{prefix}uk", `{"name":"United Kingdom"}`).status() == 201
  expect compliance.put("/regions/{prefix}us", `{"name":"United States"}`).status() == 201
  expect admin.post("/users", new_client("{prefix}ursula", "{prefix}uk")).status() == 201
  expect admin.post("/users", new_client("{prefix}sam", "{prefix}us")).status() == 201
  Bank {
    analyst: added(admin, "{prefix}ann", "analyst"),
    supervisor: added(admin, "{prefix}sue", "supervisor"),
    uk_client: signed_in("{prefix}ursula"),
    us_client: signed_in("{prefix}sam"),
    admin,
    compliance,
  }
}

pub fn with_bank(scene: fn(Bank)) { with_server(() => scene(open_bank())) }

// JSON for a period that's in force throughout any scene.
pub const ongoing = `{"from":"2027-01-01"}`

pub fn link(owner: Str, company: Str, percent: Str, period: Str = ongoing) -> Text {
  "\{\"owner\":\"{owner}\",\"company\":\"{company}\",\"percent\":{percent},\"period\":{period}}"
}

// Adds or replaces a company. It keeps its aliases, unless some list is given.
pub fn Bank.save_company(self, code: Str, name: Str, aliases: List<Text>? = none) -> Reply {
  var company = json.object().put("name", name)
  if aliases is some(sent) { company = company.put("aliases", sent) }
  reply = @compliance.put("/companies/{code}", company.finish())
  expect reply.text_at("name") == name
  reply
}

// Adds companies whose names are their codes.
pub fn Bank.add_companies(self, codes: [Str]) {
  for code in codes { expect @save_company(code, code).status() == 201 }
}

// Adds an entry to the register, and returns its own path.
pub fn Bank.record(self, path: Str, entry: Str) -> Text {
  reply = @compliance.post(path, entry)
  expect reply.status() == 201
  "{path}/{reply.text_at("id")}"
}

pub fn draft(title: Str, body: Str) -> Text {
  json.object().put("title", title).put("body", body).finish()
}

// Has the analyst submit a note for every region, and returns its id.
pub fn Bank.submit(self, body: Str) -> Text {
  @analyst.post("/notes", draft("Morning note", body)).text_at("id")
}

pub fn correction(title: Str) -> Text { json.object().put("title", title).finish() }

pub fn Bank.correct(self, id: Str, title: Str) -> Reply {
  @analyst.put("/notes/{id}/title", correction(title))
}

pub fn deal(company: Str, threshold: Int = 50, period: Str = ongoing) -> Text {
  restriction("confidential_deal", company, threshold, period)
    .put("reason", "Project Falcon")
    .finish()
}

pub fn quiet_period(company: Str, regions: List<Text>? = none, period: Str = ongoing) -> Text {
  restriction("quiet_period", company, 50, period).put("regions", regions).finish()
}

fn restriction(kind: Str, company: Str, threshold: Int, period: Str) -> json.Writer {
  json.object()
    .put("kind", kind)
    .put("company", company)
    .put("threshold", threshold)
    .raw("period", period)
}

pub fn disclosure(
  text: Str,
  company: Text? = none,
  threshold: Int? = none,
  regions: List<Text>? = none,
  period: Str = ongoing,
) -> Text {
  json.object()
    .put("text", text)
    .put("company", company)
    .put("threshold", threshold)
    .put("regions", regions)
    .raw("period", period)
    .finish()
}

// Returns the regions in which the supervisor sees a note held.
pub fn Bank.held_regions(self, id: Str) -> List<Text> {
  review = @supervisor.get("/reviews/{id}")
  var held = List<Text>()
  for i in 0..review.int_at("clearance.size") {
    if review.text_at("clearance.{i}.status") == "held" {
      held.push(review.text_at("clearance.{i}.region"))
    }
  }

  held
}

pub fn Bank.release(self, id: Str, regions: List<Text>, version: Int = 1) -> Reply {
  @supervisor.post(
    "/reviews/{id}/release",
    json.object().put("version", version).put("regions", regions).finish(),
  )
}

pub fn Bank.uk_disclosures(self, id: Str) -> Text {
  @uk_client.get("/editions/{id}").json_at("disclosures")
}

pub fn Bank.us_disclosures(self, id: Str) -> Text {
  @us_client.get("/editions/{id}").json_at("disclosures")
}

// Adds a note on a subsidiary of Acme that's out in the UK, and returns the id of one that's
// pending.
pub fn Bank.cover_bolt(self) -> Text {
  @add_companies(["acme", "bolt"])
  _ = @record("/links", link("acme", "bolt", "80"))
  _ = @record("/disclosure-rules", disclosure("We make a market.", "bolt"))
  expect @release(@submit("Hold Bolt."), ["uk"]).status() == 200
  @submit("Buy Bolt.")
}

// BP is found in every note that has "20bp".
pub fn with_bp_and_tesco(scene: fn(Bank)) {
  with_bank(bank => {
    _ = bank.save_company("bp", "BP p.l.c.")
    _ = bank.save_company("tesco", "Tesco PLC")
    _ = bank.record("/disclosure-rules", disclosure("We advise BP.", "bp"))
    _ = bank.record("/disclosure-rules", disclosure("We own Tesco.", "tesco"))
    scene(bank)
  })
}

pub fn Bank.findings(self, id: Str) -> Reply { @compliance.get("/reviews/{id}/findings") }

pub fn match_json(company: Str, name: Str, count: Int, quotes: List<Text>) -> Text {
  json.object()
    .put("company", company)
    .put("name", name)
    .put("count", count)
    .put("quotes", quotes)
    .finish()
}

// Returns each of a note's matches as "company: name".
pub fn Bank.matched(self, id: Str) -> List<Text> {
  findings = @findings(id)
  List.filled_by(findings.int_at("matches.size"), i => {
    "{findings.text_at("matches.{i}.company")}: {findings.text_at("matches.{i}.name")}"
  })
}

pub fn ruling(decision: Str, company: Str, version: Int = 1, reason: Str = "I read it.") -> Text {
  json.object()
    .put("version", version)
    .put("company", company)
    .put("decision", decision)
    .put("reason", reason)
    .finish()
}

pub fn Bank.rule(self, id: Str, decision: Str, company: Str, version: Int = 1) -> Reply {
  @compliance.post("/reviews/{id}/rulings", ruling(decision, company, version))
}
