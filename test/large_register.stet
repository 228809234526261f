// Runs the built server on a large register, with the longest note going to the most regions, and
// kills it to see that the editions are really on the disk.
import exec
import json
import tasks
import web
import ./support/service { add_user, log_in, send, start, stop }

const company_count = 10_000
const rule_count = 2_000
const region_count = 250
const longest_body = 200_000
const longest_title = "Everything".pad_end(300, '.')
const period = `{"from":"2020-01-01"}`

// The companies form one tree under c0, in which each owns up to four others.
fn fill_register(compliance: web.Client) {
  for n in 0..region_count {
    _ = send(compliance, "PUT", "/regions/r{n}", json.object().put("name", "Region {n}"))
  }

  _ = tasks.map_index(company_count, max_tasks: 32, n => {
    company = json.object().put("name", "Firm {n} plc").texts("aliases", ["F{n}.L"])
    _ = send(compliance, "PUT", "/companies/c{n}", company)
  })

  _ = tasks.map_index(company_count - 1, max_tasks: 32, n => {
    link = json.object().put("owner", "c{n / 4}").put("company", "c{n + 1}").put("percent", 51)
    _ = send(compliance, "POST", "/links", link.raw("period", period))
  })

  // Each wording is required by ten rules.
  _ = tasks.map_index(rule_count, max_tasks: 32, n => {
    text = "Disclosure {n / 10}. " + "The bank has an interest in this company. ".repeat(5)
    rule = json.object().put("text", text).put("company", "c{n}").put("threshold", 50)
    _ = send(compliance, "POST", "/disclosure-rules", rule.raw("period", period))
  })
}

// Names only the companies at the bottom of the tree, so every rule is reached through ownership.
fn longest_note() -> Text {
  var body = ""
  for n in company_count / 4..company_count { body.add("Buy Firm {n} plc. ") }
  body.pad_end(longest_body, '.')
}

// Rules on every company. Each exclusion searches the whole note, so there are only a few of those,
// and every disclosure is still required.
fn rule_on_all(compliance: web.Client, id: Str) {
  _ = tasks.map_index(company_count, max_tasks: 32, n => {
    decision = if n < company_count / 4 {
      "reset"
    } else if n % 250 == 0 {
      "exclude"
    } else {
      "include"
    }

    ruling = json.object().put("version", 1).put("company", "c{n}").put("decision", decision)
    _ = send(compliance, "POST", "/reviews/{id}/rulings", ruling.put("reason", "x".repeat(300)))
  })

  findings = compliance.get("/reviews/{id}/findings").json()
  named = company_count * 3 / 4
  if findings.at("mentions").decode<List<Text>>().size != named - named / 250 {
    panic("the wrong companies count")
  }

  // Each is found by its full name and its short one.
  if findings.at("matches").decode<List<json.RawJson>>().size != named * 2 {
    panic("the matches are wrong")
  }
}

fn main() {
  var server = start()
  admin = log_in("root")
  compliance = add_user(admin, "cora", `"compliance"`)
  fill_register(compliance)
  analyst = add_user(admin, "ann", `"analyst"`)
  supervisor = add_user(admin, "sue", `"supervisor"`)
  client = add_user(admin, "ursula", `{"client":"r1"}`)

  quiet_period = json.object().put("kind", "quiet_period").put("company", "c0").put("threshold", 50)
  _ = send(
    compliance,
    "POST",
    "/restrictions",
    quiet_period.texts("regions", ["r0"]).raw("period", period),
  )

  note = send(
    analyst,
    "POST",
    "/notes",
    json.object().put("title", "Evrything").put("body", longest_note()),
  )
  id = note.at("id").text()
  _ = send(analyst, "PUT", "/notes/{id}/title", json.object().put("title", longest_title))

  began = Clock.monotonic()
  review = supervisor.get("/reviews/{id}").json()
  if review.at("clearance").item(0).at("status").text() != "held" { panic("r0 isn't held") }

  reviewed = Clock.monotonic()
  cleared = List.filled_by(region_count - 1, n => "r{n + 1}")
  _ = send(
    supervisor,
    "POST",
    "/reviews/{id}/release",
    json.object().put("version", 2).texts("regions", cleared),
  )
  Console.print("review: {reviewed - began}, release: {Clock.monotonic() - reviewed}")

  again = json.object().put("title", "Everything again").put("body", longest_note())
  ruled_id = send(analyst, "POST", "/notes", again).at("id").text()
  rule_on_all(compliance, ruled_id)
  to_cleared = json.object().put("version", 1).texts("regions", cleared)
  _ = send(supervisor, "POST", "/reviews/{ruled_id}/release", to_cleared)

  _ = exec.stop(server, :kill, 0s)
  server = start()
  for (released, title) in [(id, longest_title), (ruled_id, "Everything again")] {
    edition = client.get("/editions/{released}").json()
    if edition.at("title").text() != title { panic("the title is wrong") }
    if edition.at("body").text() != longest_note() { panic("the body is lost") }
    if edition.at("disclosures").decode<List<Text>>().size != rule_count / 10 {
      panic("the disclosures are wrong")
    }
  }

  stop(server)
}
