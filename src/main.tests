// Scenes about the whole server: who may call what, and what survives a failure.
import json
import tasks
import server/access_test { Customer }
import server/request_search
import server/scenarios { TestClient, anonymous }
import ./scenes { deal, disclosure, link, ongoing, open_bank, quiet_period, with_bank, with_server }

with scenarios

test "each route refuses every role but its own" {
  with_bank(bank => {
    (admin, analyst, supervisor, compliance, client) =
      (bank.admin, bank.analyst, bank.supervisor, bank.compliance, bank.uk_client)
    everyone = [admin, analyst, supervisor, compliance, client]
    var routes: List<(Text, Text, List<TestClient>)> = [
      ("GET POST", "/users", [admin]),
      ("GET", "/administrators", [admin]),
      ("POST", "/users/x/disable", [admin]),
      ("POST", "/users/x/enable", [admin]),
      ("PUT", "/users/x/password", [admin]),
      ("GET", "/regions", copy everyone[..]),
      ("PUT", "/regions/x", [compliance]),
      ("GET", "/companies", [compliance]),
      ("GET PUT", "/companies/x", [compliance]),
      ("GET POST", "/notes", [analyst]),
      ("GET PUT DELETE", "/notes/x", [analyst]),
      ("PUT", "/notes/x/title", [analyst]),
      ("GET", "/reviews", [supervisor, compliance]),
      ("GET", "/reviews/x", [supervisor, compliance]),
      ("GET", "/reviews/x/findings", [compliance]),
      ("POST", "/reviews/x/rulings", [compliance]),
      ("GET", "/rulings", [compliance]),
      ("POST", "/reviews/x/release", [supervisor]),
      ("GET", "/editions", [client]),
      ("GET", "/editions/x", [client]),
    ]

    for path in ["/links", "/restrictions", "/disclosure-rules"] {
      routes.push(("GET POST", path, [compliance]))
      routes.push(("PUT DELETE", "{path}/x", [compliance]))
    }

    for (methods, path, allowed) in routes {
      for method in methods.words() {
        expect anonymous().call(method, path, "").status() == 401
        for person in everyone {
          is_refused = person.call(method, path, "").status() == 403
          expect is_refused == not allowed.any(one => one.name == person.name)
        }
      }
    }
  })
}

// The longest JSON for an ASCII text, with every character escaped.
fn escaped(text: Str) -> Text {
  "\"" + text.bytes.map(byte => `\u` + byte.hex(4)).join("") + "\""
}

fn escaped_list(texts: [Text]) -> Text { "[" + texts.map(text => escaped(text)).join(",") + "]" }

test "the largest entry, note, correction and release are accepted, however their JSON is escaped" {
  set_time_limit(120s)
  codes = List.filled_by(248, n => n.zero_pad(64))  // With the bank's two, that makes 250.
  (regions, label) = (escaped_list(codes), escaped("a".repeat(300)))
  aliases = escaped_list(List.filled_by(200, n => n.zero_pad(300)))
  with_bank(bank => {
    cora = bank.compliance
    for code in codes {
      expect cora.put("/regions/{code}", "\{\"name\":{label}}").status() == 201
    }

    company =
      json.object().raw("name", label).raw("aliases", aliases).raw("former_names", aliases).finish()
    expect cora.put("/companies/{codes[0]}", company).status() == 201

    for (path, fields) in [
      ("/restrictions", "\"kind\":\"quiet_period\",\"reason\":{label}"),
      ("/disclosure-rules", "\"text\":{escaped("b".repeat(10_000))}"),
    ] {
      scope = "\"company\":{escaped(codes[0])},\"threshold\":50,\"regions\":{regions}"
      _ = bank.record(path, "\{{fields},{scope},\"period\":{ongoing}}")
    }

    note = json.object()
      .raw("title", escaped("c".repeat(300)))
      .raw("body", escaped("d".repeat(200_000)))
      .raw("regions", regions)
      .finish()
    id = bank.analyst.post("/notes", note).text_at("id")
    correction = json.object().raw("title", escaped("e".repeat(300))).finish()
    expect bank.analyst.put("/notes/{id}/title", correction).status() == 200
    release = json.object().put("version", 2).raw("regions", regions).finish()
    expect bank.supervisor.post("/reviews/{id}/release", release).status() == 200
  })
}

// This runs many times, with a crash, a power loss, a full disk or a failed sync at each step.
test "whatever fails, an acknowledged deal holds, and a release is whole or absent" {
  set_time_limit(5m)
  with_bank(bank => {
    id = bank.cover_bolt()
    replies = simulate(() => tasks.map_index(2, i => {
      if i == 0 {
        bank.compliance.post("/restrictions", deal("acme"))
      } else {
        bank.release(id, ["uk", "us"])
      }
    }))

    if replies[0].end is :status(201) {
      expect bank.held_regions(bank.submit("Bolt")) == ["uk", "us"]
    }

    is_released = bank.analyst.get("/notes/{id}").text_at("status") == "released"
    if replies[1].end is :status(200) { expect is_released }
    if replies[1].end is :status(409) { expect not is_released }
    for client in [bank.uk_client, bank.us_client] {
      edition = client.get("/editions/{id}")
      expect edition.status() == if is_released { 200 } else { 404 }
      if is_released {
        expect edition.json_at("disclosures") == `["We make a market."]`
      }
    }
  })
}

// A search adds several customers to one server. Here each is another team at the same bank.
fn set_up_team(name: Str) -> Customer {
  bank = open_bank(prefix: "{name}-")
  regions: List<Text> = ["{name}-uk", "{name}-us"]
  (parent, child) = ("{name}-parent", "{name}-child")
  bank.add_companies([parent, child])
  _ = bank.record("/links", link(parent, child, "50"))
  _ = bank.record("/disclosure-rules", disclosure("We own some.", parent, 50))
  expect bank.release(bank.submit("Hold {child}."), regions).status() == 200
  _ = bank.record("/restrictions", quiet_period(parent, regions))
  held = bank.submit("Buy {child}.")
  expect bank.release(held, regions).status() == 409
  expect bank.rule(held, "include", parent).status() == 201
  Customer { people: [bank.admin, bank.compliance, bank.supervisor, bank.analyst, bank.uk_client] }
}

// This sends thousands of generated requests, and fails if one breaks a rule in `State.rules`,
// causes a panic or gets a 500.
test "no sequence of requests breaks a rule" (seed: request_search.Seed) {
  set_time_limit(5m)
  request_search.run(with_server, seed, set_up_team)
}
