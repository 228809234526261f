import server/scenarios { kill, start, wait }
import ./scenes { added, ruling, with_bp_and_tesco }

with scenarios

fn restart() {
  kill()
  start([])
}

fn refusal(reply: scenarios.Reply) -> Text { "{reply.status()} {reply.text_at("error")}" }

test "a ruling says who made it and when, and an exclusion has its names" {
  with_bp_and_tesco(bank => {
    id = bank.submit("BP plc is up 20bp.")
    carl = added(bank.admin, "carl", "compliance")
    wait(2h)
    for (decision, names) in [
      ("include", ""),
      ("exclude", `"names":["BP","BP p.l.c."],`),
      ("reset", ""),
    ] {
      made = carl.post("/reviews/{id}/rulings", ruling(decision, "bp"))
      expect made.status() == 201 and made.text_at("at").starts_with("2027-03-01T11:0")
      expect made.body
        == "\{\"id\":{made.json_at("id")},\"note\":\"{id}\",\"version\":1,\"company\":\"bp\","
          + "\"decision\":\"{decision}\",\"reason\":\"I read it.\",{names}"
          + "\"by\":\"carl\",\"at\":{made.json_at("at")}}"
    }
  })
}

test "rulings outlast their note and a restart" {
  with_bp_and_tesco(bank => {
    id = bank.submit("Up 20bp.")
    made = ["include", "exclude", "reset"].map(decision => bank.rule(id, decision, "bp").body)
    expect bank.analyst.delete("/notes/{id}").status() == 204

    restart()
    expect bank.compliance.get("/rulings?note={id}").json_at("items") == "[{made.join(",")}]"
    expect bank.rule(id, "include", "bp").status() == 404
  })
}

test "rulings are listed oldest first, a page at a time, for all notes or for one" {
  with_bp_and_tesco(bank => {
    cora = bank.compliance
    ids = [bank.submit("Up."), bank.submit("Down.")]
    made = List.filled_by(6, n => bank.rule(ids[n % 2], "include", ["tesco", "bp"][n / 3]).body)
    for (query, first_page, second_page) in [
      ("limit=4", made[..4].join(","), made[4..].join(",")),
      ("limit=2&note={ids[1]}", "{made[1]},{made[3]}", made[5]),
    ] {
      page = cora.get("/rulings?{query}")
      expect page.json_at("items") == "[{first_page}]"
      expect cora.get("/rulings?{query}&cursor={page.text_at("next")}").body
        == "\{\"items\":[{second_page}],\"next\":null}"
    }

    for other in [bank.submit("Flat."), "unknown", ids[0][..8], "x".repeat(30_000)] {
      expect cora.get("/rulings?note={other}").body == `{"items":[],"next":null}`
    }
  })
}

test "other roles get 403, whether or not the note exists" {
  with_bp_and_tesco(bank => {
    for id in [bank.submit("Up 20bp."), "unknown"] {
      for person in [bank.analyst, bank.supervisor, bank.uk_client, bank.admin] {
        expect person.post("/reviews/{id}/rulings", ruling("exclude", "bp")).status() == 403
        expect person.get("/rulings?note={id}").status() == 403
      }
    }

    expect bank.compliance.get("/rulings").json_at("items") == "[]"
  })
}

test "a malformed ruling gets 400, and isn't listed" {
  with_bp_and_tesco(bank => {
    path = "/reviews/{bank.submit("Up 20bp.")}/rulings"
    for body in [
      ruling("exclude", "bp", reason: ""),
      ruling("exclude", "bp", reason: " \t\u{a0}"),
      ruling("exclude", "bp", reason: "é".repeat(150) + "."),
      `{"version":1,"company":"bp","decision":"exclude"}`,
      `{"company":"bp","decision":"exclude","reason":"Basis points."}`,
      `{"version":1,"company":"bp","decision":"exclude","reason":"Both.","names":["Aral","BP"]}`,
      ruling("ignore", "bp"),
    ] {
      expect bank.compliance.post(path, body).status() == 400
      expect bank.compliance.post("/reviews/unknown/rulings", body).status() == 400
    }

    expect bank.compliance.get("/rulings").json_at("items") == "[]"
    longest = ruling("exclude", "bp", reason: "é".repeat(150))
    expect bank.compliance.post(path, longest).status() == 201
  })
}

test "refusals come in order, and save nothing" {
  with_bp_and_tesco(bank => {
    id = bank.submit("Up 20bp.")
    expect refusal(bank.rule(id, "include", "shell")) == "400 unknown_company"
    expect refusal(bank.rule(id, "exclude", "tesco")) == "409 not_mentioned"

    expect bank.release(id, ["uk", "us"]).status() == 200
    for decision in ["include", "exclude", "reset"] {
      expect refusal(bank.rule(id, decision, "tesco")) == "409 not_pending"
      expect refusal(bank.rule(id, decision, "tesco", version: 2)) == "409 wrong_version"
      expect refusal(bank.rule(id, decision, "shell", version: 2)) == "400 unknown_company"
      expect bank.rule("x".repeat(4_000), decision, "shell", version: 2).status() == 404
    }

    expect bank.compliance.get("/rulings").json_at("items") == "[]"
  })
}
