import server/scenarios { day, wait }
import ./scenes {
  deal, disclosure, draft, link, match_json, quiet_period, with_bank, with_bp_and_tesco,
}

with scenarios

test "a deal holds notes on the company and on what it controls" {
  with_bank(bank => {
    bank.add_companies(["parent", "acme", "bolt", "crux", "dune"])
    for (owner, company, percent) in [
      ("parent", "acme", "100"),
      ("acme", "bolt", "50"),
      ("bolt", "crux", "51"),
      ("acme", "dune", "49.9999"),
    ] {
      _ = bank.record("/links", link(owner, company, percent))
    }

    _ = bank.record("/restrictions", deal("acme", threshold: 50))
    for company in ["Acme", "Bolt", "Crux"] {
      expect bank.held_regions(bank.submit("Buy {company}.")) == ["uk", "us"]
    }

    for company in ["Parent", "Dune", "gold"] {
      expect bank.held_regions(bank.submit("Buy {company}.")) == []
    }

    in_title = bank.analyst.post("/notes", draft("Crux’s year", "Buy.")).text_at("id")
    expect bank.held_regions(in_title) == ["uk", "us"]
  })
}

test "a quiet period holds only its regions, and only on its days" {
  with_bank(bank => {
    bank.add_companies(["acme"])
    _ = bank.record(
      "/restrictions",
      quiet_period("acme", ["us"], `{"from":"2027-03-02","until":"2027-03-03"}`),
    )
    id = bank.submit("Buy Acme.")
    for is_quiet in [false, true, true, false] {
      expect bank.held_regions(id) == if is_quiet { ["us"] } else { [] }
      wait(day)
    }
  })
}

test "an alias that's added after a note was submitted counts" {
  with_bank(bank => {
    bank.add_companies(["acme"])
    _ = bank.record("/restrictions", deal("acme"))
    id = bank.submit("Buy ACM.L.")
    expect bank.held_regions(id) == []
    expect bank.save_company("acme", "Acme", ["ACM.L"]).status() == 200
    expect bank.held_regions(id) == ["uk", "us"]
  })
}

test "a supervisor sees the disclosures, and only compliance staff see why a note is held" {
  with_bank(bank => {
    bank.add_companies(["acme", "bolt"])
    _ = bank.record("/disclosure-rules", disclosure("Not advice."))
    path = bank.record("/restrictions", quiet_period("acme", ["us"]))
    id = bank.submit("Bolt over Acme.")

    review = bank.supervisor.get("/reviews/{id}")
    expect review.text_at("author") == "ann" and review.text_at("body") == "Bolt over Acme."
    expect review.json_at("clearance")
      == `[{"region":"uk","status":"cleared","disclosures":["Not advice."]},{"region":"us","status":"held"}]`
    expect bank.supervisor.get("/reviews/{id}/findings").status() == 403

    findings = bank.compliance.get("/reviews/{id}/findings")
    expect findings.json_at("mentions") == `["acme","bolt"]`
    expect "/restrictions/{findings.text_at("restrictions.0.id")}" == path
  })
}

test "findings list only the restrictions that hold one of the note's pending regions" {
  with_bank(bank => {
    bank.add_companies(["acme"])
    _ = bank.record("/restrictions", quiet_period("acme", ["us"]))
    uk_only = bank.analyst.post("/notes", `{"title":"Acme","body":"Buy.","regions":["uk"]}`)
    findings = bank.compliance.get("/reviews/{uk_only.text_at("id")}/findings")
    expect findings.body
      == `{"mentions":["acme"],"restrictions":[],`
        + `"matches":[{"company":"acme","name":"acme","count":1,"quotes":["Acme"]}]}`

    id = bank.submit("Buy Acme.")
    expect bank.release(id, ["uk"]).status() == 200
    _ = bank.record("/restrictions", quiet_period("acme", ["uk"]))
    half_out = bank.compliance.get("/reviews/{id}/findings")
    expect half_out.int_at("restrictions.size") == 1
    expect half_out.json_at("restrictions.0.regions") == `["us"]`

    expect bank.analyst.delete("/notes/{id}").status() == 204
    expect bank.compliance.get("/reviews/{id}/findings").json_at("restrictions") == "[]"
  })
}

test "the queue has pending notes, oldest first" {
  with_bank(bank => {
    first = bank.submit("Buy.")
    wait(1s)
    second = bank.submit("Sell.")
    queue = bank.supervisor.get("/reviews")
    expect queue.text_at("items.0.id") == first and queue.text_at("items.1.id") == second
    expect bank.supervisor.get("/reviews?status=released").int_at("items.size") == 0
  })
}

test "findings show what the search matched" {
  with_bp_and_tesco(bank => {
    body = "Tesco gains 20bp, then 50 BP."
    bp = match_json("bp", "BP", 2, [body, body])
    tesco = match_json("tesco", "Tesco", 1, [body])
    expect bank.findings(bank.submit(body)).json_at("matches") == "[{bp},{tesco}]"
  })
}

test "there's a match for each company and each different name, in order" {
  with_bp_and_tesco(bank => {
    _ = bank.save_company("bp", "BP p.l.c.", ["bp", "BP", "Amoco", "B.P.", "bp"])
    _ = bank.save_company("banco", "Banco Popular", ["BP"])
    id = bank.submit("Tesco over BP plc, by 20bp.")
    expect bank.matched(id)
      == ["banco: BP", "bp: B.P.", "bp: BP", "bp: BP p.l.c.", "bp: bp", "tesco: Tesco"]

    findings = bank.findings(id)
    for i, count in [2, 2, 2, 1, 2, 1] { expect findings.int_at("matches.{i}.count") == count }
  })
}

test "quotes are as the analyst typed them, with the title's first" {
  with_bp_and_tesco(bank => {
    _ = bank.save_company("ing", "ING Group")
    _ = bank.save_company("nestle", "Nestle SA")
    (title, body) = ("Growth in G7", "NESTLÉ's bank is I.N.G.")
    id = bank.analyst.post("/notes", draft(title, body)).text_at("id")
    ing = match_json("ing", "ING", 2, [title, body])
    nestle = match_json("nestle", "Nestle", 1, [body])
    expect bank.findings(id).json_at("matches") == "[{ing},{nestle}]"

    padded = bank.submit("{"x".repeat(50)} 50bp {"y".repeat(50)}")
    expect bank.findings(padded).json_at("matches.0")
      == match_json("bp", "BP", 1, ["{"x".repeat(37)} 50bp {"y".repeat(39)}"])

    longest = bank.findings(bank.submit("1bp ".repeat(50_000)))
    expect longest.int_at("matches.0.count") == 50_000
    expect longest.int_at("matches.0.quotes.size") == 50
  })
}
