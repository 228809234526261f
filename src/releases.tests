import tasks
import server/scenarios { day, wait }
import ./scenes { deal, disclosure, draft, link, quiet_period, refusal, restart, with_bank }

with scenarios

test "clearance is checked again at release" {
  with_bank(bank => {
    bank.add_companies(["acme", "bolt"])
    restriction = bank.record("/restrictions", deal("acme"))
    id = bank.submit("Buy Bolt.")
    expect bank.held_regions(id) == []

    _ = bank.record("/links", link("acme", "bolt", "75"))
    expect bank.release(id, ["uk"]).text_at("error") == "held"
    expect bank.analyst.get("/notes/{id}").text_at("status") == "pending"

    expect bank.compliance.delete(restriction).status() == 204
    expect bank.release(id, ["uk", "us"]).status() == 200
    expect bank.analyst.get("/notes/{id}").text_at("status") == "released"
    expect bank.supervisor.get("/reviews").int_at("items.size") == 0
    expect bank.supervisor.get("/reviews?status=released").text_at("items.0.id") == id
  })
}

test "a release goes by each entry as it was last replaced" {
  with_bank(bank => {
    cora = bank.compliance
    bank.add_companies(["acme", "bolt", "crux"])
    stake = bank.record("/links", link("acme", "crux", "60"))
    restriction = bank.record("/restrictions", deal("crux"))
    rule = bank.record("/disclosure-rules", disclosure("We own Crux.", "crux"))
    _ = bank.record("/disclosure-rules", disclosure("Not advice."))
    id = bank.submit("Buy Bolt.")

    expect cora.put(stake, link("acme", "bolt", "50")).status() == 200
    expect cora.put(restriction, deal("acme")).status() == 200
    expect cora.put(rule, disclosure("We own Bolt.", "bolt")).status() == 200
    if each(false, true) { restart() }

    expect bank.release(id, ["uk"]).text_at("error") == "held"
    expect bank.held_regions(bank.submit("Buy Crux.")) == []

    expect cora.put(stake, link("acme", "bolt", "49.9999")).status() == 200
    expect bank.release(id, ["uk"]).status() == 200
    expect bank.uk_disclosures(id) == `["We own Bolt.","Not advice."]`
  })
}

test "a release is all or nothing, and a held region can follow later" {
  with_bank(bank => {
    bank.add_companies(["acme"])
    _ = bank.record(
      "/restrictions",
      quiet_period("acme", ["us"], `{"from":"2027-03-01","until":"2027-03-01"}`),
    )
    id = bank.submit("Buy Acme.")
    expect bank.release(id, ["uk", "us"]).text_at("error") == "held"
    expect bank.release(id, ["uk"]).json_at("pending") == `["us"]`
    expect bank.release(id, ["uk"]).text_at("error") == "not_pending"
    expect bank.release(id, ["eu"]).text_at("error") == "not_pending"

    wait(day)
    expect bank.release(id, ["us"]).json_at("released") == `["uk","us"]`
  })
}

test "a supervisor releases only the version that they read" {
  with_bank(bank => {
    id = bank.submit("Buy.")
    expect bank.analyst.put("/notes/{id}", draft("Morning note", "Sell.")).status() == 200
    expect bank.release(id, ["uk"], version: 1).text_at("error") == "wrong_version"
    expect bank.release(id, ["uk"], version: 2).status() == 200
  })
}

test "a title that's corrected after its review has to be read again, and may bring a hold" {
  with_bank(bank => {
    bank.add_companies(["acme"])
    _ = bank.record("/restrictions", deal("acme"))
    id = bank.submit("Buy.")
    expect bank.correct(id, "Acme").int_at("version") == 2
    expect refusal(bank.release(id, ["uk"], version: 1)) == "409 wrong_version"
    expect refusal(bank.release(id, ["uk"], version: 2)) == "409 held"
  })
}

test "after a release, the analyst can only withdraw what's still pending" {
  with_bank(bank => {
    id = bank.submit("Buy.")
    expect bank.release(id, ["uk"]).status() == 200
    expect bank.analyst.put("/notes/{id}", draft("Morning note", "Sell.")).text_at("error")
      == "already_released"
    expect bank.analyst.delete("/notes/{id}").status() == 204
    expect bank.analyst.get("/notes/{id}").json_at("released") == `["uk"]`
    expect bank.release(id, ["us"]).text_at("error") == "not_pending"
    expect bank.analyst.delete("/notes/{id}").text_at("error") == "already_released"
  })
}

test "a revision with no regions is for all that exist, and withdrawing the rest ends its review" {
  with_bank(bank => {
    ann = bank.analyst
    id = ann.post("/notes", `{"title":"Note","body":"Buy.","regions":["uk"]}`).text_at("id")
    expect bank.compliance.put("/regions/eu", `{"name":"Europe"}`).status() == 201
    revised = ann.put("/notes/{id}", draft("Note", "Sell."))
    expect revised.int_at("version") == 2 and revised.json_at("pending") == `["eu","uk","us"]`

    expect bank.release(id, ["uk"], version: 2).status() == 200
    expect ann.delete("/notes/{id}").status() == 204
    note = ann.get("/notes/{id}")
    expect note.text_at("status") == "released"
    expect note.json_at("pending") == "[]" and note.json_at("released") == `["uk"]`
    expect bank.supervisor.get("/reviews?status=released").text_at("items.0.id") == id
    expect bank.supervisor.get("/reviews").json_at("items") == "[]"
  })
}

test "a note that's out everywhere refuses a release, a ruling and a title, and says why" {
  with_bank(bank => {
    bank.add_companies(["acme"])
    id = bank.submit("Buy.")
    expect bank.release(id, ["uk", "us"]).status() == 200

    again = bank.release(id, ["uk", "us"])
    expect refusal(again) == "409 not_pending"
    expect again.text_at("message") == "the note isn't pending in every one of those regions"

    for reply in [bank.rule(id, "include", "acme"), bank.correct(id, "Results")] {
      expect refusal(reply) == "409 not_pending"
      expect reply.text_at("message") == "the note isn't pending in any region"
    }

    for reply in [bank.release(id, ["uk"], version: 2), bank.rule(id, "include", "acme", 2)] {
      expect refusal(reply) == "409 wrong_version"
      expect reply.text_at("message") == "that isn't the note's latest version"
    }
  })
}

test "when two releases and a revision race, exactly one succeeds" {
  with_bank(bank => {
    id = bank.submit("Buy.")
    statuses = simulate(only: [], () => tasks.map_index(3, i => {
      if i == 0 {
        bank.analyst.put("/notes/{id}", draft("Morning note", "Sell.")).status()
      } else {
        bank.release(id, ["uk"]).status()
      }
    }))

    expect statuses.sorted() == [200, 409, 409]
    expect bank.analyst.get("/notes/{id}").text_at("body")
      == if statuses[0] == 200 { "Sell." } else { "Buy." }
  })
}

test "when a correction races a release, exactly one succeeds" {
  with_bank(bank => {
    id = bank.submit("Buy.")
    replies = simulate(only: [], () => tasks.map_index(2, i => {
      if i == 0 { bank.correct(id, "Evening note") } else { bank.release(id, ["uk"]) }
    }))

    if replies[0].status() == 200 {
      expect refusal(replies[1]) == "409 wrong_version"
    } else {
      expect refusal(replies[0]) == "409 already_released" and replies[1].status() == 200
      expect bank.uk_client.get("/editions/{id}").text_at("title") == "Morning note"
    }
  })
}
