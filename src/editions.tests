import server/scenarios { wait }
import ./scenes { deal, disclosure, draft, link, with_bank }

with scenarios

test "clients read only what has been released to their region, newest first" {
  with_bank(bank => {
    (first, second) = (bank.submit("Buy."), bank.submit("Sell."))
    expect bank.uk_client.get("/editions/{first}").body == bank.uk_client.get("/editions/none").body

    expect bank.release(second, ["uk", "us"]).status() == 200
    wait(1s)
    expect bank.release(first, ["uk"]).status() == 200
    expect bank.uk_client.get("/editions/{first}").text_at("body") == "Buy."
    expect bank.us_client.get("/editions/{first}").status() == 404

    listed = bank.uk_client.get("/editions")
    expect listed.text_at("items.0.id") == first and listed.text_at("items.1.id") == second
    expect bank.us_client.get("/editions").int_at("items.size") == 1
  })
}

test "clients read the words that were reviewed, whatever the analyst does afterward" {
  with_bank(bank => {
    id = bank.submit("Buy.")
    expect bank.analyst.put("/notes/{id}", draft("Second thoughts", "Hold.")).status() == 200
    expect bank.release(id, ["uk"], version: 2).status() == 200
    released = bank.uk_client.get("/editions/{id}")
    expect released.text_at("title") == "Second thoughts" and released.text_at("body") == "Hold."

    expect bank.analyst.put("/notes/{id}", draft("Third thoughts", "Sell.")).status() == 409
    expect bank.analyst.delete("/notes/{id}").status() == 204
    expect bank.analyst.put("/notes/{id}", draft("Third thoughts", "Sell.")).status() == 409
    expect bank.uk_client.get("/editions/{id}").body == released.body
    expect bank.uk_client.get("/editions").text_at("items.0.title") == "Second thoughts"
  })
}

test "each region's edition has its own disclosures, once each" {
  with_bank(bank => {
    bank.add_companies(["acme", "bolt", "crux"])
    _ = bank.record("/links", link("acme", "bolt", "80"))
    for rule in [
      disclosure("Not advice."),
      disclosure("We make a market.", "acme", threshold: 50),
      disclosure("we make  a market.", "bolt"),
      disclosure("We lend to Acme.", "acme"),
      disclosure("We own Crux.", "crux"),
      disclosure("See FINRA 2241.", regions: ["us"]),
      disclosure("Expired.", period: `{"from":"2027-01-01","until":"2027-02-28"}`),
    ] {
      _ = bank.record("/disclosure-rules", rule)
    }

    id = bank.submit("Bolt, Bolt and BOLT.")
    expect bank.release(id, ["uk", "us"]).status() == 200
    expect bank.uk_disclosures(id) == `["Not advice.","We make a market."]`
    expect bank.us_disclosures(id) == `["Not advice.","We make a market.","See FINRA 2241."]`
  })
}

test "an edition has the disclosures of its release, and later rules and deals leave it alone" {
  with_bank(bank => {
    bank.add_companies(["acme"])
    id = bank.submit("Buy Acme.")
    expect bank.supervisor.get("/reviews/{id}").json_at("clearance.0.disclosures") == "[]"
    rule = bank.record("/disclosure-rules", disclosure("Not advice."))
    expect bank.release(id, ["uk"]).status() == 200
    released = bank.uk_client.get("/editions/{id}")
    expect released.json_at("disclosures") == `["Not advice."]`

    expect bank.compliance.delete(rule).status() == 204
    _ = bank.record("/restrictions", deal("acme"))
    expect bank.uk_client.get("/editions/{id}").body == released.body
    expect bank.release(id, ["us"]).text_at("error") == "held"
  })
}

test "a disclosure is attached even if the analyst typed it, and the body is left alone" {
  with_bank(bank => {
    bank.add_companies(["acme", "bolt"])
    _ = bank.record("/links", link("acme", "bolt", "100"))
    _ = bank.record("/disclosure-rules", disclosure("We advise Acme.", "acme", threshold: 50))
    id = bank.submit("Buy Bolt. We advise Acme.")
    expect bank.release(id, ["uk"]).status() == 200
    expect bank.uk_client.get("/editions/{id}").text_at("body") == "Buy Bolt. We advise Acme."
    expect bank.uk_disclosures(id) == `["We advise Acme."]`
  })
}

test "a rule that's reworded without its threshold no longer reaches a subsidiary" {
  with_bank(bank => {
    bank.add_companies(["acme", "bolt"])
    _ = bank.record("/links", link("acme", "bolt", "100"))
    rule = bank.record("/disclosure-rules", disclosure("We advise Acme.", "acme", threshold: 50))
    id = bank.submit("Buy Bolt.")
    expect bank.release(id, ["uk"]).status() == 200

    expect bank.compliance.put(rule, disclosure("We act for Acme.", "acme")).status() == 200
    expect bank.release(id, ["us"]).status() == 200
    expect bank.uk_disclosures(id) == `["We advise Acme."]`
    expect bank.us_disclosures(id) == "[]"
  })
}
