// The proof leaves out the handlers, the sign-in and the other routes, and these scenes cover them.
// Each runs in two worlds that differ in one secret. The outsiders then try every route, and the
// test fails if they're sent anything different.
import server/scenarios { Reply, day, wait }
import server/two_worlds
import ./scenes {
  Bank, deal, disclosure, draft, link, open_bank, quiet_period, with_bank, with_server,
}

with scenarios

test "analysts, clients and administrators can't tell that there's a deal" {
  set_time_limit(5m)
  two_worlds.run(with_server, worlds => {
    bank = open_bank()
    id = bank.cover_bolt()
    _ = worlds.secretly(
      owner: bank.compliance,
      outsiders: [bank.analyst, bank.uk_client, bank.admin],
      () => bank.compliance.post("/restrictions", deal("acme")),
    )

    expect bank.analyst.put("/notes/{id}", draft("Acme", "Sell Bolt.")).status() == 200
    _ = bank.submit("Buy Acme.")
  })
}

test "a supervisor can't tell a deal from a quiet period" {
  set_time_limit(5m)
  two_worlds.run(with_server, worlds => {
    bank = open_bank()
    id = bank.cover_bolt()
    _ = worlds.secretly_either(
      owner: bank.compliance,
      outsiders: [bank.supervisor],
      () => bank.compliance.post("/restrictions", deal("acme")),
      () => bank.compliance.post("/restrictions", quiet_period("bolt")),
    )

    expect bank.release(id, ["uk"]).status() == 409
  })
}

test "a refused release leaves no trace for the analyst" {
  with_bank(bank => {
    id = bank.cover_bolt()
    awaiting_review = bank.analyst.get("/notes/{id}").body
    _ = bank.record("/restrictions", deal("acme"))
    expect bank.release(id, ["uk"]).text_at("error") == "held"
    expect bank.analyst.get("/notes/{id}").body == awaiting_review
  })
}

type Secret = deal_moved | deal_removed | target_entered | quiet_period

const just_today = `{"from":"2027-03-01","until":"2027-03-01"}`

fn Bank.carry_on(self, id: Str) {
  expect @analyst.get("/notes/{id}").text_at("status") == "pending"
  expect @correct(id, "Acme, Crux and Dune").status() == 200
  expect @analyst.put("/notes/{id}", draft("Crux", "Sell Bolt, and buy CRX.L.")).status() == 200
  expect @analyst.delete("/notes/{@submit("Buy Acme and Crux.")}").status() == 204
}

test "analysts and clients can't tell what has happened in the register" {
  set_time_limit(10m)
  secret = each(Secret.all)
  two_worlds.run(with_server, worlds => {
    bank = open_bank()
    cora = bank.compliance
    id = bank.cover_bolt()
    bank.add_companies(["dune"])
    path = bank.record("/restrictions", deal(if secret is :deal_removed { "acme" } else { "dune" }))
    _ = worlds.secretly(owner: cora, outsiders: [bank.analyst, bank.uk_client], () => match secret {
      :deal_moved => cora.put(path, deal("acme", threshold: 75))
      :deal_removed => cora.delete(path)
      :target_entered => {
        expect bank.save_company("crux", "Crux", ["CRX.L"]).status() == 201
        _ = bank.record("/links", link("crux", "acme", "100"))
        _ = bank.record("/disclosure-rules", disclosure("We advise Crux.", "crux", 50))
        cora.post("/restrictions", deal("crux"))
      }
      :quiet_period => cora.post("/restrictions", quiet_period("bolt", ["uk"]))
    })

    for outsider in [bank.analyst, bank.uk_client] {
      expect outsider.put(path, deal("bolt")).status() == 403
    }

    bank.carry_on(id)
  })
}

test "analysts and clients can't tell that a deal has lapsed" {
  set_time_limit(5m)
  two_worlds.run(with_server, worlds => {
    bank = open_bank()
    id = bank.cover_bolt()
    _ = worlds.secretly_either(
      owner: bank.compliance,
      outsiders: [bank.analyst, bank.uk_client],
      () => bank.compliance.post("/restrictions", deal("acme", period: just_today)),
      () => bank.compliance.post("/restrictions", deal("acme")),
    )

    wait(day)
    bank.carry_on(id)
  })
}

test "analysts, clients and administrators can't tell that a ruling has held or freed a note" {
  set_time_limit(10m)
  (decision, company) = each(("include", "dune"), ("exclude", "bolt"))
  two_worlds.run(with_server, worlds => {
    bank = open_bank()
    id = bank.cover_bolt()
    bank.add_companies(["dune"])
    _ = bank.record("/restrictions", deal(company))
    _ = worlds.secretly(
      owner: bank.compliance,
      outsiders: [bank.analyst, bank.uk_client, bank.admin],
      () => bank.rule(id, decision, company),
    )

    bank.carry_on(id)
  })
}

test "a supervisor can't tell a ruling from a quiet period" {
  set_time_limit(5m)
  two_worlds.run(with_server, worlds => {
    bank = open_bank()
    _ = bank.cover_bolt()
    bank.add_companies(["crux", "dune"])
    id = bank.submit("Buy Crux.")
    _ = bank.record("/restrictions", deal("dune"))
    _ = worlds.secretly_either(
      owner: bank.compliance,
      outsiders: [bank.supervisor],
      () => bank.rule(id, "include", "dune"),
      () => bank.compliance.post("/restrictions", quiet_period("crux")),
    )

    expect bank.release(id, ["uk"]).status() == 409
  })
}
