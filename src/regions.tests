import server/scenarios
import ./scenes { new_client, with_bank }

with scenarios

test "compliance staff keep the regions, and everyone can list them" {
  with_bank(bank => {
    expect bank.compliance.put("/regions/uk", `{"name":"Britain"}`).status() == 200
    expect bank.compliance.put("/regions/UK", `{"name":"Britain"}`).status() == 404
    expect bank.compliance.put("/regions/eu", `{"name":" "}`).status() == 400
    for other in [bank.admin, bank.analyst, bank.supervisor, bank.uk_client] {
      expect other.put("/regions/eu", `{"name":"Europe"}`).status() == 403
    }

    first = bank.uk_client.get("/regions?limit=1")
    expect first.json_at("items") == `[{"code":"uk","name":"Britain"}]`
    expect bank.uk_client.get("/regions?cursor={first.text_at("next")}").body
      == `{"items":[{"code":"us","name":"United States"}],"next":null}`
  })
}

test "a client's region has to exist" {
  with_bank(bank => {
    expect bank.admin.post("/users", new_client("eve", "eu")).text_at("error") == "unknown_region"
  })
}

test "there's a limit on regions, which doesn't stop one being renamed" {
  with_bank(bank => {
    for n in 2..max_regions {
      expect bank.compliance.put("/regions/r{n}", `{"name":"R"}`).status() == 201
    }

    expect bank.compliance.put("/regions/extra", `{"name":"R"}`).status() == 409
    expect bank.compliance.put("/regions/uk", `{"name":"R"}`).status() == 200
  })
}
