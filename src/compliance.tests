import server/scenarios
import ./scenes { with_bank }

with scenarios

test "compliance staff keep companies and their aliases" {
  with_bank(bank => {
    cora = bank.compliance
    expect cora.get("/companies/acme").status() == 404
    expect cora.put("/companies/acme", `{"name":"Acme"}`).status() == 201
    expect cora.put("/companies/acme", `{"name":"Acme plc","aliases":["Acme"]}`).status() == 200

    saved = `{"code":"acme","name":"Acme plc","aliases":["Acme"]}`
    expect cora.get("/companies/acme").body == saved
    expect cora.get("/companies").json_at("items") == "[{saved}]"
  })
}

test "a name that could never be found is refused" {
  with_bank(bank => {
    for company in [
      `{"name":"--"}`,
      `{"name":"Acme","aliases":[""]}`,
      `{"name":"Acme","alias":["A"]}`,
    ] {
      expect bank.compliance.put("/companies/acme", company).status() == 400
    }
  })
}
