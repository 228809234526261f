import server/scenarios
import ./scenes { with_bank }

with scenarios

test "a page has 50 items, unless it asks for 1 to 200" {
  with_bank(bank => {
    bank.add_companies(["acme"])
    for _ in 0..51 {
      expect bank.rule(bank.submit("Buy."), "include", "acme").status() == 201
    }

    for (reader, path) in [
      (bank.analyst, "/notes"),
      (bank.supervisor, "/reviews"),
      (bank.compliance, "/rulings"),
    ] {
      first = reader.get(path)
      expect first.int_at("items.size") == 50
      last = reader.get("{path}?cursor={first.text_at("next")}")
      expect last.int_at("items.size") == 1 and last.json_at("next") == "null"

      expect reader.get("{path}?limit=200").int_at("items.size") == 51
      for limit in [0, 201] { expect reader.get("{path}?limit={limit}").status() == 400 }
    }
  })
}
