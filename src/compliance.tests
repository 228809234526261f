import tasks
import server/scenarios
import ./scenes { Bank, deal, disclosure, link, quiet_period, refusal, restart, with_bank }

with scenarios

test "compliance staff keep companies and their aliases" {
  with_bank(bank => {
    cora = bank.compliance
    expect cora.get("/companies/acme").status() == 404
    expect cora.put("/companies/acme", `{"name":"Acme"}`).status() == 201
    expect cora.put("/companies/acme", `{"name":"Acme plc","aliases":["Acme"]}`).status() == 200

    saved = `{"code":"acme","name":"Acme plc","aliases":["Acme"],"former_names":["Acme"],`
      + `"shorten":true,"short_name":"Acme"}`
    expect cora.get("/companies/acme").body == saved
    expect cora.get("/companies").json_at("items") == "[{saved}]"
  })
}

test "every reply that shows a company says whether it's shortened, and to what" {
  (company, ending) = each(
    (`{"name":"Tesco PLC"}`, `"shorten":true,"short_name":"Tesco"}`),
    (`{"name":"Tesco PLC","shorten":false}`, `"shorten":false}`),
    (`{"name":"Visa","aliases":["Visa Inc."]}`, `"shorten":true}`),
  )

  with_bank(bank => {
    cora = bank.compliance
    saved = cora.put("/companies/x", company).body
    expect saved.ends_with(ending)
    expect cora.get("/companies/x").body == saved
    expect cora.get("/companies").json_at("items") == "[{saved}]"
  })
}

test "a company has no short name for as long as shorten is false" {
  with_bank(bank => {
    cora = bank.compliance
    expect cora.put("/companies/next", `{"name":"Next plc","shorten":false}`).status() == 201
    _ = bank.record("/restrictions", deal("next"))
    (on_rates, on_next) = (bank.submit("Rates rise next year."), bank.submit("Buy Next plc."))
    if each(false, true) { scenarios.start([]) }  // Unlike `restart`, this stops it cleanly.
    expect bank.held_regions(on_rates) == []
    expect bank.held_regions(on_next) == ["uk", "us"]

    expect cora.put("/companies/next", `{"name":"Next plc"}`).status() == 200
    expect bank.held_regions(on_rates) == ["uk", "us"]
    expect bank.held_regions(on_next) == ["uk", "us"]
  })
}

test "a deal holds a note on a company's old name, until that's removed" {
  with_bank(bank => {
    cora = bank.compliance
    expect bank.save_company("x", "Royal Mail plc", ["RMG"]).json_at("former_names") == "[]"
    _ = bank.record("/restrictions", deal("x"))
    id = bank.submit("Buy Royal Mail")
    expect bank.held_regions(id) == ["uk", "us"]

    name = `{"name":"International Distribution Services plc",`
    for _ in 0..2 {
      reply = cora.put("/companies/x", name + `"aliases":["IDS"]}`)
      expect reply.json_at("aliases") == `["IDS"]`
      expect reply.json_at("former_names") == `["Royal Mail plc","Royal Mail"]`
      if each(false, true) { restart() }
      expect cora.get("/companies/x").body == reply.body
      expect bank.held_regions(id) == ["uk", "us"] and bank.matched(id) == ["x: Royal Mail"]
      expect refusal(bank.release(id, ["uk"])) == "409 held"
    }

    forgotten = cora.put("/companies/x", name + `"former_names":[]}`)
    expect forgotten.json_at("former_names") == "[]" and forgotten.json_at("aliases") == `["IDS"]`
    expect bank.release(id, ["uk"]).status() == 200
  })
}

test "any change of name adds the old name and short name, unless exactly that text is listed" {
  (names, expected) = each(
    (["Acme plc", "Bolt", "Acme plc", "Cog Ltd"], `["Acme plc","Acme","Bolt"]`),
    (["Acme", "ACME", "Acme ", "Acme"], `["Acme","ACME","Acme "]`),

    // Without its ending, the first is only an Arabic vowel point, and so no name.
    (["\u{fe70} plc", "Bolt", "Bolt", "Bolt"], "[\"\u{fe70} plc\"]"),
  )

  with_bank(bank => {
    for name in names { _ = bank.save_company("x", name) }
    expect bank.compliance.get("/companies/x").json_at("former_names") == expected
  })
}

test "former names that are sent come before the rename's, and aren't shortened" {
  with_bank(bank => {
    cora = bank.compliance
    expect cora.put("/companies/x", `{"name":"Next plc","shorten":false}`).status() == 201
    _ = bank.record("/restrictions", deal("x"))
    renamed = cora.put("/companies/x", `{"name":"Dune","former_names":["Hepworth Ltd"]}`)
    expect renamed.json_at("former_names") == `["Hepworth Ltd","Next plc"]`
    expect bank.held_regions(bank.submit("Buy Hepworth Ltd")) == ["uk", "us"]
    expect bank.release(bank.submit("Buy Hepworth next year"), ["uk"]).status() == 200
  })
}

fn acme_with_former_names(count: Int) -> Text {
  names = List.filled_by(count, n => "n{n + 1}")
  json.object().put("name", "Acme plc").put("former_names", names).finish()
}

test "a rename that would make over 200 former names saves nothing" {
  with_bank(bank => {
    cora = bank.compliance
    expect cora.put("/companies/x", acme_with_former_names(201)).status() == 400
    saved = cora.put("/companies/x", acme_with_former_names(199)).body
    expect cora.put("/companies/x", `{"name":"Bolt","aliases":["B"]}`).status() == 400
    expect cora.get("/companies/x").body == saved

    expect cora.put("/companies/x", acme_with_former_names(198)).status() == 200
    for _ in 0..2 {
      renamed = cora.put("/companies/x", `{"name":"Bolt"}`)
      expect renamed.status() == 200 and renamed.int_at("former_names.size") == 200
    }
  })
}

test "a deal holds a note on an alias, until that's removed" {
  with_bank(bank => {
    cora = bank.compliance
    expect cora.put("/companies/x", `{"name":"Quux Bank","aliases":["QB"]}`).status() == 201
    _ = bank.record("/restrictions", deal("x"))
    id = bank.submit("Buy QB")
    expect bank.held_regions(id) == ["uk", "us"]

    kept = cora.put("/companies/x", `{"name":"Quux Bank","shorten":false}`)
    expect refusal(bank.release(id, ["uk"])) == "409 held"
    expect kept.json_at("aliases") == `["QB"]` and kept.json_at("former_names") == "[]"

    expect cora.put("/companies/x", `{"name":"Quux Bank","aliases":[]}`).json_at("shorten")
      == "true"
    expect bank.release(id, ["uk"]).status() == 200
    expect cora.put("/companies/new", `{"name":"New"}`).json_at("aliases") == "[]"
  })
}

test "renames that race lose no name" {
  names = ["Acme", "Bolt", "Crux"]
  with_bank(bank => {
    _ = simulate(only: [], () => tasks.map_index(3, i => bank.save_company("x", names[i])))
    expect bank.matched(bank.submit("Acme, Bolt and Crux")) == ["x: Acme", "x: Bolt", "x: Crux"]
  })
}

test "a name that could never be found is refused" {
  with_bank(bank => {
    for company in [
      `{"name":"--"}`,
      `{"name":"Acme","aliases":[""]}`,
      `{"name":"Acme","alias":["A"]}`,
      `{"name":"Acme","aliases":null}`,
      `{"name":"Acme","former_names":null}`,
      `{"name":"Acme","former_names":["..."]}`,
    ] {
      expect bank.compliance.put("/companies/acme", company).status() == 400
    }
  })
}

test "a link is added, ended and removed" {
  with_bank(bank => {
    cora = bank.compliance
    bank.add_companies(["acme", "bolt"])
    path = bank.record("/links", link("acme", "bolt", "60"))

    period = `{"from":"2027-01-01","until":"2027-01-01"}`
    expect cora.put(path, link("acme", "bolt", "33.3333", period)).status() == 200
    listed = cora.get("/links")
    expect listed.int_at("items.size") == 1 and listed.json_at("items.0.period") == period
    expect listed.json_at("items.0.percent") == "33.3333"

    expect cora.delete(path).status() == 204
    expect cora.delete(path).status() == 404
    expect cora.put(path, link("acme", "bolt", "60")).status() == 404
    expect cora.get("/links").int_at("items.size") == 0
  })
}

test "a link that's sent twice counts twice, unless it has the same idempotency-key" {
  with_bank(bank => {
    bank.add_companies(["acme", "bolt"])
    _ = bank.record("/restrictions", deal("acme"))
    id = bank.submit("Buy Bolt.")
    stake = link("acme", "bolt", "30")

    retrying = bank.compliance.with_header("idempotency-key", "acme-in-bolt")
    (first, second) = (retrying.post("/links", stake), retrying.post("/links", stake))
    expect first.status() == 201 and second.status() == 201 and second.body == first.body
    expect bank.compliance.get("/links").int_at("items.size") == 1
    expect bank.held_regions(id) == []

    _ = bank.record("/links", stake)
    expect bank.compliance.get("/links").int_at("items.size") == 2
    expect bank.held_regions(id) == ["uk", "us"]
  })
}

test "a link that makes no sense is refused" {
  with_bank(bank => {
    bank.add_companies(["acme", "bolt"])
    path = bank.record("/links", link("acme", "bolt", "100"))
    for bad in [
      link("acme", "acme", "60"),
      link("acme", "nobody", "60"),
      link("nobody", "bolt", "60"),
      link("acme", "bolt", "0"),
      link("acme", "bolt", "100.0001"),
      link("acme", "bolt", "49.99999"),
      link("acme", "bolt", "60", `{"from":"2027-02-30"}`),
      link("acme", "bolt", "60", `{"from":"2027-01-02","until":"2027-01-01"}`),
    ] {
      expect bank.compliance.post("/links", bad).status() == 400
      expect bank.compliance.put(path, bad).status() == 400
    }
  })
}

test "restrictions and disclosure rules are added, replaced and removed" {
  (table, first, second) = each(
    ("/restrictions", deal("acme"), quiet_period("acme", ["us"])),
    (
      "/disclosure-rules",
      disclosure("Not advice."),
      disclosure("We own some.", "acme", 50, ["us"]),
    ),
  )

  with_bank(bank => {
    cora = bank.compliance
    bank.add_companies(["acme"])
    path = bank.record(table, first)
    expect cora.put(path, second).status() == 200
    expect cora.get(table).json_at("items.0.regions") == `["us"]`
    expect cora.delete(path).status() == 204
    expect cora.get(table).int_at("items.size") == 0
  })
}

test "a restriction that would miss its mark is refused" {
  with_bank(bank => {
    bank.add_companies(["acme"])
    path = bank.record("/restrictions", deal("acme"))
    for bad in [
      deal("nobody"),
      deal("acme", threshold: 0),
      deal("acme", threshold: 101),
      deal("acme").replace(`"threshold":50,`, ""),
      quiet_period("acme", ["usa"]),
      quiet_period("acme", some([])),
      quiet_period("acme", ["us"]).replace("quiet_period", "confidential_deal"),
    ] {
      expect bank.compliance.post("/restrictions", bad).status() == 400
      expect bank.compliance.put(path, bad).status() == 400
    }
  })
}

test "a disclosure rule that would miss its mark is refused" {
  with_bank(bank => {
    path = bank.record("/disclosure-rules", disclosure("Not advice."))
    for bad in [
      disclosure(" "),
      disclosure("We own some.", "nobody"),
      disclosure("We own some.", threshold: 50),
      disclosure("Not advice.", regions: ["usa"]),
    ] {
      expect bank.compliance.post("/disclosure-rules", bad).status() == 400
      expect bank.compliance.put(path, bad).status() == 400
    }
  })
}

test "a company may have 200 long aliases in Cyrillic, escaped as many JSON writers do" {
  alias = "\"" + `\u044f`.repeat(150) + "\""
  company = json.object()
    .put("name", "Acme")
    .raw("aliases", "[{List.filled(200, alias).join(",")}]")
    .finish()
  with_bank(bank => {
    expect bank.compliance.put("/companies/acme", company).status() == 201
  })
}

// The rest of this file draws histories of one company, from so few names that they often recur.
table Known | text: Str {
  acme_plc  | "Acme plc"
  acme      | "Acme"
  bolt_ltd  | "Bolt Ltd"
  crux      | "Crux"
  ticker    | "QB"
}

type Listed = List<Known> where it.size <= 2
data Save { name: Known, aliases: Listed?, former_names: Listed?, shorten: Bool? }
type Saves = List<Save> where it.size <= 8

fn texts(listed: Listed?) -> List<Text>? { (try listed).map(known => "{known.text}") }

fn Save.body(self) -> Text {
  var body = json.object().put("name", @name.text)
  if texts(@aliases) is some(sent) { body = body.put("aliases", sent) }
  if texts(@former_names) is some(sent) { body = body.put("former_names", sent) }
  if @shorten is some(sent) { body = body.put("shorten", sent) }
  body.finish()
}

// Whether this asks for a name to go from the company that `shown` shows.
fn Save.removes(self, name: Text, shown: json.Doc) -> Bool {
  for (field, sent) in [("aliases", texts(@aliases)), ("former_names", texts(@former_names))] {
    was_listed = shown.at(field).decode<List<Text>>().has(name)
    if was_listed and sent is some(kept) and not kept.has(name) { return true }
  }

  @shorten == false
    and shown.at("name").text() == @name.text
    and shown.at("short_name").opt_text() == name
}

test "a company is found by each name that it had, unless a request removes it" (saves: Saves) {
  set_time_limit(120s)
  with_bank(bank => {
    cora = bank.compliance
    _ = bank.save_company("x", "Acme plc", ["QB"])
    id = bank.submit("Acme plc, Bolt Ltd, Crux and QB")
    for save in saves {
      (shown, found) = (json.parse(cora.get("/companies/x").body), bank.matched(id))
      expect cora.put("/companies/x", save.body()).status() == 200
      still_found = bank.matched(id)
      for lost in found.filter(entry => not still_found.has(entry)) {
        expect save.removes(lost.trim_prefix("x: "), shown)
      }
    }
  })
}
