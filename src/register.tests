fn register_of(companies: [(Str, Company)]) -> Register {
  var register = Register {}
  for (code, company) in companies { register.companies.put(code, company) }
  register
}

fn Register.codes_in(self, texts: [Str]) -> List<Text> { @mentioned_in(texts).keys().sorted() }

test "a company is found by its name or any alias" {
  var register = register_of([
    ("acme", Company { name: "Acme plc", aliases: ["ACM.L", "Acme", "ACME"] }),
    ("acme-us", Company { name: "Acme" }),
    ("bolt", Company { name: "Bolt Mining" }),
  ])

  expect register.codes_in(["ACM.L is up", "and so is Bolt Mining"]) == ["acme", "bolt"]
  expect register.codes_in(["Acme is up"]) == ["acme", "acme-us"]
  expect register.codes_in(["Bolt", "Mining"]) == []

  register.companies.put("acme", Company { name: "Apex" })
  expect register.codes_in(["ACM.L is up"]) == []
  expect register.codes_in(["Apex is up"]) == ["acme"]
}

test "a huge word, or a name that grows when it's folded, is just text" {
  name: Name = "ﷺ".repeat(100)
  register = register_of([("long", Company { name })])
  expect register.codes_in(["a".repeat(100_000), name]) == ["long"]
}

fn march(day: Int) -> Date { Date.of(2027, 3, day) else panic("not a day in March") }

test "only the stakes above a company, on the day, are gathered" {
  var register = Register {}
  for id, (owner, company, first, last) in [
    ("a", "b", 1, 9),
    ("b", "c", 5, 20),
    ("c", "d", 1, 20),
    ("c", "a", 1, 2),
  ] {
    period = Period { from: march(first), until: march(last) }
    register.links.put("{id}", Link { owner, company, percent: 10, period })
  }

  expect register.holdings_above(["c"], march(4)).keys() == []
  expect register.holdings_above(["c"], march(9)).keys() == ["b", "a"]
  expect register.holdings_above(["c"], march(10)).keys() == ["b"]
}
