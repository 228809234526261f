// Scenes about how names and disclosures are spelled.
import json
import server/scenarios
import ./scenes { Bank, deal, disclosure, match_json, refusal, with_bank }

with scenarios

// Adds companies whose codes are c0, c1 and so on, each with a deal and a disclosure.
fn Bank.add_deals(self, names: [Str]) {
  for n, name in names {
    expect @save_company("c{n}", name).status() == 201
    _ = @record("/restrictions", deal("c{n}"))
    _ = @record("/disclosure-rules", disclosure("We advise {name}.", "c{n}"))
  }
}

fn Bank.expect_mentions_nobody(self, body: Str) {
  id = @submit(body)
  expect @matched(id) == []
  expect @release(id, ["uk"]).status() == 200 and @uk_disclosures(id) == "[]"
}

fn Bank.expect_held(self, body: Str) {
  id = @submit(body)
  expect @held_regions(id) == ["uk", "us"] and refusal(@release(id, ["uk"])) == "409 held"
}

test "a deal holds a note that writes part of the name as a sign, or spells a sign out" {
  (name, body) = each(
    ("O2", "Buy O₂."),
    ("H₂O Asset", "Buy H2O Asset."),
    ("E2 Energy", "Buy E² Energy."),
    ("Fund III", "Buy Fund Ⅲ."),
    ("Smith & Nephew", "Buy Smith+Nephew."),
    ("Smith+Nephew", "Buy Smith and Nephew."),
  )

  with_bank(bank => {
    bank.add_deals([name])
    bank.expect_held(body)
  })
}

test "a deal on O₂ doesn't hold every note that has a lone o" {
  with_bank(bank => {
    bank.add_deals(["O₂"])
    bank.expect_mentions_nobody("Gold is up y-o-y.")
  })
}

test "a deal holds a note in Arabic or Hebrew that attaches a prefix to a Latin name" {
  body = each("نوصي بشراء الذهب وAcme", "השקעה בAcme")
  with_bank(bank => {
    bank.add_deals(["Acme"])
    bank.expect_held(body)
  })
}

test "a note that leaves out the plc gets the company's hold, and then its disclosure once" {
  body = each("Buy Tesco.", "Tesco PLC: buy Tesco.")
  with_bank(bank => {
    expect bank.save_company("tesco", "Tesco PLC").status() == 201
    restriction = bank.record("/restrictions", deal("tesco"))
    _ = bank.record("/disclosure-rules", disclosure("We make a market.", "tesco"))
    id = bank.submit(body)
    expect refusal(bank.release(id, ["uk"])) == "409 held"
    expect bank.analyst.get("/notes/{id}").text_at("status") == "pending"

    expect bank.compliance.delete(restriction).status() == 204
    expect bank.release(id, ["uk"]).status() == 200
    expect bank.uk_disclosures(id) == `["We make a market."]`
  })
}

test "a soft hyphen or a word joiner doesn't part words, and a zero-width space does" {
  with_bank(bank => {
    bank.add_deals(["ING Group", "Shell plc", "Barclays PLC"])
    for body in [
      "Operat\u{ad}ing profit rose.",
      "Operat\u{feff}ing profit rose.",
      "sea\u{ad}shell",
      "sea\u{2060}shell",
    ] {
      bank.expect_mentions_nobody(body)
    }

    hyphenated = "Buy Bar\u{ad}clays."
    for body in ["Buy I\u{ad}NG.", "Buy\u{200b}Shell", hyphenated] { bank.expect_held(body) }

    barclays = match_json("c2", "Barclays", 1, [hyphenated])
    expect bank.findings(bank.submit(hyphenated)).json_at("matches") == "[{barclays}]"
  })
}

test "a word with other vowels isn't the name, but one with accents or vowel points is" {
  with_bank(bank => {
    bank.add_deals(["ソニー", "टाटा", "ดีแทค", "أرامكو", "Nestlé"])
    for body in ["パナソニックを買い推奨。", "शेयर टूटा", "ซื้อดูแทค"] {
      bank.expect_mentions_nobody(body)
    }

    for body in [
      "ソニーグループを買い推奨。",
      "ｿﾆｰを買い推奨。",
      "टाटा के शेयर खरीदें",
      "ซื้อดีแทค",
      "شراء أَرَامْكُو",
      "Buy Nestle",
    ] {
      bank.expect_held(body)
    }
  })
}

test "a Turkish disclosure isn't attached again in capitals" {
  texts: List<Text> = [
    "Bu rapor yatırım tavsiyesi değildir.",
    "BU RAPOR YATIRIM TAVSİYESİ DEĞİLDİR.",
    "This is not advice.",
    "THIS IS NOT ADVICE.",
    "Bu rapor yatırım tavsiyesi degildir.",
  ]

  with_bank(bank => {
    for text in texts { _ = bank.record("/disclosure-rules", disclosure(text)) }
    id = bank.submit("Sales rose.")
    expect bank.release(id, ["uk"]).status() == 200
    expect bank.uk_disclosures(id) == json.encode([texts[0], texts[2], texts[4]])
  })
}

test "a disclosure that was pasted with invisible characters isn't shown a second time" {
  with_bank(bank => {
    for text in ["Not advice.", "\u{feff}Not advice.", "Not ad\u{ad}vice.", "Not advice.\u{200b}"] {
      _ = bank.record("/disclosure-rules", disclosure(text))
    }

    id = bank.submit("Buy.")
    expect bank.release(id, ["uk"]).status() == 200
    expect bank.uk_disclosures(id) == `["Not advice."]`
  })
}
