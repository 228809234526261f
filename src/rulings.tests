import json
import tasks
import server/scenarios { move_clock, wait }
import ./scenes { Bank, added, deal, draft, link, refusal, restart, ruling, with_bp_and_tesco }

with scenarios

test "a ruling says who made it and when, and an exclusion has its names" {
  with_bp_and_tesco(bank => {
    id = bank.submit("BP plc is up 20bp.")
    carl = added(bank.admin, "carl", "compliance")
    wait(2h)
    for (decision, names) in [
      ("include", ""),
      ("exclude", `"names":["BP","BP p.l.c."],`),
      ("reset", ""),
    ] {
      made = carl.post("/reviews/{id}/rulings", ruling(decision, "bp"))
      expect made.status() == 201 and made.text_at("at").starts_with("2027-03-01T11:0")
      expect made.body
        == "\{\"id\":{made.json_at("id")},\"note\":\"{id}\",\"version\":1,\"company\":\"bp\","
          + "\"decision\":\"{decision}\",\"reason\":\"I read it.\",{names}"
          + "\"by\":\"carl\",\"at\":{made.json_at("at")}}"
    }
  })
}

test "rulings outlast their note and a restart" {
  with_bp_and_tesco(bank => {
    id = bank.submit("Up 20bp.")
    made = ["include", "exclude", "reset"].map(decision => bank.rule(id, decision, "bp").body)
    expect bank.analyst.delete("/notes/{id}").status() == 204

    restart()
    expect bank.compliance.get("/rulings?note={id}").json_at("items") == "[{made.join(",")}]"
    expect bank.rule(id, "include", "bp").status() == 404
  })
}

test "rulings are listed oldest first, a page at a time, for all notes or for one" {
  with_bp_and_tesco(bank => {
    cora = bank.compliance
    ids = [bank.submit("Up."), bank.submit("Down.")]
    made = List.filled_by(6, n => bank.rule(ids[n % 2], "include", ["tesco", "bp"][n / 3]).body)
    for (query, first_page, second_page) in [
      ("limit=4", made[..4].join(","), made[4..].join(",")),
      ("limit=2&note={ids[1]}", "{made[1]},{made[3]}", made[5]),
    ] {
      page = cora.get("/rulings?{query}")
      expect page.json_at("items") == "[{first_page}]"
      expect cora.get("/rulings?{query}&cursor={page.text_at("next")}").body
        == "\{\"items\":[{second_page}],\"next\":null}"
    }

    for other in [bank.submit("Flat."), "unknown", ids[0][..8], "x".repeat(30_000)] {
      expect cora.get("/rulings?note={other}").body == `{"items":[],"next":null}`
    }
  })
}

test "other roles get 403, whether or not the note exists" {
  with_bp_and_tesco(bank => {
    for id in [bank.submit("Up 20bp."), "unknown"] {
      for person in [bank.analyst, bank.supervisor, bank.uk_client, bank.admin] {
        expect person.post("/reviews/{id}/rulings", ruling("exclude", "bp")).status() == 403
        expect person.get("/rulings?note={id}").status() == 403
      }
    }

    expect bank.compliance.get("/rulings").json_at("items") == "[]"
  })
}

test "a malformed ruling gets 400, and isn't listed" {
  with_bp_and_tesco(bank => {
    path = "/reviews/{bank.submit("Up 20bp.")}/rulings"
    for body in [
      ruling("exclude", "bp", reason: ""),
      ruling("exclude", "bp", reason: " \t\u{a0}"),
      ruling("exclude", "bp", reason: "é".repeat(150) + "."),
      `{"version":1,"company":"bp","decision":"exclude"}`,
      `{"company":"bp","decision":"exclude","reason":"Basis points."}`,
      `{"version":1,"company":"bp","decision":"exclude","reason":"Both.","names":["Aral","BP"]}`,
      ruling("ignore", "bp"),
    ] {
      expect bank.compliance.post(path, body).status() == 400
      expect bank.compliance.post("/reviews/unknown/rulings", body).status() == 400
    }

    expect bank.compliance.get("/rulings").json_at("items") == "[]"
    longest = ruling("exclude", "bp", reason: "é".repeat(150))
    expect bank.compliance.post(path, longest).status() == 201
  })
}

test "refusals come in order, and save nothing" {
  with_bp_and_tesco(bank => {
    id = bank.submit("Up 20bp.")
    expect refusal(bank.rule(id, "include", "shell")) == "400 unknown_company"
    expect refusal(bank.rule(id, "exclude", "tesco")) == "409 not_mentioned"

    expect bank.release(id, ["uk", "us"]).status() == 200
    for decision in ["include", "exclude", "reset"] {
      expect refusal(bank.rule(id, decision, "tesco")) == "409 not_pending"
      expect refusal(bank.rule(id, decision, "tesco", version: 2)) == "409 wrong_version"
      expect refusal(bank.rule(id, decision, "shell", version: 2)) == "400 unknown_company"
      expect bank.rule("x".repeat(4_000), decision, "shell", version: 2).status() == 404
    }

    expect bank.compliance.get("/rulings").json_at("items") == "[]"
  })
}

fn Bank.revise(self, id: Str, body: Str) {
  expect @analyst.put("/notes/{id}", draft("Morning note", body)).status() == 200
}

// What the analyst sees of a note, and the queue.
fn Bank.outside_view(self, id: Str) -> List<Text> {
  [@analyst.get("/notes/{id}").body, @analyst.get("/notes").body, @supervisor.get("/reviews").body]
}

test "an exclusion lifts a false hold and its disclosure, from that note alone" {
  with_bp_and_tesco(bank => {
    _ = bank.record("/restrictions", deal("bp"))
    body = "Tesco gains 20bp, then 50 BP."
    id = bank.submit(body)
    wait(1s)
    second = bank.submit(body)
    expect bank.held_regions(id) == ["uk", "us"]
    (matches, outside_view) = (bank.findings(id).json_at("matches"), bank.outside_view(id))

    wait(1s)
    made = bank.rule(id, "exclude", "bp")
    expect made.status() == 201
      and made.text_at("by") == "cora"
      and made.json_at("names") == `["BP"]`
    expect bank.findings(id).body
      == `{"mentions":["tesco"],"restrictions":[],"matches":` + matches + "}"
    expect bank.outside_view(id) == outside_view

    expect bank.release(id, ["uk", "us"]).status() == 200
    expect bank.uk_disclosures(id) == `["We own Tesco."]`
    expect bank.held_regions(second) == ["uk", "us"]
  })
}

test "an exclusion ends with a revision or a reset" {
  with_bp_and_tesco(bank => {
    _ = bank.record("/restrictions", deal("bp"))
    id = bank.submit("Up 20bp.")
    expect bank.rule(id, "exclude", "bp").status() == 201
    bank.revise(id, "Up 20bp.")
    expect bank.held_regions(id) == ["uk", "us"]
    expect refusal(bank.rule(id, "exclude", "bp", version: 1)) == "409 wrong_version"

    expect bank.rule(id, "exclude", "bp", version: 2).status() == 201
    expect bank.held_regions(id) == []
    expect bank.rule(id, "reset", "bp", version: 2).status() == 201
    expect refusal(bank.release(id, ["uk"], version: 2)) == "409 held"
  })
}

test "a new title ends an exclusion but not an inclusion, and the same title ends neither" {
  with_bp_and_tesco(bank => {
    id = bank.submit("The grocer gains 20bp.")
    expect bank.rule(id, "exclude", "bp").status() == 201
    expect bank.rule(id, "include", "tesco").status() == 201
    expect bank.correct(id, "Morning note").status() == 200
    expect bank.findings(id).json_at("mentions") == `["tesco"]`

    expect bank.correct(id, "Buy BP").status() == 200
    expect bank.findings(id).json_at("mentions") == `["bp","tesco"]`
    expect refusal(bank.rule(id, "exclude", "bp", version: 1)) == "409 wrong_version"
  })
}

test "an inclusion holds a note that doesn't name the company, through revisions and restarts" {
  with_bp_and_tesco(bank => {
    restriction = bank.record("/restrictions", deal("tesco"))
    id = bank.submit("Britain's largest grocer will be bid for.")
    expect bank.supervisor.get("/reviews/{id}").json_at("clearance.0.disclosures") == "[]"
    expect refusal(bank.rule(id, "exclude", "tesco")) == "409 not_mentioned"

    expect bank.rule(id, "include", "tesco").status() == 201
    expect bank.findings(id).json_at("mentions") == `["tesco"]` and bank.matched(id) == []
    expect refusal(bank.rule(id, "exclude", "tesco")) == "409 not_mentioned"
    expect bank.held_regions(id) == ["uk", "us"]
    bank.revise(id, "Britain's largest grocer, will be bid for.")
    expect bank.held_regions(id) == ["uk", "us"]
    restart()
    expect refusal(bank.release(id, ["uk"], version: 2)) == "409 held"

    expect bank.compliance.delete(restriction).status() == 204
    expect bank.release(id, ["uk"], version: 2).status() == 200
    expect bank.uk_disclosures(id) == `["We own Tesco."]`

    named = bank.submit("Buy Tesco.")
    expect bank.rule(named, "include", "tesco").status() == 201
    expect bank.release(named, ["uk"]).status() == 200
    expect bank.uk_disclosures(named) == `["We own Tesco."]`
  })
}

test "an inclusion doesn't follow its words into another note" {
  with_bp_and_tesco(bank => {
    _ = bank.record("/restrictions", deal("tesco"))
    first = bank.submit("Buy the grocer.")
    expect bank.rule(first, "include", "tesco").status() == 201
    expect bank.held_regions(first) == ["uk", "us"]

    expect bank.release(bank.submit("Buy the grocer."), ["uk", "us"]).status() == 200
    expect bank.held_regions(first) == ["uk", "us"]
  })
}

test "a deal reaches a subsidiary that counts, even if the deal's own company is excluded" {
  with_bp_and_tesco(bank => {
    _ = bank.save_company("castrol", "Castrol Ltd")
    _ = bank.record("/links", link("bp", "castrol", "60"))
    _ = bank.record("/restrictions", deal("bp"))
    named = bank.submit("Castrol gains 20bp.")
    expect bank.rule(named, "exclude", "bp").status() == 201
    expect bank.held_regions(named) == ["uk", "us"]

    unnamed = bank.submit("A lubricant maker gains.")
    expect bank.held_regions(unnamed) == []
    expect bank.rule(unnamed, "include", "castrol").status() == 201
    expect bank.held_regions(unnamed) == ["uk", "us"]
  })
}

test "an exclusion covers only the names that were found, exactly as they were written" {
  with_bp_and_tesco(bank => {
    _ = bank.record("/restrictions", deal("bp"))
    id = bank.submit("Aral gains 20bp.")
    expect bank.rule(id, "exclude", "bp").status() == 201
    expect bank.held_regions(id) == []
    _ = bank.save_company("bp", "Bp plc")
    expect bank.held_regions(id) == ["uk", "us"]
    _ = bank.save_company("bp", "BP plc")
    expect bank.held_regions(id) == ["uk", "us"] and bank.matched(id) == ["bp: BP", "bp: Bp"]
    forgetting = `{"name":"BP plc","aliases":["Amoco"],"former_names":[]}`
    expect bank.compliance.put("/companies/bp", forgetting).status() == 200
    expect bank.held_regions(id) == []

    _ = bank.save_company("bp", "BP plc", ["Aral"])
    expect bank.held_regions(id) == ["uk", "us"]
    expect bank.matched(id) == ["bp: Aral", "bp: BP"]
    expect bank.rule(id, "exclude", "bp").json_at("names") == `["Aral","BP"]`
    expect bank.held_regions(id) == []
    _ = bank.save_company("bp", "BP plc", aliases: some([]))
    expect bank.held_regions(id) == []
  })
}

test "a ruling affects only the regions that are pending" {
  with_bp_and_tesco(bank => {
    id = bank.submit("Tesco gains 20bp.")
    expect bank.release(id, ["uk"]).status() == 200
    expect bank.uk_disclosures(id) == `["We advise BP.","We own Tesco."]`
    uk_edition = bank.uk_client.get("/editions/{id}").body

    expect bank.rule(id, "exclude", "bp").status() == 201
    expect bank.release(id, ["us"]).status() == 200
    expect bank.us_disclosures(id) == `["We own Tesco."]`
    expect bank.uk_client.get("/editions/{id}").body == uk_edition
    expect refusal(bank.rule(id, "reset", "bp")) == "409 not_pending"
  })
}

test "the latest ruling is the last one made, even if the clock has gone back" {
  with_bp_and_tesco(bank => {
    _ = bank.record("/restrictions", deal("bp"))
    id = bank.submit("Up 20bp.")
    wait(2h)
    expect bank.rule(id, "exclude", "bp").status() == 201
    move_clock(-1h)
    if each(false, true) { restart() }

    expect bank.rule(id, "reset", "bp").status() == 201
    expect bank.held_regions(id) == ["uk", "us"]
    expect bank.compliance.get("/rulings").text_at("items.1.decision") == "reset"
  })
}

test "when an inclusion races a release, exactly one succeeds" {
  with_bp_and_tesco(bank => {
    _ = bank.record("/restrictions", deal("tesco"))
    id = bank.submit("Buy the grocer.")
    replies = simulate(only: [], () => tasks.map_index(2, i => {
      if i == 0 { bank.rule(id, "include", "tesco") } else { bank.release(id, ["uk", "us"]) }
    }))

    if replies[0].status() == 201 {
      expect refusal(replies[1]) == "409 held"
    } else {
      expect refusal(replies[0]) == "409 not_pending" and replies[1].status() == 200
    }
  })
}

test "an exclusion that races a revision never frees the new words" {
  with_bp_and_tesco(bank => {
    _ = bank.record("/restrictions", deal("bp"))
    id = bank.submit("Up 20bp.")
    replies = simulate(only: [], () => tasks.map_index(3, i => match i {
      0 => bank.analyst.put("/notes/{id}", draft("Morning note", "Buy BP."))
      1 => bank.release(id, ["uk"], version: 2)
      else => bank.rule(id, "exclude", "bp")
    }))

    expect replies[0].status() == 200 and replies[1].status() == 409
    expect bank.held_regions(id) == ["uk", "us"]
  })
}

test "whatever fails, an acknowledged ruling is kept, and a ruling has effect just if it's listed" {
  set_time_limit(5m)
  with_bp_and_tesco(bank => {
    _ = bank.record("/restrictions", deal("bp"))
    id = bank.submit("Up 20bp.")
    made = simulate(() => bank.rule(id, "exclude", "bp"))

    is_listed = bank.compliance.get("/rulings").int_at("items.size") > 0
    if made.end is :status(201) { expect is_listed }
    expect bank.held_regions(id).is_empty() == is_listed
  })
}

// The rest of this file follows drawn histories of two notes with a model. That keeps no rulings or
// versions, only where each company stands in each note.
type Firm = bp | tesco
type Nickname = north | south | west
type Nicknames = List<Nickname> where it.size <= 3
type Which = Int where 0 <= it <= 1
type Step = rule(Which, Firm, Decision) | revise(Which, Nicknames) | set_aliases(Firm, Nicknames)
type History = List<Step> where it.size <= 20
type Standing = included | excluded(List<Nickname>)

type Model {
  written: List<List<Nickname>> = [[:north, :south], [:north, :south]],
  aliases: List<List<Nickname>> = [[:north], [:north, :south]],
  standings: Map<(Int, Int), Standing> = Map(),  // by note and firm
}

fn Model.found(self, note: Which, firm: Firm) -> List<Nickname> {
  @aliases[Int(firm)].filter(alias => @written[note].has(alias))
}

fn Model.counts(self, note: Which, firm: Firm) -> Bool {
  match @standings.get((note, Int(firm))) {
    none => not @found(note, firm).is_empty()
    some(:included) => true
    some(:excluded(names)) => @found(note, firm).any(name => not names.has(name))
  }
}

// Returns false if the step is refused.
fn Model.follow(edit self, step: Step) -> Bool {
  match step {
    :rule(note, firm, :include) => @standings[(note, Int(firm))] = :included
    :rule(note, firm, :exclude) => {
      if @found(note, firm).is_empty() { return false }
      @standings[(note, Int(firm))] = :excluded(@found(note, firm))
    }
    :rule(note, firm, :reset) => _ = @standings.swap_remove((note, Int(firm)))
    :revise(note, names) => {
      @written[note] = names
      @standings.retain((key, standing) => key.0 != note or standing is :included)
    }
    :set_aliases(firm, names) => @aliases[Int(firm)] = names
  }

  true
}

fn Bank.set_aliases(self, firm: Firm, aliases: [Nickname]) {
  _ = @save_company(firm.name, firm.name, aliases.map(alias => "{alias}"))
}

test "whatever the rulings, revisions and aliases, the right companies count" (history: History) {
  set_time_limit(5m)
  with_bp_and_tesco(bank => {
    _ = bank.record("/restrictions", deal("bp"))
    var model = Model {}
    for firm in Firm.all { bank.set_aliases(firm, model.aliases[Int(firm)]) }
    ids = model.written.map(names => bank.submit("Buy {names}."))
    for step in history {
      is_allowed = model.follow(step)
      match step {
        :rule(note, firm, decision) => {
          version = bank.compliance.get("/reviews/{ids[note]}").int_at("version")
          expect bank.rule(ids[note], decision.name, firm.name, version).status()
            == if is_allowed { 201 } else { 409 }
        }
        :revise(note, names) => bank.revise(ids[note], "Buy {names}.")
        :set_aliases(firm, names) => bank.set_aliases(firm, names)
      }

      for note in 0..=1 {
        counted = Firm.all.filter(firm => model.counts(note, firm)).map(firm => "{firm}")
        expect bank.findings(ids[note]).json_at("mentions") == json.encode(counted)
        expect bank.held_regions(ids[note]).is_empty() == not counted.has("bp")
      }
    }
  })
}
