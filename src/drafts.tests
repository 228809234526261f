import tasks
import server/scenarios { TestClient, wait }
import ./scenes {
  Bank, added, correction, draft, refusal, restart, signed_in, with_bank, with_bp_and_tesco,
  with_server,
}

with scenarios

test "an analyst submits, revises and withdraws a note" {
  with_bank(bank => {
    ann = bank.analyst
    submitted = ann.post("/notes", draft("Acme", "Buy."))
    expect submitted.status() == 201 and submitted.text_at("status") == "pending"
    expect submitted.json_at("pending") == `["uk","us"]`

    path = "/notes/{submitted.text_at("id")}"
    expect ann.put(path, `{"title":"Acme","body":"Sell.","regions":["us"]}`).status() == 200
    restart()
    revised = ann.get(path)
    expect revised.int_at("version") == 2 and revised.text_at("body") == "Sell."
    expect revised.json_at("pending") == `["us"]`

    expect ann.delete(path).status() == 204
    expect ann.get(path).status() == 404
  })
}

test "analysts have only their own notes, newest first" {
  with_bank(bank => {
    id = bank.submit("Buy.")
    wait(1s)
    later_id = bank.submit("Sell.")
    listed = bank.analyst.get("/notes")
    expect listed.text_at("items.0.id") == later_id and listed.text_at("items.1.id") == id

    bo = added(bank.admin, "bo", "analyst")
    expect bo.get("/notes").int_at("items.size") == 0
    expect bo.get("/notes/{id}").status() == 404
    expect bo.put("/notes/{id}", draft("Mine", "Sell.")).status() == 404
    expect bo.delete("/notes/{id}").status() == 404
  })
}

test "a draft needs text, and regions that exist" {
  with_bank(bank => {
    for bad in [
      draft(" ", "Buy."),
      draft("Acme", ""),
      draft("Acme", "a".repeat(200_001)),
      `{"title":"Acme","body":"Buy.","regions":[]}`,
      `{"title":"Acme","body":"Buy.","regions":["uk","uk"]}`,
      `{"title":"Acme","body":"Buy.","regions":["uk","eu"]}`,
    ] {
      expect bank.analyst.post("/notes", bad).status() == 400
    }
  })
}

test "a note can't be submitted before there's a region" {
  with_server(() => {
    ann = added(signed_in("root"), "ann", "analyst")
    expect ann.post("/notes", draft("Acme", "Buy.")).text_at("error") == "no_regions"
  })
}

test "an analyst has at most 1,000 pending notes" {
  set_time_limit(120s)
  with_bank(bank => {
    ids = List.filled_by(1_000, _ => bank.submit("Buy."))
    expect bank.analyst.post("/notes", draft("Acme", "Buy.")).text_at("error") == "too_many_notes"
    expect bank.correct(ids[0], "Acme").status() == 200
    expect bank.analyst.delete("/notes/{ids[0]}").status() == 204
    expect bank.analyst.post("/notes", draft("Acme", "Buy.")).status() == 201
  })
}

// Submits a note for every region, a second after the last, and returns its id.
fn Bank.submit_titled(self, title: Str) -> Text {
  wait(1s)
  @analyst.post("/notes", draft(title, "Sales rose.")).text_at("id")
}

fn Bank.review_and_release(self, id: Str) {
  version = @supervisor.get("/reviews/{id}").int_at("version")
  expect @release(id, ["uk", "us"], version).status() == 200
}

fn titles(reader: TestClient, path: Str) -> List<Text> {
  listed = reader.get(path)
  List.filled_by(listed.int_at("items.size"), i => listed.text_at("items.{i}.title"))
}

test "a corrected note keeps its place, and goes out with its new title" {
  with_bank(bank => {
    id = bank.submit_titled("Reslts")
    _ = bank.submit_titled("Outlook")
    submitted = bank.analyst.get("/notes/{id}")

    wait(1s)
    corrected = bank.correct(id, "Results")
    expect corrected.status() == 200 and corrected.text_at("title") == "Results"
    for field in ["id", "body", "pending", "submitted_at"] {
      expect corrected.json_at(field) == submitted.json_at(field)
    }

    if each(false, true) { restart() }
    expect bank.analyst.get("/notes/{id}").body == corrected.body
    expect titles(bank.supervisor, "/reviews") == ["Results", "Outlook"]
    expect titles(bank.analyst, "/notes") == ["Outlook", "Results"]
    expect bank.supervisor.get("/reviews/{id}").text_at("title") == "Results"

    bank.review_and_release(id)
    expect titles(bank.uk_client, "/editions") == ["Results"]
    expect bank.uk_client.get("/editions/{id}").text_at("title") == "Results"
  })
}

test "a revision goes to the back of the queue, and a correction doesn't" {
  with_bank(bank => {
    first = bank.submit_titled("One")
    second = bank.submit_titled("Two")
    wait(1s)
    expect bank.analyst.put("/notes/{first}", draft("Three", "Sales rose.")).status() == 200
    expect titles(bank.supervisor, "/reviews") == ["Two", "Three"]

    wait(1s)
    expect bank.correct(second, "Four").status() == 200
    expect titles(bank.supervisor, "/reviews") == ["Four", "Three"]
  })
}

test "a correction keeps a note's place among those that were submitted at the same moment" {
  with_bank(bank => {
    notes = tasks.map_index(4, n => bank.analyst.post("/notes", draft("Note {n}", "Sales rose.")))
    expect Set.of(notes.map(note => note.text_at("submitted_at"))).size < notes.size

    queue = titles(bank.supervisor, "/reviews")
    for n, note in notes {
      expect bank.correct(note.text_at("id"), "Note {n}!").status() == 200
      expect titles(bank.supervisor, "/reviews").map(title => title.replace("!", "")) == queue
    }
  })
}

test "a corrected title is searched in place of the old one" {
  with_bp_and_tesco(bank => {
    named = bank.submit_titled("Tescp rises")
    expect bank.findings(named).json_at("mentions") == "[]"
    expect bank.correct(named, "Tesco rises").status() == 200
    expect bank.findings(named).json_at("mentions") == `["tesco"]`
    expect bank.matched(named) == ["tesco: Tesco"]
    expect bank.findings(named).json_at("matches.0.quotes") == `["Tesco rises"]`
    bank.review_and_release(named)
    expect bank.uk_disclosures(named) == `["We own Tesco."]`

    unnamed = bank.submit_titled("Tesco rises")
    expect bank.correct(unnamed, "Grocers rise").status() == 200
    bank.review_and_release(unnamed)
    expect bank.uk_disclosures(unnamed) == "[]"
  })
}

test "a correction keeps a note's regions" {
  with_bank(bank => {
    for_all = bank.submit_titled("Reslts")
    for_uk = bank.analyst.post("/notes", `{"title":"Reslts","body":"Sales rose.","regions":["uk"]}`)
    expect bank.compliance.put("/regions/eu", `{"name":"Europe"}`).status() == 201
    expect bank.correct(for_all, "Results").json_at("pending") == `["uk","us"]`
    expect bank.correct(for_uk.text_at("id"), "Results").json_at("pending") == `["uk"]`
  })
}

test "exactly the same title changes nothing, and any other is saved" {
  with_bank(bank => {
    id = bank.submit_titled("Results")
    submitted = bank.analyst.get("/notes/{id}").body
    repeated = bank.correct(id, "Results")
    expect repeated.status() == 200 and repeated.body == submitted
    expect bank.analyst.get("/notes/{id}").body == submitted

    for title in ["RESULTS", "RESULTS ", "x".repeat(300)] {
      corrected = bank.correct(id, title)
      expect corrected.status() == 200 and corrected.text_at("title") == title
      expect bank.analyst.get("/notes/{id}").body == corrected.body
    }
  })
}

test "a correction's refusals come in order, and save nothing" {
  with_bank(bank => {
    id = bank.submit_titled("Reslts")
    submitted = bank.analyst.get("/notes/{id}").body
    for path in ["/notes/{id}/title", "/notes/unknown/title"] {
      for person in [bank.supervisor, bank.compliance, bank.uk_client, bank.admin] {
        expect person.put(path, correction("Results")).status() == 403
      }

      for bad in [
        correction(""),
        correction(" "),
        `{}`,
        correction("x".repeat(301)),
        draft("Results", "Sales rose."),
        `{"title":"Results","regions":["uk"]}`,
      ] {
        expect bank.analyst.put(path, bad).status() == 400
      }
    }

    bo = added(bank.admin, "bo", "analyst")
    expect bo.put("/notes/{id}/title", correction("Results")).status() == 404
    expect bo.put("/notes/{id}/title", correction("Reslts")).status() == 404
    expect bank.correct("unknown", "Results").status() == 404
    expect bank.analyst.get("/notes/{id}").body == submitted

    bank.review_and_release(id)
    expect bo.put("/notes/{id}/title", correction("Results")).status() == 404
    expect refusal(bank.correct(id, "Reslts")) == "409 not_pending"
    expect refusal(bank.correct(id, "Results")) == "409 not_pending"
    expect titles(bank.analyst, "/notes") == ["Reslts"]
  })
}

test "a title that clients have read can't be changed, even while a region is pending" {
  with_bank(bank => {
    id = bank.submit_titled("Reslts")
    expect bank.release(id, ["uk"]).status() == 200
    note = bank.analyst.get("/notes/{id}").body
    edition = bank.uk_client.get("/editions/{id}").body

    expect bank.correct(id, "Reslts").status() == 200
    expect refusal(bank.correct(id, "Results")) == "409 already_released"
    expect bank.analyst.get("/notes/{id}").body == note
    expect bank.uk_client.get("/editions/{id}").body == edition

    expect bank.analyst.delete("/notes/{id}").status() == 204
    expect refusal(bank.correct(id, "Results")) == "409 not_pending"
  })
}

test "a correction that races a revision never brings back the old body" {
  with_bank(bank => {
    id = bank.submit_titled("Reslts")
    replies = simulate(only: [], () => tasks.map_index(2, i => match i {
      0 => bank.correct(id, "Results")
      else => bank.analyst.put("/notes/{id}", draft("Outlook", "Sales fell."))
    }))

    versions = replies.map(reply => reply.int_at("version"))
    expect versions.sorted() == [2, 3]
    note = bank.analyst.get("/notes/{id}")
    expect note.text_at("body") == "Sales fell."
    expect note.text_at("title") == if versions[0] == 3 { "Results" } else { "Outlook" }
  })
}
