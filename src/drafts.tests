import server/scenarios { kill, start, wait }
import ./scenes { added, draft, signed_in, with_bank, with_server }

with scenarios

test "an analyst submits, revises and withdraws a note" {
  with_bank(bank => {
    ann = bank.analyst
    submitted = ann.post("/notes", draft("Acme", "Buy."))
    expect submitted.status() == 201 and submitted.text_at("status") == "pending"
    expect submitted.json_at("pending") == `["uk","us"]`

    path = "/notes/{submitted.text_at("id")}"
    expect ann.put(path, `{"title":"Acme","body":"Sell.","regions":["us"]}`).status() == 200
    kill()
    start([])
    revised = ann.get(path)
    expect revised.int_at("version") == 2 and revised.text_at("body") == "Sell."
    expect revised.json_at("pending") == `["us"]`

    expect ann.delete(path).status() == 204
    expect ann.get(path).status() == 404
  })
}

test "analysts have only their own notes, newest first" {
  with_bank(bank => {
    id = bank.submit("Buy.")
    wait(1s)
    later_id = bank.submit("Sell.")
    listed = bank.analyst.get("/notes")
    expect listed.text_at("items.0.id") == later_id and listed.text_at("items.1.id") == id

    bo = added(bank.admin, "bo", "analyst")
    expect bo.get("/notes").int_at("items.size") == 0
    expect bo.get("/notes/{id}").status() == 404
    expect bo.put("/notes/{id}", draft("Mine", "Sell.")).status() == 404
    expect bo.delete("/notes/{id}").status() == 404
  })
}

test "a draft needs text, and regions that exist" {
  with_bank(bank => {
    for bad in [
      draft(" ", "Buy."),
      draft("Acme", ""),
      draft("Acme", "a".repeat(200_001)),
      `{"title":"Acme","body":"Buy.","regions":[]}`,
      `{"title":"Acme","body":"Buy.","regions":["uk","uk"]}`,
      `{"title":"Acme","body":"Buy.","regions":["uk","eu"]}`,
    ] {
      expect bank.analyst.post("/notes", bad).status() == 400
    }
  })
}

test "a note can't be submitted before there's a region" {
  with_server(() => {
    ann = added(signed_in("root"), "ann", "analyst")
    expect ann.post("/notes", draft("Acme", "Buy.")).text_at("error") == "no_regions"
  })
}

test "an analyst has at most 1,000 pending notes" {
  set_time_limit(120s)
  with_bank(bank => {
    ids = List.filled_by(1_000, _ => bank.submit("Buy."))
    expect bank.analyst.post("/notes", draft("Acme", "Buy.")).text_at("error") == "too_many_notes"
    expect bank.analyst.delete("/notes/{ids[0]}").status() == 204
    expect bank.analyst.post("/notes", draft("Acme", "Buy.")).status() == 201
  })
}
