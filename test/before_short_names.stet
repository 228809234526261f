// Runs the built server on data from the last build that had no short names, and only one rank for
// administrators.
//
// That build saved the administrators root and rita, and "Tesco PLC" with a deal and a disclosure
// rule. It then released "Buy Tesco." in uk, with us still pending. support/before-short-names/
// has the journal that it wrote.
import ./support/earlier_data { check_uk_edition, release_in_us, unpack }
import ./support/service { log_in, start, status_of, stop }

const journal = embed "support/before-short-names/"
const note = "ab6bff697f5bbd471b6abe5b99d90d06"

// This is that build's reply to a client in uk.
const uk_edition = `{"id":"ab6bff697f5bbd471b6abe5b99d90d06","region":"uk","title":"Grocers",`
  + `"body":"Buy Tesco.","disclosures":["Not advice."],"released_at":"2027-01-07T22:46:26.857Z"}`

fn check_short_name() {
  cora = log_in("cora")
  tesco = cora.get("/companies/tesco").json()
  if not tesco.at("shorten").bool() or tesco.at("short_name").text() != "Tesco" {
    panic("Tesco PLC isn't shortened")
  }

  check_uk_edition(note, uk_edition)
  if release_in_us(note) != 409 { panic("us isn't held") }

  // The uk edition lacks a disclosure that's now required, which mustn't stop this release.
  deal = cora.get("/restrictions").json().at("items").item(0).at("id").text()
  _ = status_of(cora, "DELETE", "/restrictions/{deal}")
  if release_in_us(note) != 200 { panic("us is still held") }
  check_uk_edition(note, uk_edition)
}

// Has `actor` try to reset the password of `target`, and to disable them.
fn check_managing(actor: Str, target: Str, expected: Int) {
  admin = log_in(actor)
  listed = admin.get("/administrators").json()
  for item in listed.at("items").items() {
    if item.at("name").text() != target { continue }
    id = item.at("id").text()
    reset = status_of(admin, "PUT", "/users/{id}/password", `{"password":"a fresh start"}`)
    disabled = status_of(admin, "POST", "/users/{id}/disable")
    if reset == expected and disabled == expected { return }
  }

  panic("{actor} didn't get {expected} for managing {target}")
}

fn main() {
  unpack(journal)
  var server = start("rita")
  check_short_name()
  check_managing("root", "rita", 403)
  check_managing("rita", "root", 403)

  stop(server)
  server = start("sam")
  for saved in ["root", "rita"] {
    check_managing(saved, "sam", 403)
    check_managing("sam", saved, 204)
  }

  stop(server)
}
