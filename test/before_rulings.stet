// Runs the built server on data from the last build that had no rulings.
//
// That build saved "BP p.l.c." and "Tesco PLC", with a disclosure rule for each. It then released
// "Tesco gains 20bp." in uk, with us still pending. support/before-rulings/ has the journal that it
// wrote.
import exec
import ./support/earlier_data { check_uk_edition, check_us_disclosures, release_in_us, unpack }
import ./support/service { log_in, start, status_of, stop }

const journal = embed "support/before-rulings/"
const note = "7690839ef2519c97b617d44a8aed5c50"

// This is that build's reply to a client in uk.
const uk_edition = `{"id":"7690839ef2519c97b617d44a8aed5c50","region":"uk","title":"Note",`
  + `"body":"Tesco gains 20bp.","disclosures":["We advise BP.","We own Tesco."],`
  + `"released_at":"2027-01-07T23:58:07.076Z"}`

fn exclude_bp() -> Int {
  ruling = `{"version":1,"company":"bp","decision":"exclude","reason":"Basis points."}`
  status_of(log_in("cora"), "POST", "/reviews/{note}/rulings", ruling)
}

fn main() {
  unpack(journal)
  var server = start()
  if exclude_bp() != 201 { panic("the exclusion was refused") }

  _ = exec.stop(server, :kill, 0s)
  server = start()
  if release_in_us(note) != 200 { panic("us wasn't released") }
  check_us_disclosures(note, ["We own Tesco."])
  check_uk_edition(note, uk_edition)
  if exclude_bp() != 409 { panic("a note that isn't pending was ruled on") }
  stop(server)
}
