// Runs the built server on data from the last build that had no former names, ignored vowels, and
// told Turkish capitals from small letters.
//
// That build saved "ソニー" with a deal, and one Turkish disclosure in both cases. It then released
// "Sales rose." in uk, with us still pending. support/before-former-names/ has the journal that it
// wrote.
import json
import ./support/earlier_data { check_uk_edition, check_us_disclosures, release_in_us, unpack }
import ./support/service { log_in, send, start, stop }

const journal = embed "support/before-former-names/"
const note = "2701291f2d20b3618bf7e4da903d531b"

// This is that build's reply to a client in uk.
const uk_edition = `{"id":"2701291f2d20b3618bf7e4da903d531b","region":"uk","title":"Note",`
  + `"body":"Sales rose.","disclosures":["Bu rapor yatırım tavsiyesi değildir.",`
  + `"BU RAPOR YATIRIM TAVSİYESİ DEĞİLDİR."],"released_at":"2027-01-08T06:13:32.084Z"}`

fn submit(body: Str) -> Text {
  draft = json.object().put("title", "Note").put("body", body)
  send(log_in("ann"), "POST", "/notes", draft).at("id").text()
}

fn main() {
  unpack(journal)
  server = start()
  if release_in_us(note) != 200 { panic("us wasn't released") }
  check_us_disclosures(note, ["Bu rapor yatırım tavsiyesi değildir."])
  check_uk_edition(note, uk_edition)

  sony = log_in("cora").get("/companies/sony").json()
  if sony.at("former_names").decode<List<Text>>() != [] { panic("Sony has former names") }
  if release_in_us(submit("ソニーを買い推奨。")) != 409 { panic("Sony isn't held") }
  if release_in_us(submit("パナソニックを買い推奨。")) != 200 { panic("Panasonic is held") }
  stop(server)
}
