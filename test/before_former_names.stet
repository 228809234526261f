// Runs the built server on data from the last build that had no former names, ignored vowels, and
// told Turkish capitals from small letters.
//
// That build saved "ソニー" with a deal, and one Turkish disclosure in both cases. It then released
// "Sales rose." in uk, with us still pending. support/before-former-names/ has the journal that it
// wrote.
import exec
import io
import json
import ./support/service { log_in, send, start, status_of }

const old_files = embed "support/before-former-names/"
const note = "2701291f2d20b3618bf7e4da903d531b"

// This is that build's reply to a client in uk.
const uk_edition = `{"id":"2701291f2d20b3618bf7e4da903d531b","region":"uk","title":"Note",`
  + `"body":"Sales rose.","disclosures":["Bu rapor yatırım tavsiyesi değildir.",`
  + `"BU RAPOR YATIRIM TAVSİYESİ DEĞİLDİR."],"released_at":"2027-01-08T06:13:32.084Z"}`

fn release_in_us(id: Str) -> Int {
  status_of(log_in("sue"), "POST", "/reviews/{id}/release", `{"version":1,"regions":["us"]}`)
}

fn submit(body: Str) -> Text {
  draft = json.object().put("title", "Note").put("body", body)
  send(log_in("ann"), "POST", "/notes", draft).at("id").text()
}

fn main() {
  io.make_folders("data")
  for (name, contents) in old_files { io.save("data/{name}", contents) }

  server = start()
  if release_in_us(note) != 200 { panic("us wasn't released") }
  us_edition = log_in("sam").get("/editions/{note}").json()
  if us_edition.at("disclosures").decode<List<Text>>() != ["Bu rapor yatırım tavsiyesi değildir."] {
    panic("us has the wrong disclosures")
  }

  if log_in("ursula").get("/editions/{note}").text() != uk_edition { panic("uk has changed") }

  sony = log_in("cora").get("/companies/sony").json()
  if sony.at("former_names").decode<List<Text>>() != [] { panic("Sony has former names") }
  if release_in_us(submit("ソニーを買い推奨。")) != 409 { panic("Sony isn't held") }
  if release_in_us(submit("パナソニックを買い推奨。")) != 200 { panic("Panasonic is held") }
  if exec.stop(server, :term, 10s) is not :exited(0) { panic("the server didn't stop cleanly") }
}
