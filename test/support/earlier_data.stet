// The steps that each script for an earlier build's data takes. In all of that data, a note at
// version 1 is out in uk and pending in us, and sue is a supervisor.
//
// The journals in this folder are as those builds wrote them, and must stay so, byte for byte.
import io
import ./service { log_in, status_of }

// Puts a journal's files where the server will look for its data.
pub fn unpack(journal: [(Str, [u8])]) {
  io.make_folders("data")
  for (name, contents) in journal { io.save("data/{name}", contents) }
}

// Returns the reply's status.
pub fn release_in_us(note: Str) -> Int {
  status_of(log_in("sue"), "POST", "/reviews/{note}/release", `{"version":1,"regions":["us"]}`)
}

pub fn check_us_disclosures(note: Str, expected: List<Text>) {
  edition = log_in("sam").get("/editions/{note}").json()
  if edition.at("disclosures").decode<List<Text>>() != expected {
    panic("us has the wrong disclosures")
  }
}

// `earlier_reply` is what the earlier build sent to a client in uk.
pub fn check_uk_edition(note: Str, earlier_reply: Str) {
  if log_in("ursula").get("/editions/{note}").text() != earlier_reply { panic("uk has changed") }
}
