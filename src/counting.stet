// Decides which companies count for a note: those that the search finds, as rulings correct them.
part of register

// Returns the codes of the companies that count for this version of a note, which has these texts.
pub fn Register.counted_in(self, note: Text, version: Int, texts: [Str]) -> Set<Text> {
  keys = @keys_in(texts)
  var counted = @companies_among(keys)
  for company, ruling in @latest_rulings(note) {
    match ruling.decision {
      :include => counted.add(company)
      :exclude => if ruling.covers(version, @names_among(company, keys)) {
        _ = counted.swap_remove(company)
      }
      :reset => {}
    }
  }

  counted
}

// Returns the latest of a note's rulings for each company.
fn Register.latest_rulings(self, note: Text) -> Map<Text, Ruling> {
  var latest = Map<Text, Ruling>()
  for (_, ruling) in @rulings.all_with_key(it => it.note, note).to_list() {
    latest[ruling.company] = ruling
  }

  latest
}
