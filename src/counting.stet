// Decides which companies count for a note. It *mentions* those that the search finds, and rulings
// then add to those or take from them. Only the ones that *count* bring holds and disclosures.
part of register

// Returns the codes of the companies that count for this version of a note, which has these texts.
pub fn Register.counted_in(self, note: Text, version: Int, texts: [Str]) -> Set<Text> {
  claim every company: Text {
    result.has(company) == @counts(note, version, texts, company)
  }

  keys = @keys_in(texts)
  var counted = @companies_among(keys)
  spec found = counted
  prove identical(found, @mentioned_in(texts))
  latest = @latest_rulings(note)
  for company, (_, ruling) in latest {
    invariant every other: Text {
      counted.has(other)
        == if latest.has(other) and not _rest.has(other) {
          @counts(note, version, texts, other)
        } else {
          found.has(other)
        }
    }

    prove @is_included(note, company) == (ruling.decision is :include)
    match ruling.decision {
      :include => counted.add(company)
      :exclude => if ruling.covers(version, @names_among(company, keys)) {
        prove @is_excluded(note, version, texts, company)
        _ = counted.swap_remove(company)
      } else {
        prove not @is_excluded(note, version, texts, company)
      }
      :reset => {}
    }
  }

  counted
}

// Returns the latest of a note's rulings for each company, with its id.
fn Register.latest_rulings(self, note: Text) -> Map<Text, (Text, Ruling)> {
  claim every company, entry in result {
    @rulings.entries().has(entry) and @is_latest(entry, note, company)
  }

  claim every entry in @rulings.entries() {
    if @is_latest(entry, note, entry.1.company) { result.get(entry.1.company) == some(entry) }
  }

  rulings = @rulings_on(note)
  var latest = Map<Text, (Text, Ruling)>()
  for at, entry in rulings {
    invariant every company, kept in latest {
      rulings[..at].has(kept) and kept.1.company == company
    }

    invariant every (id, earlier) in rulings[..at] {
      latest.get(earlier.company) is some(kept) and id <= kept.0
    }

    latest[entry.1.company] = entry
  }

  latest
}

// Returns a note's rulings, oldest first.
fn Register.rulings_on(self, note: Text) -> List<(Text, Ruling)> {
  claim every entry in result { @rulings.entries().has(entry) and entry.1.note == note }
  claim every entry in @rulings.entries() {
    if entry.1.note == note { result.has(entry) }
  }

  claim result.strictly_sorted((a, b) => a.0 < b.0)

  @rulings.all_with_key(it => it.note, note).to_list()
}
