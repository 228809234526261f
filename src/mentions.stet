// Finds companies' names in a text. A missed name could let a restricted note out, and a false one
// only holds a note or adds a disclosure, so this leans toward finding them.
//
// A text mentions a name if some run of its words, joined together, spells that name. So
// "Rolls-Royce", "ROLLS ROYCE" and "RollsRoyce" are all one name, and "Shell" isn't in "seashell".
import ./words { readings }

// Returns the spellings that a name is looked up by.
pub fn name_keys(name: Str) -> List<Text> { readings(name).map(reading => reading.words.join("")) }

// Returns each run of the text's words that begins some name's key, which includes every key that
// the text mentions. Runs may overlap, so "Acme Mining" mentions both itself and "Acme".
pub fn candidate_keys(text: Str, begins_a_key: fn(Str) -> Bool) -> Set<Text> {
  var keys = Set<Text>()
  for reading in readings(text) { keys.add_all(runs_in(reading.words, begins_a_key)) }
  keys
}

// The words from `first` up to `end`, with nothing between them.
spec fn joined(all_words: [Text], first: Int, end: Int) -> [u8] {
  decreases max(end, 0)

  if 0 <= first < end <= all_words.size {
    joined(all_words, first, end - 1) + all_words[end - 1].bytes
  } else {
    []
  }
}

spec fn is_run_from(all_words: [Text], first: Int, key: Text) -> Bool {
  any end in first + 1..=all_words.size { joined(all_words, first, end) == key.bytes }
}

spec fn is_run(all_words: [Text], key: Text) -> Bool {
  any first in 0..all_words.size { is_run_from(all_words, first, key) }
}

// Whether `begins_a_key` is true of every start of `key`.
spec fn is_sought(key: Text, begins_a_key: fn(Str) -> Bool) -> Bool {
  every start: Text {
    if start.bytes.is_prefix_of(key.bytes) { begins_a_key(start) }
  }
}

fn runs_in(all_words: [Text], begins_a_key: fn(Str) -> Bool) -> Set<Text> {
  // Nothing is found but runs of whole words, and giving up on a run early loses no key.
  claim every key: Text {
    if result.has(key) { is_run(all_words, key) }
  }

  claim every key: Text {
    if is_run(all_words, key) and is_sought(key, begins_a_key) { result.has(key) }
  }

  var candidates = Set<Text>(), dead_ends = Set<Text>()
  for first in 0..all_words.size {
    // This gives the first claim, and the other two give the second.
    invariant every key: Text {
      if candidates.has(key) { is_run(all_words, key) }
    }

    invariant every key: Text {
      if dead_ends.has(key) { not begins_a_key(key) }
    }

    invariant every key: Text {
      every earlier in 0..first {
        if is_run_from(all_words, earlier, key) and is_sought(key, begins_a_key) {
          candidates.has(key)
        }
      }
    }

    var run = ""
    spec known = candidates
    for at in first..all_words.size {
      invariant every key: Text {
        if known.has(key) { candidates.has(key) }
      }

      invariant every key: Text {
        if candidates.has(key) { is_run(all_words, key) }
      }

      invariant every key: Text {
        every end in first + 1..=at {
          if joined(all_words, first, end) == key.bytes { candidates.has(key) }
        }
      }

      run.add(all_words[at])
      prove run.bytes == joined(all_words, first, at + 1)

      // Every longer run begins with this one, so a dead end rules them all out.
      prove every end in at + 1..=all_words.size {
        run.bytes.is_prefix_of(joined(all_words, first, end))
      }

      if candidates.has(run) { continue }
      if dead_ends.has(run) { break }
      if not begins_a_key(run) {
        dead_ends.add(run)
        break
      }

      candidates.add(run)
    }
  }

  candidates
}
