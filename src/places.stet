// Counts and quotes the places where the search in mentions.stet found each name. This is only for
// people to read, and no hold or disclosure depends on it.
import ./mentions
import ./words { Reading, Span, readings }

const max_quotes = 50
const margin = 40  // in characters, on each side of a quote

pub data Evidence { count: Int, quotes: List<Text> }

// `text` is a position among the texts that were searched.
data Place { text: Int, span: Span }

// A long note can have millions of places, so this keeps only those that will be quoted.
type Tally { count: Int = 0, latest_start: (Int, Int)? = none, quoted: List<Place> = [] }

// Returns the evidence for each name. `candidates` has the texts' `candidate_keys` for these names.
pub fn evidence_for(names: Set<Text>, texts: [Str], candidates: Set<Text>) -> Map<Text, Evidence> {
  listed = names.keys()
  var spelled_by = Map.of(candidates.keys(), run => (copy run, List<Int>()))
  for number, name in listed {
    for key in mentions.name_keys(name) { spelled_by.get_or_insert(key, []).push(number) }
  }

  var tallies = List.filled(listed.size, Tally {})
  for at, text in texts {
    each_place(text, spelled_by, (number, span) => tallies[number].add(Place { text: at, span }))
  }

  var evidence = Map<Text, Evidence>()
  for number, tally in tallies {
    quotes = tally.quoted.map(place => quote(texts[place.text], place.span))
    evidence[listed[number]] = Evidence { count: tally.count, quotes }
  }

  evidence
}

// Visits each run of words that spells a name, in the order that they begin. `spelled_by` has every
// run that begins a name, with the numbers of the names that it spells in full.
fn each_place(text: Str, spelled_by: Map<Text, List<Int>>, visit: fn(Int, Span)) {
  both = readings(text)
  var starts = List<(Int, Int, Int)>()
  for which, reading in both {
    for first, span in reading.spans { starts.push((span.start, which, first)) }
  }

  starts.sort()
  for (start, which, first) in starts {
    Reading { words, spans } = both[which]
    var run = ""
    for last in first..words.size {
      run.add(words[last])
      numbers = spelled_by.get(run) else break
      for number in numbers { visit(number, Span { start, end: spans[last].end }) }
    }
  }
}

// Places have to come in order. Those that begin together are one, which is as long as the longest.
fn Tally.add(edit self, place: Place) {
  start = (place.text, place.span.start)
  if @latest_start != start {
    @latest_start = start
    @count += 1
    if @count <= max_quotes { @quoted.push(place) }
  } else if @count <= max_quotes and place.span.end > @quoted[@count - 1].span.end {
    @quoted[@count - 1] = place
  }
}

fn quote(text: Str, span: Span) -> Text {
  // No character takes more than four bytes.
  before = text[..span.start].last_bytes(4 * margin).char_list()
  after = text[span.end..].first_bytes(4 * margin).char_list()
  start = span.start - before.last_items(margin).sum(c => c.utf8_size())
  end = span.end + after.first_items(margin).sum(c => c.utf8_size())
  text[start..end]
}
