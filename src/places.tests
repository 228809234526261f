fn evidence(name: Text, texts: [Str]) -> Evidence {
  keys = mentions.name_keys(name)
  var candidates = Set<Text>()
  for text in texts {
    candidates.add_all(mentions.candidate_keys(text, run => keys.any(key => key.starts_with(run))))
  }

  evidence_for(Set.of([name]), texts, candidates).get(name) else panic("the name was left out")
}

expect evidence("BP", ["BP", "BP"]).count == 2
expect evidence("BP", ["B", "P"]) == Evidence { count: 0, quotes: [] }
expect evidence("Ha Ha", ["ha ha ha"]).count == 2

test "a quote has 40 characters on each side, however many bytes they take" {
  filler = each(".", "«", "—", "𠮷")
  (far, near) = (filler.repeat(41), filler.repeat(40))
  typed = each("Nestlé", "NESTLE\u{301}\u{323}", "Nest{" ".repeat(500)}le")
  expect evidence("Nestle", ["{far}{typed}{far}"]).quotes == ["{near}{typed}{near}"]
}

test "a soft hyphen or a word joiner is quoted as typed, and doesn't begin or end a place" {
  (joiner, dots) = (each("\u{ad}", "\u{2060}", "\u{feff}"), ".".repeat(39))
  after = each("", "..")
  quoted = "{dots}{joiner}B{joiner}P{joiner}{dots}"
  expect evidence("BP", ["..{quoted}{after}"]) == Evidence { count: 1, quotes: [quoted] }
}

test "a place that both readings find is one, and the longer is quoted" {
  dots = ".".repeat(40)
  expect evidence("Canal+", ["Canal+{dots}."]) == Evidence { count: 1, quotes: ["Canal+{dots}"] }
}

test "every place is counted, and the first 50 are quoted, whichever reading finds them" {
  dots = ".".repeat(40)
  count = each(49, 50, 51, 200)
  spellings = ["E²", "E2", "E"]
  quotes = List.filled_by(count, n => "{n.zero_pad(39)} {spellings[n % 3]}{dots}")
  expect evidence("E²", [quotes[0], quotes[1..].join("")])
    == Evidence { count, quotes: quotes.first_items(50) }
}

// The rest of this file compares the evidence with a slow model, which knows how each piece of a
// text is read, and never splits one into words.
table Piece | typed: Str | without_signs: Str | with_signs: Str {
  letter    | "e"        | "e"                | "e"
  accented  | "E\u{301}" | "e"                | "e"
  doubled   | "éé"       | "ee"               | "ee"
  digit     | "2"        | "2"                | "2"
  raised    | "²"        | ""                 | "2"
  ampersand | "&"        | "and"              | "and"
  plus      | "+"        | ""                 | "and"
  euro      | "€"        | ""                 | ""
}

type NamePieces = List<Piece> where 1 <= it.size <= 3
type TextPieces = List<Piece> where it.size <= 12

const gap = " —————————— "

fn typed(pieces: [Piece]) -> Text { pieces.map(piece => piece.typed).join(gap) }

fn spelled(pieces: [Piece], has_signs: Bool) -> Text {
  pieces.map(piece => if has_signs { piece.with_signs } else { piece.without_signs }).join("")
}

fn is_place(run: [Piece], name: [Piece]) -> Bool {
  [false, true].any(has_signs => {
    spelled(run.first_items(1), has_signs) != ""
      and spelled(run.last_items(1), has_signs) != ""
      and [spelled(name, false), spelled(name, true)].has(spelled(run, has_signs))
  })
}

fn slow_quotes(text: [Piece], name: [Piece]) -> List<Text> {
  var quotes = List<Text>()
  for first in 0..text.size {
    for last in reverse first..text.size {
      if not is_place(text[first..=last], name) { continue }
      end = typed(text[..=last]).char_count()
      start = end - typed(text[first..=last]).char_count()
      var quoted = ""
      for at, c in typed(text).char_list() {
        if start - 40 <= at < end + 40 { quoted.push_char(c) }
      }

      quotes.push(quoted)
      break
    }
  }

  quotes
}

test "the evidence agrees with a slow model" (
  name: NamePieces,
  title: TextPieces,
  body: TextPieces,
) {
  for size in 1..=name.size {
    quotes = slow_quotes(title, name[..size]) + slow_quotes(body, name[..size])
    expect evidence(typed(name[..size]), [typed(title), typed(body)])
      == Evidence { count: quotes.size, quotes }
  }
}
