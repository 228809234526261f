// The claims compare disclosures by `wording_key`, and would still hold if it merged two that
// differ. So these tests say which texts are the same without it.
import ./periods { Period }

// Returns the disclosures of an edition for which each of these texts is required.
fn attached(texts: [Text]) -> List<Text> {
  day = time.date(Moment.epoch())
  rules = texts.map(text => DisclosureRule { text, period: Period { from: day } })
  facts = Facts { day, counted: Set(), holdings: Map(), restrictions: [], rules }
  :cleared(disclosures) = facts.findings().verdict("uk") else panic("nothing could hold it")
  disclosures
}

test "texts that differ only in case and spacing are one disclosure" {
  texts: List<Text> = ["We own 1.5%.", "Not advice.", " NOT\n advice. ", "We own 15%."]
  expect attached(texts) == ["We own 1.5%.", "Not advice.", "We own 15%."]
  expect attached(["We advise Nestlé.", "WE ADVISE NESTLE\u{301}."]) == ["We advise Nestlé."]
}

test "texts that a reader could take differently are all attached" {
  texts: List<Text> = [
    "We are not able.",
    "We are notable.",
    "We are able.",
    "Acme owns Bolt.",
    "Bolt owns Acme.",
    "Acme owns Bolt. Acme owns Bolt.",
    "We own 1 5%.",
    "We own 15%.",
    "We own 1⁵%.",
    "We advise Peña.",
    "We advise Pena.",
    "我们持有腾讯",
    "我们持有百度",
  ]

  expect attached(texts) == texts
}

test "any one letter, digit or sign makes a different disclosure, even in the longest text" {
  filler = "We own some. ".repeat(769)
  at = each(0, 5_000, filler.size)
  var texts: List<Text> = [filler]
  for c in "az019!\"#$%&'()*+,-./:;<=>?@[]^_|~£€¥é≥–".chars {
    texts.push("{filler[..at]}{c}{filler[at..]}")
  }

  expect attached(texts) == texts
}

test "no invisible character makes a different disclosure, wherever it is" {
  text = "We advise Nestle\u{301}."
  for code in 0..=0x10_ffff {
    c = Char.of(u32(code)) else continue
    if not unicode.is_default_ignorable(c) { continue }

    var texts: List<Text> = [text, "{text} {c}"]
    for (at, _) in unicode.char_indices(text) { texts.push("{text[..at]}{c}{text[at..]}") }
    expect attached(texts) == [text]
  }
}

test "every character is the same wording in either case, and however its accents are typed" {
  for code in 0..=0x10_ffff {
    c = Char.of(u32(code)) else continue
    text = "1 {c}"  // A space by itself would be refused as blank.
    for other in [unicode.upper(text), unicode.lower(text), unicode.nfd(text)] {
      if other != text { expect attached([text, other]) == [text] }
    }
  }
}

test "i, ı, I and İ are one letter, whose accents count, as a dot does on any other" {
  spellings = ["i", "ı", "I", "İ", "I\u{307}", "i\u{307}"]
  (first, second) = (each(spellings), each(spellings))
  others: List<Text> = ["{first}z\u{307}", "{first}z", "j\u{307}", "j"]
  expect attached(others) == others

  accents = ["", "\u{301}", "\u{302}", "\u{308}", "\u{323}", "\u{328}"]
  texts = accents.map(accent => "k{first}{accent}r")
  expect attached(texts + accents.map(accent => unicode.nfc("k{second}{accent}r"))) == texts
}

expect attached(["In Maßen.", "In Massen."]) == ["In Maßen."]

table Word | lower: Str | upper: Str {
  no       | "not"      | "NOT"
  able     | "able"     | "Able"
  notable  | "notable"  | "NOTABLE"
  plain    | "pena"     | "PENA"
  accented | "peña"     | "PEÑA"
  turkish  | "kırmızı"  | "KIRMIZI"
  dotted   | "değil"    | "DEĞİL"
}

table Space | text: Str {
  one       | " "
  two       | "  "
  line      | "\r\n"
  tab       | "\t"
  no_break  | "\u{a0}"
}

data Typed { space: Space, word: Word, is_upper: Bool }
type Sentence = List<Typed> where 1 <= it.size <= 2

fn typed(sentence: Sentence) -> Text {
  sentence
    .map(one => one.space.text + if one.is_upper { one.word.upper } else { one.word.lower })
    .join("")
}

test "of the texts that have the same words, just the first is attached" (
  sentences: List<Sentence>,
) {
  var seen = List<List<Word>>(), expected = List<Text>()
  for sentence in sentences {
    words = sentence.map(one => one.word)
    if not seen.has(words) { expected.push(typed(sentence)) }
    seen.push(words)
  }

  expect attached(sentences.map(sentence => typed(sentence))) == expected
}
