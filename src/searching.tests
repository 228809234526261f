import unicode
import ./companies { Name }

fn register_of(companies: [(Str, Company)]) -> Register {
  var register = Register {}
  for (code, company) in companies { register.companies.put(code, company) }
  register
}

fn Register.codes_in(self, texts: [Str]) -> List<Text> { @mentioned_in(texts).keys().sorted() }

test "a company is found by its name or any alias" {
  var register = register_of([
    ("acme", Company { name: "Acme plc", aliases: ["ACM.L", "Acme", "ACME"] }),
    ("acme-us", Company { name: "Acme" }),
    ("bolt", Company { name: "Bolt Mining" }),
  ])

  expect register.codes_in(["ACM.L is up", "and so is Bolt Mining"]) == ["acme", "bolt"]
  expect register.codes_in(["Acme is up"]) == ["acme", "acme-us"]
  expect register.codes_in(["Bolt", "Mining"]) == []

  register.companies.put("acme", Company { name: "Apex" })
  expect register.codes_in(["ACM.L is up"]) == []
  expect register.codes_in(["Apex is up"]) == ["acme"]
}

test "a short name is found as an alias is, and an alias isn't shortened" {
  register = register_of([
    ("tesla", Company { name: "Tesla, Inc." }),
    ("bolt", Company { name: "Bolt Mining", aliases: ["Old Bolt Ltd"] }),
  ])

  for text in ["Sell Tesla", "TESLA’s margins", "TeslaInc"] {
    expect register.codes_in([text]) == ["tesla"]
  }

  expect register.codes_in(["Old Bolt Ltd."]) == ["bolt"]
  expect register.codes_in(["Old Bolt", "Teslas"]) == []
}

test "a huge word, or a name that grows when it's folded, is just text" {
  name: Name = "ﷺ".repeat(100)
  register = register_of([("long", Company { name })])
  expect register.codes_in(["a".repeat(100_000), name]) == ["long"]
}

// These take one to four bytes, and are so few that names often begin with each other.
table Piece | text: Str {
  latin     | "a"
  last      | "z"
  digit     | "2"
  cyrillic  | "я"
  han       | "日"
  rare_han  | "𠮷"
  sign      | "²"
  space     | " "
}

type Pieces = List<Piece> where 1 <= it.size <= 3

fn text_of(pieces: [Piece]) -> Text { pieces.map(piece => piece.text).join("") }

test "the index finds the same companies as trying every name against every run of words" (
  names: List<Pieces>,
  parts: [Pieces; 4],
) {
  text = parts.map(part => text_of(part)).join("")
  runs = mentions.candidate_keys(text, _ => true)
  var register = Register {}, expected = Set<Text>()
  for code, pieces in names {
    name = Name.of(text_of(pieces)) else continue
    register.companies.put("{code}", Company { name })
    if mentions.name_keys(name).any(key => runs.has(key)) { expected.add("{code}") }
  }

  expect register.mentioned_in([text]) == expected

  matches = register.matches_in([text])
  expect matches.map(found => copy found.company) == expected.keys().sorted()
  expect matches.all(found => found.evidence.value.count > 0)
}

const legal_endings = [
  "plc", "Ltd", "Limited", "Inc", "Corp", "Corporation", "Co", "&", "LLC", "LLP", "AG", "SA", "SE",
  "NV", "SpA", "GmbH", "Group", "Holding", "Holdings",
]

// Most of these are nearly endings.
const other_words = ["Tesco", "USA", "Groups", "and", "Co-op", "(plc)", "Co.,Ltd.", "3", "日本"]
const spaces = [" ", "  ", ", ", "\t", "\u{a0}", "\u{3000}"]

type Style = listed | upper | lower | stop | stops
data Ending { which: u8, style: Style, space: u8 }
type Endings = List<Ending> where it.size <= 4

fn pick(choices: [Str], number: u8) -> Text { choices[number % choices.size] }

// Returns the ending as it's typed, with the space that follows it.
fn Ending.text(self) -> Text {
  listed = pick(legal_endings, @which)
  styled = match @style {
    :listed => listed
    :upper => listed.upper_ascii()
    :lower => listed.lower_ascii()
    :stop => "{listed}."
    :stops => listed.char_list().map(c => "{c}.").join("")
  }

  styled + pick(spaces, @space)
}

test "a company is found with any of its endings left off, but with no other word left off" (
  inside: Endings,
  word: u8,
  space: u8,
  endings: Endings,
) {
  var parts = inside.map(ending => ending.text())
  parts.push(pick(other_words, word) + pick(spaces, space))
  needed = parts.size
  parts += endings.map(ending => ending.text())

  register = register_of([("x", Company { name: parts.join("") })])
  for written in 0..=parts.size {
    expect register.mentioned_in(["Buy {parts[..written].join("")}now."]).has("x")
      == (written >= needed)
  }
}

const joiners = ["\u{ad}", "\u{2060}", "\u{feff}"]

// Returns the text with the joiner at each position in turn, and then at all of them.
fn with_joiner(text: Str, joiner: Str) -> List<Text> {
  var spellings = List<Text>()
  for (at, _) in unicode.char_indices("{text}.") {
    spellings.push("{text[..at]}{joiner}{text[at..]}")
  }

  spellings + [text.char_list().map(c => "{joiner}{c}").join("") + joiner]
}

test "a soft hyphen or a word joiner, in a note or a name, never changes who is mentioned" (
  stem: Pieces,
  ending: Ending?,
  before: Pieces,
  after: Pieces,
  joiner: u8,
) {
  name = Name.of("{text_of(stem)} {ending.map(it => it.text()) else ""}") else return
  register = register_of([("x", Company { name })])
  for text in [text_of(before + stem + after), text_of(before + after), text_of(stem)] {
    expected = register.codes_in([text])
    for pasted in with_joiner(text, pick(joiners, joiner)) {
      expect register.codes_in([pasted]) == expected
    }

    for pasted in with_joiner(name, pick(joiners, joiner)) {
      expect register_of([("x", Company { name: pasted })]).codes_in([text]) == expected
    }
  }
}
