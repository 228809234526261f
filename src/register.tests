import unicode
import ./companies { Name }
import ./control { Percentage }
import ./terms

fn register_of(companies: [(Str, Company)]) -> Register {
  var register = Register {}
  for (code, company) in companies { register.companies.put(code, company) }
  register
}

fn Register.codes_in(self, texts: [Str]) -> List<Text> { @mentioned_in(texts).keys().sorted() }

test "a company is found by its name or any alias" {
  var register = register_of([
    ("acme", Company { name: "Acme plc", aliases: ["ACM.L", "Acme", "ACME"] }),
    ("acme-us", Company { name: "Acme" }),
    ("bolt", Company { name: "Bolt Mining" }),
  ])

  expect register.codes_in(["ACM.L is up", "and so is Bolt Mining"]) == ["acme", "bolt"]
  expect register.codes_in(["Acme is up"]) == ["acme", "acme-us"]
  expect register.codes_in(["Bolt", "Mining"]) == []

  register.companies.put("acme", Company { name: "Apex" })
  expect register.codes_in(["ACM.L is up"]) == []
  expect register.codes_in(["Apex is up"]) == ["acme"]
}

test "a short name is found as an alias is, and an alias isn't shortened" {
  register = register_of([
    ("tesla", Company { name: "Tesla, Inc." }),
    ("bolt", Company { name: "Bolt Mining", aliases: ["Old Bolt Ltd"] }),
  ])

  for text in ["Sell Tesla", "TESLA’s margins", "TeslaInc"] {
    expect register.codes_in([text]) == ["tesla"]
  }

  expect register.codes_in(["Old Bolt Ltd."]) == ["bolt"]
  expect register.codes_in(["Old Bolt", "Teslas"]) == []
}

test "a huge word, or a name that grows when it's folded, is just text" {
  name: Name = "ﷺ".repeat(100)
  register = register_of([("long", Company { name })])
  expect register.codes_in(["a".repeat(100_000), name]) == ["long"]
}

// These take one to four bytes, and are so few that names often begin with each other.
table Piece | text: Str {
  latin     | "a"
  last      | "z"
  digit     | "2"
  cyrillic  | "я"
  han       | "日"
  rare_han  | "𠮷"
  sign      | "²"
  space     | " "
}

type Pieces = List<Piece> where 1 <= it.size <= 3

fn text_of(pieces: [Piece]) -> Text { pieces.map(piece => piece.text).join("") }

test "the index finds the same companies as trying every name against every run of words" (
  names: List<Pieces>,
  parts: [Pieces; 4],
) {
  text = parts.map(part => text_of(part)).join("")
  runs = mentions.candidate_keys(text, _ => true)
  var register = Register {}, expected = Set<Text>()
  for code, pieces in names {
    name = Name.of(text_of(pieces)) else continue
    register.companies.put("{code}", Company { name })
    if mentions.name_keys(name).any(key => runs.has(key)) { expected.add("{code}") }
  }

  expect register.mentioned_in([text]) == expected

  matches = register.matches_in([text])
  expect matches.map(found => copy found.company) == expected.keys().sorted()
  expect matches.all(found => found.evidence.value.count > 0)
}

const legal_endings = [
  "plc", "Ltd", "Limited", "Inc", "Corp", "Corporation", "Co", "&", "LLC", "LLP", "AG", "SA", "SE",
  "NV", "SpA", "GmbH", "Group", "Holding", "Holdings",
]

// Most of these are nearly endings.
const other_words = ["Tesco", "USA", "Groups", "and", "Co-op", "(plc)", "Co.,Ltd.", "3", "日本"]
const spaces = [" ", "  ", ", ", "\t", "\u{a0}", "\u{3000}"]

type Style = listed | upper | lower | stop | stops
data Ending { which: u8, style: Style, space: u8 }
type Endings = List<Ending> where it.size <= 4

fn pick(choices: [Str], number: u8) -> Text { choices[number % choices.size] }

// Returns the ending as it's typed, with the space that follows it.
fn Ending.text(self) -> Text {
  listed = pick(legal_endings, @which)
  styled = match @style {
    :listed => listed
    :upper => listed.upper_ascii()
    :lower => listed.lower_ascii()
    :stop => "{listed}."
    :stops => listed.char_list().map(c => "{c}.").join("")
  }

  styled + pick(spaces, @space)
}

test "a company is found with any of its endings left off, but with no other word left off" (
  inside: Endings,
  word: u8,
  space: u8,
  endings: Endings,
) {
  var parts = inside.map(ending => ending.text())
  parts.push(pick(other_words, word) + pick(spaces, space))
  needed = parts.size
  parts += endings.map(ending => ending.text())

  register = register_of([("x", Company { name: parts.join("") })])
  for written in 0..=parts.size {
    expect register.mentioned_in(["Buy {parts[..written].join("")}now."]).has("x")
      == (written >= needed)
  }
}

const joiners = ["\u{ad}", "\u{2060}", "\u{feff}"]

// Returns the text with the joiner at each position in turn, and then at all of them.
fn with_joiner(text: Str, joiner: Str) -> List<Text> {
  var spellings = List<Text>()
  for (at, _) in unicode.char_indices("{text}.") {
    spellings.push("{text[..at]}{joiner}{text[at..]}")
  }

  spellings + [text.char_list().map(c => "{joiner}{c}").join("") + joiner]
}

test "a soft hyphen or a word joiner, in a note or a name, never changes who is mentioned" (
  stem: Pieces,
  ending: Ending?,
  before: Pieces,
  after: Pieces,
  joiner: u8,
) {
  name = Name.of("{text_of(stem)} {ending.map(it => it.text()) else ""}") else return
  register = register_of([("x", Company { name })])
  for text in [text_of(before + stem + after), text_of(before + after), text_of(stem)] {
    expected = register.codes_in([text])
    for pasted in with_joiner(text, pick(joiners, joiner)) {
      expect register.codes_in([pasted]) == expected
    }

    for pasted in with_joiner(name, pick(joiners, joiner)) {
      expect register_of([("x", Company { name: pasted })]).codes_in([text]) == expected
    }
  }
}

fn march(day: Int) -> Date { Date.of(2027, 3, day) else panic("not a day in March") }

fn Register.holdings_above(self, companies: [Text], day: Date) -> Holdings {
  @holdings_in(@with_owners(Set.of(companies), day), day)
}

test "only the stakes above a company, on the day, are gathered" {
  var register = Register {}
  for id, (owner, company, first, last) in [
    ("a", "b", 1, 9),
    ("b", "c", 5, 20),
    ("c", "d", 1, 20),
    ("c", "a", 1, 2),
  ] {
    period = Period { from: march(first), until: march(last) }
    register.links.put("{id}", Link { owner, company, percent: 10, period })
  }

  expect register.holdings_above(["c"], march(4)).keys() == []
  expect register.holdings_above(["c"], march(9)).keys() == ["b", "a"]
  expect register.holdings_above(["c"], march(10)).keys() == ["b"]
}

// The rest of this file compares clearance with a slow model, in a world that's small enough for
// links, rules and mentions to meet often.
type Firm = acme | bolt | crux | dune | echo | fern | gale
type Nickname = north | north_star | star | starling

// Sums of these often reach a threshold exactly, or miss it by the least that they can.
table Share      | units: Int {
  least          | 1
  quarter        | 250_000
  third          | 333_333
  under_half     | 499_999
  half           | 500_000
  over_half      | 500_001
  two_thirds     | 666_667
  three_quarters | 750_000
  whole          | 1_000_000
}

type Day = Int where 1 <= it <= 3
type Days = always | from(Day) | until(Day) | only(Day)
type Area = everywhere | uk | us
type Notice = first | second | third

data World {
  aliases: List<(Firm, Nickname)>,
  links: List<(Firm, Firm, Share, Days)>,
  restrictions: List<(Firm, Share, Area, Days)>,
  rules: List<(Notice, (Firm, Share?)?, Area, Days)>,
}

fn Days.period(self) -> Period {
  match self {
    :always => Period { from: march(1) }
    :from(day) => Period { from: march(day) }
    :until(day) => Period { from: march(1), until: march(day) }
    :only(day) => Period { from: march(day), until: march(day) }
  }
}

fn Area.regions(self) -> terms.Regions? {
  if self is :everywhere { none } else { some([@name]) }
}

fn percent_of(share: Share) -> Percent { Percentage.units(share.units) }

// Makes a register that had `earlier` have this world, by replacing, adding and removing entries.
fn World.write_over(self, earlier: World, edit register: Register) {
  for firm in Firm.all {
    var aliases = List<Name>()
    for (owner, nickname) in @aliases {
      if owner == firm { aliases.push_unique(nickname.name) }
    }

    register.companies.put(firm.name, Company { name: firm.name, aliases })
  }

  for id, (owner, firm, share, days) in @links {
    if owner == firm {
      // The service refuses such a link, and it would change nothing.
      register.links.remove("{id}")
      continue
    }

    link = Link {
      owner: owner.name,
      company: firm.name,
      percent: percent_of(share),
      period: days.period(),
    }

    register.links.put("{id}", link)
  }

  for id, (firm, share, area, days) in @restrictions {
    restriction = Restriction {
      kind: if area is :everywhere { :confidential_deal } else { :quiet_period },
      company: firm.name,
      threshold: percent_of(share),
      regions: area.regions(),
      period: days.period(),
    }

    register.restrictions.put("{id}", restriction)
  }

  for id, (notice, subject, area, days) in @rules {
    var rule = DisclosureRule { text: notice.name, regions: area.regions(), period: days.period() }
    if subject is some((firm, share)) {
      rule = DisclosureRule { ..rule, company: firm.name, threshold: share.map(n => percent_of(n)) }
    }

    register.disclosure_rules.put(id.zero_pad(9), rule)
  }

  for id in @links.size..earlier.links.size { register.links.remove("{id}") }
  for id in @restrictions.size..earlier.restrictions.size { register.restrictions.remove("{id}") }
  for id in @rules.size..earlier.rules.size { register.disclosure_rules.remove(id.zero_pad(9)) }
}

fn Days.has(self, day: Day) -> Bool {
  match self {
    :always => true
    :from(first) => day >= first
    :until(last) => day <= last
    :only(one) => day == one
  }
}

fn World.reaches(self, head: Firm, threshold: Share, counted: [Firm], day: Day) -> Bool {
  var group: List<Firm> = [head]
  for _ in Firm.all {
    for firm in Firm.all {
      held = @links.sum(((owner, owned, share, days)) => {
        if owned == firm and group.has(owner) and days.has(day) { share.units } else { 0 }
      })

      if held >= threshold.units { group.push_unique(firm) }
    }
  }

  counted.any(firm => group.has(firm))
}

fn World.verdict(self, counted: [Firm], region: Area, day: Day) -> clearance.Verdict {
  for (firm, share, area, days) in @restrictions {
    if area is not :everywhere and area != region { continue }
    if days.has(day) and @reaches(firm, share, counted, day) { return :held }
  }

  var texts = List<Text>()
  for (notice, subject, area, days) in @rules {
    is_about_it = match subject {
      none => true
      some((firm, none)) => counted.has(firm)
      some((firm, some(share))) => @reaches(firm, share, counted, day)
    }

    if is_about_it and days.has(day) and (area is :everywhere or area == region) {
      texts.push_unique(notice.name)
    }
  }

  :cleared(texts)
}

// Returns the firms that a text mentions if it has this nickname, which may have others inside it.
fn World.known_as(self, written: Nickname) -> List<Firm> {
  @aliases
    .filter(
      ((_, alias)) => alias == written or (written is :north_star and alias is :north | :star)
    )
    .map(((firm, _)) => firm)
}

fn World.expect_agrees(self, register: Register, texts: [Str], mentioned: [Firm]) {
  for day in 1..=3 {
    facts = register.facts_about("note", 1, texts, march(day))
    expect facts.counted == Set.of(mentioned.map(firm => "{firm}"))
    findings = facts.findings()
    for region in [Area.uk, Area.us] {
      expect findings.verdict(region.name) == @verdict(mentioned, region, day)
    }
  }
}

test "clearance agrees with a slow model, as entries are replaced and removed" (
  first: World,
  second: World,
) {
  empty = World { aliases: [], links: [], restrictions: [], rules: [] }
  var register = Register {}
  for (earlier, world) in [(empty, first), (first, second)] {
    world.write_over(earlier, edit register)
    for in_title in Firm.all {
      for in_body in Firm.all {
        world.expect_agrees(register, ["On {in_title}", "We like {in_body}."], [in_title, in_body])
      }
    }

    for nickname in Nickname.all {
      world.expect_agrees(register, ["We like {nickname}."], world.known_as(nickname))
    }
  }
}
