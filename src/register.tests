import ./companies { Name }
import ./control { Percentage }
import ./terms

fn march(day: Int) -> Date { Date.of(2027, 3, day) else panic("not a day in March") }

fn Register.holdings_above(self, companies: [Text], day: Date) -> Holdings {
  @holdings_in(@with_owners(Set.of(companies), day), day)
}

test "only the stakes above a company, on the day, are gathered" {
  var register = Register {}
  for id, (owner, company, first, last) in [
    ("a", "b", 1, 9),
    ("b", "c", 5, 20),
    ("c", "d", 1, 20),
    ("c", "a", 1, 2),
  ] {
    period = Period { from: march(first), until: march(last) }
    register.links.put("{id}", Link { owner, company, percent: 10, period })
  }

  expect register.holdings_above(["c"], march(4)).keys() == []
  expect register.holdings_above(["c"], march(9)).keys() == ["b", "a"]
  expect register.holdings_above(["c"], march(10)).keys() == ["b"]
}

// The rest of this file compares clearance with a slow model, in a world that's small enough for
// links, rules and mentions to meet often.
type Firm = acme | bolt | crux | dune | echo | fern | gale
type Nickname = north | north_star | star | starling

// Sums of these often reach a threshold exactly, or miss it by the least that they can.
table Share      | units: Int {
  least          | 1
  quarter        | 250_000
  third          | 333_333
  under_half     | 499_999
  half           | 500_000
  over_half      | 500_001
  two_thirds     | 666_667
  three_quarters | 750_000
  whole          | 1_000_000
}

type Day = Int where 1 <= it <= 3
type Days = always | from(Day) | until(Day) | only(Day)
type Area = everywhere | uk | us
type Notice = first | second | third

data World {
  aliases: List<(Firm, Nickname)>,
  links: List<(Firm, Firm, Share, Days)>,
  restrictions: List<(Firm, Share, Area, Days)>,
  rules: List<(Notice, (Firm, Share?)?, Area, Days)>,
}

fn Days.period(self) -> Period {
  match self {
    :always => Period { from: march(1) }
    :from(day) => Period { from: march(day) }
    :until(day) => Period { from: march(1), until: march(day) }
    :only(day) => Period { from: march(day), until: march(day) }
  }
}

fn Area.regions(self) -> terms.Regions? {
  if self is :everywhere { none } else { some([@name]) }
}

fn percent_of(share: Share) -> Percent { Percentage.units(share.units) }

// Makes a register that had `earlier` have this world, by replacing, adding and removing entries.
fn World.write_over(self, earlier: World, edit register: Register) {
  for firm in Firm.all {
    var aliases = List<Name>()
    for (owner, nickname) in @aliases {
      if owner == firm { aliases.push_unique(nickname.name) }
    }

    register.companies.put(firm.name, Company { name: firm.name, aliases })
  }

  for id, (owner, firm, share, days) in @links {
    if owner == firm {
      // The service refuses such a link, and it would change nothing.
      register.links.remove("{id}")
      continue
    }

    link = Link {
      owner: owner.name,
      company: firm.name,
      percent: percent_of(share),
      period: days.period(),
    }

    register.links.put("{id}", link)
  }

  for id, (firm, share, area, days) in @restrictions {
    restriction = Restriction {
      kind: if area is :everywhere { :confidential_deal } else { :quiet_period },
      company: firm.name,
      threshold: percent_of(share),
      regions: area.regions(),
      period: days.period(),
    }

    register.restrictions.put("{id}", restriction)
  }

  for id, (notice, subject, area, days) in @rules {
    var rule = DisclosureRule { text: notice.name, regions: area.regions(), period: days.period() }
    if subject is some((firm, share)) {
      rule = DisclosureRule { ..rule, company: firm.name, threshold: share.map(n => percent_of(n)) }
    }

    register.disclosure_rules.put(id.zero_pad(9), rule)
  }

  for id in @links.size..earlier.links.size { register.links.remove("{id}") }
  for id in @restrictions.size..earlier.restrictions.size { register.restrictions.remove("{id}") }
  for id in @rules.size..earlier.rules.size { register.disclosure_rules.remove(id.zero_pad(9)) }
}

fn Days.has(self, day: Day) -> Bool {
  match self {
    :always => true
    :from(first) => day >= first
    :until(last) => day <= last
    :only(one) => day == one
  }
}

fn World.reaches(self, head: Firm, threshold: Share, counted: [Firm], day: Day) -> Bool {
  var group: List<Firm> = [head]
  for _ in Firm.all {
    for firm in Firm.all {
      held = @links.sum(((owner, owned, share, days)) => {
        if owned == firm and group.has(owner) and days.has(day) { share.units } else { 0 }
      })

      if held >= threshold.units { group.push_unique(firm) }
    }
  }

  counted.any(firm => group.has(firm))
}

fn World.verdict(self, counted: [Firm], region: Area, day: Day) -> clearance.Verdict {
  for (firm, share, area, days) in @restrictions {
    if area is not :everywhere and area != region { continue }
    if days.has(day) and @reaches(firm, share, counted, day) { return :held }
  }

  var texts = List<Text>()
  for (notice, subject, area, days) in @rules {
    is_about_it = match subject {
      none => true
      some((firm, none)) => counted.has(firm)
      some((firm, some(share))) => @reaches(firm, share, counted, day)
    }

    if is_about_it and days.has(day) and (area is :everywhere or area == region) {
      texts.push_unique(notice.name)
    }
  }

  :cleared(texts)
}

// Returns the firms that a text mentions if it has this nickname, which may have others inside it.
fn World.known_as(self, written: Nickname) -> List<Firm> {
  @aliases
    .filter(
      ((_, alias)) => alias == written or (written is :north_star and alias is :north | :star)
    )
    .map(((firm, _)) => firm)
}

fn World.expect_agrees(self, register: Register, texts: [Str], mentioned: [Firm]) {
  for day in 1..=3 {
    facts = register.facts_about("note", 1, texts, march(day))
    expect facts.counted == Set.of(mentioned.map(firm => "{firm}"))
    findings = facts.findings()
    for region in [Area.uk, Area.us] {
      expect findings.verdict(region.name) == @verdict(mentioned, region, day)
    }
  }
}

test "clearance agrees with a slow model, as entries are replaced and removed" (
  first: World,
  second: World,
) {
  empty = World { aliases: [], links: [], restrictions: [], rules: [] }
  var register = Register {}
  for (earlier, world) in [(empty, first), (first, second)] {
    world.write_over(earlier, edit register)
    for in_title in Firm.all {
      for in_body in Firm.all {
        world.expect_agrees(register, ["On {in_title}", "We like {in_body}."], [in_title, in_body])
      }
    }

    for nickname in Nickname.all {
      world.expect_agrees(register, ["We like {nickname}."], world.known_as(nickname))
    }
  }
}
