// What the whole register says about a note, for claims to use. These read every row and no index,
// and never run. `counted` is always the codes of the companies that count for the note.
part of register

// Whether `company` counts for this version of a note, which has these texts.
spec fn Register.counts(self, note: Text, version: Int, texts: [Str], company: Text) -> Bool {
  opaque
  @is_included(note, company)
    or (@mentioned_in(texts).has(company) and not @is_excluded(note, version, texts, company))
}

spec fn Register.is_included(self, note: Text, company: Text) -> Bool {
  any entry in @rulings.entries() {
    @is_latest(entry, note, company) and entry.1.decision is :include
  }
}

spec fn Register.is_excluded(self, note: Text, version: Int, texts: [Str], company: Text) -> Bool {
  any entry in @rulings.entries() {
    @is_latest(entry, note, company) and excludes(entry.1, version, @names_in(company, texts))
  }
}

spec fn excludes(ruling: Ruling, version: Int, found: [Text]) -> Bool {
  ruling.decision is :exclude
    and ruling.version == version
    and ruling.names is some(covered)
    and every name in found { covered.has(name) }
}

// Whether this is a ruling on that note and company, and none of the others has a later id.
spec fn Register.is_latest(self, entry: (Text, Ruling), note: Text, company: Text) -> Bool {
  entry.1.note == note and entry.1.company == company and every (id, other) in @rulings.entries() {
    if other.note == note and other.company == company { id <= entry.0 }
  }
}

// Whether a restriction holds the note in `region`.
pub spec fn Register.holds(self, counted: Set<Text>, day: Date, region: Code) -> Bool {
  any (_, restriction) in @restrictions.entries() {
    @restricts(counted, day, restriction) and clearance.is_for(restriction.regions, region)
  }
}

// Whether a disclosure rule requires `text` on the note in `region`.
pub spec fn Register.requires(
  self,
  counted: Set<Text>,
  day: Date,
  text: Text,
  region: Code,
) -> Bool {
  any (_, rule) in @disclosure_rules.entries() {
    @applies(counted, day, rule) and rule.text == text and clearance.is_for(rule.regions, region)
  }
}

spec fn Register.restricts(self, counted: Set<Text>, day: Date, restriction: Restriction) -> Bool {
  restriction.period.includes(day)
    and @reaches(restriction.company, restriction.threshold, counted, day)
}

spec fn Register.applies(self, counted: Set<Text>, day: Date, rule: DisclosureRule) -> Bool {
  rule.period.includes(day) and match (rule.company, rule.threshold) {
    (none, _) => true
    (some(head), none) => counted.has(head)
    (some(head), some(threshold)) => @reaches(head, threshold, counted, day)
  }
}

spec fn Register.reaches(
  self,
  head: Text,
  threshold: Percent,
  companies: Set<Text>,
  day: Date,
) -> Bool {
  opaque
  control.reaches(head, threshold, companies, (owner, company) => @stake(owner, company, day))
}

// How much of `company` is held by `owner` on `day`, in a Percent's units.
spec fn Register.stake(self, owner: Text, company: Text, day: Date) -> Int {
  claim result >= 0

  @links.entries()
    .sum(((_, link)) => if link.period.includes(day) { link.share(owner, company) } else { 0 })
}

spec fn Link.share(self, owner: Text, company: Text) -> Int {
  if @owner == owner and @company == company { @percent.units } else { 0 }
}

// The definitions above could be wrong, so the claims below put the harms in terms of rows.
//
// No note gets out on a company that's one or two links below a deal's, if each link gives control.
pub proof fn deal_holds_subsidiaries(
  register: Register,
  deal: (Text, Restriction),
  upper: (Text, Link),
  lower: (Text, Link),
  counted: Set<Text>,
  day: Date,
  region: Code,
) {
  require register.restrictions.entries().has(deal)
  require deal.1.kind is :confidential_deal and deal.1.period.includes(day)
  require every link in [upper, lower] {
    register.links.entries().has(link)
      and link.1.period.includes(day)
      and link.1.percent >= deal.1.threshold
  }

  require upper.1.owner == deal.1.company and (lower == upper or lower.1.owner == upper.1.company)
  require counted.has(lower.1.company)
  claim register.holds(counted, day, region)

  (head, child, last) = (deal.1.company, upper.1.company, lower.1.company)
  chain: List<Text> = if last == head or last == child {
    [head, child]
  } else {
    [head, child, last]
  }

  prove register.stake(head, child, day) >= deal.1.threshold.units
  prove register.stake(lower.1.owner, last, day) >= deal.1.threshold.units
  prove register.has_chain(chain, head, deal.1.threshold, day)
}

// No note is held unless a company that counts is restricted, or somebody has a stake in it.
pub proof fn unrelated_note_is_free(
  register: Register,
  counted: Set<Text>,
  day: Date,
  region: Code,
) {
  require every (_, restriction) in register.restrictions.entries() {
    not counted.has(restriction.company)
  }

  require every (_, link) in register.links.entries() { not counted.has(link.company) }
  claim not register.holds(counted, day, region)

  prove every company in counted {
    every owner: Text { register.stake(owner, company, day) == 0 }
  }
}

// A company that's found is never dropped without an exclusion on the record to answer for it.
pub proof fn found_company_counts(
  register: Register,
  note: Text,
  version: Int,
  texts: [Str],
  company: Text,
) {
  require register.mentioned_in(texts).has(company)
  claim if register.counted_in(note, version, texts) returns counted {
    counted.has(company) or any (_, ruling) in register.rulings.entries() {
      ruling.decision is :exclude
        and (ruling.note == note and ruling.version == version and ruling.company == company)
        and ruling.names is some(covered)
        and every name in register.names_in(company, texts) { covered.has(name) }
    }
  }
}

// No new version or new words get an included company out of a note. Only a later ruling can.
pub proof fn included_company_counts(
  register: Register,
  id: Text,
  inclusion: Ruling,
  version: Int,
  texts: [Str],
) {
  require register.rulings.entries().has((id, inclusion)) and inclusion.decision is :include
  require every (other_id, other) in register.rulings.entries() {
    other_id <= id or other.note != inclusion.note or other.company != inclusion.company
  }

  claim if register.counted_in(inclusion.note, version, texts) returns counted {
    counted.has(inclusion.company)
  }
}
