// What the whole register says about a note that mentions some companies, for claims to use. These
// read every row and no index, and never run.
part of register

// Whether a restriction holds the note in `region`.
pub spec fn Register.holds(self, mentioned: Set<Text>, day: Date, region: Code) -> Bool {
  any (_, restriction) in @restrictions.entries() {
    @restricts(mentioned, day, restriction) and clearance.is_for(restriction.regions, region)
  }
}

// Whether a disclosure rule requires `text` on the note in `region`.
pub spec fn Register.requires(
  self,
  mentioned: Set<Text>,
  day: Date,
  text: Text,
  region: Code,
) -> Bool {
  any (_, rule) in @disclosure_rules.entries() {
    @applies(mentioned, day, rule) and rule.text == text and clearance.is_for(rule.regions, region)
  }
}

spec fn Register.restricts(
  self,
  mentioned: Set<Text>,
  day: Date,
  restriction: Restriction,
) -> Bool {
  restriction.period.includes(day)
    and @reaches(restriction.company, restriction.threshold, mentioned, day)
}

spec fn Register.applies(self, mentioned: Set<Text>, day: Date, rule: DisclosureRule) -> Bool {
  rule.period.includes(day) and match (rule.company, rule.threshold) {
    (none, _) => true
    (some(head), none) => mentioned.has(head)
    (some(head), some(threshold)) => @reaches(head, threshold, mentioned, day)
  }
}

spec fn Register.reaches(
  self,
  head: Text,
  threshold: Percent,
  companies: Set<Text>,
  day: Date,
) -> Bool {
  opaque
  control.reaches(head, threshold, companies, (owner, company) => @stake(owner, company, day))
}

// How much of `company` is held by `owner` on `day`, in a Percent's units.
spec fn Register.stake(self, owner: Text, company: Text, day: Date) -> Int {
  claim result >= 0

  @links.entries()
    .sum(((_, link)) => if link.period.includes(day) { link.share(owner, company) } else { 0 })
}

spec fn Link.share(self, owner: Text, company: Text) -> Int {
  if @owner == owner and @company == company { @percent.units } else { 0 }
}
