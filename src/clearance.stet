// Decides which regions may receive a note, and with which disclosures.
import time { Date }
import unicode
import ./control { Holdings, Percent, Percentage }
import ./policy { DisclosureRule, Restriction }
import ./terms { Code, Regions }

// What the register says that may bear on one note.
pub data Facts {
  day: Date,
  counted: Set<Text>,  // the codes of the companies that count, after rulings
  holdings: Holdings,
  restrictions: List<(Text, Restriction)>,  // with their ids
  rules: List<DisclosureRule>,
}

// The restrictions and rules that do apply to it, in at least one region.
pub type Findings { restrictions: List<(Text, Restriction)>, required: List<Required> }

// A key is slow to work out, so that's done once for each rule, and not again for each region.
type Required { rule: DisclosureRule, key: Text }
  claim @key == wording_key(@rule.text)

pub type Verdict = held | cleared(disclosures: List<Text>)

pub spec fn Facts.holds(self, region: Code) -> Bool {
  any (_, restriction) in @restrictions {
    @restricts(restriction) and is_for(restriction.regions, region)
  }
}

pub spec fn Facts.requires(self, text: Text, region: Code) -> Bool {
  any rule in @rules {
    @applies(rule) and rule.text == text and is_for(rule.regions, region)
  }
}

pub spec fn Facts.restricts(self, restriction: Restriction) -> Bool {
  restriction.period.includes(@day)
    and control.reaches_in(@holdings, restriction.company, restriction.threshold, @counted)
}

pub spec fn Facts.applies(self, rule: DisclosureRule) -> Bool {
  rule.period.includes(@day) and match (rule.company, rule.threshold) {
    (none, _) => true
    (some(head), none) => @counted.has(head)
    (some(head), some(threshold)) => control.reaches_in(@holdings, head, threshold, @counted)
  }
}

pub spec fn Findings.holds(self, region: Code) -> Bool {
  any (_, restriction) in @restrictions { is_for(restriction.regions, region) }
}

pub spec fn Findings.requires(self, text: Text, region: Code) -> Bool {
  any found in @required {
    found.rule.text == text and is_for(found.rule.regions, region)
  }
}

pub fn Facts.findings(self) -> Findings {
  claim every entry in @restrictions {
    if @restricts(entry.1) { result.restrictions.has(entry) }
  }

  claim every entry in result.restrictions { @restrictions.has(entry) and @restricts(entry.1) }

  claim every rule in @rules {
    if @applies(rule) {
      any found in result.required { found.rule == rule }
    }
  }

  claim every found in result.required { @rules.has(found.rule) and @applies(found.rule) }

  claim every region: Code { result.holds(region) == @holds(region) }
  claim every region: Code {
    every text: Text { result.requires(text, region) == @requires(text, region) }
  }

  Findings {
    restrictions: @restrictions.filter(entry => @is_restricted_by(entry.1)),
    required: @rules
      .filter(rule => @is_subject_to(rule))
      .map(rule => Required { rule, key: wording_key(rule.text) }),
  }
}

fn Facts.is_restricted_by(self, restriction: Restriction) -> Bool {
  claim if @day < restriction.period.from { not result }
  claim if restriction.period.until is some(last) and last < @day { not result }
  claim result == @restricts(restriction)

  restriction.period.includes(@day)
    and control.has_any_in_group(@holdings, restriction.company, restriction.threshold, @counted)
}

fn Facts.is_subject_to(self, rule: DisclosureRule) -> Bool {
  claim result == @applies(rule)

  if not rule.period.includes(@day) { return false }
  company = rule.company else return true
  threshold = rule.threshold else return @counted.has(company)
  control.has_any_in_group(@holdings, company, threshold, @counted)
}

pub fn Findings.verdict(self, region: Code) -> Verdict {
  claim (result is :held) == @holds(region)

  // Each required disclosure appears exactly once, and nothing else does.
  claim if result is :cleared(disclosures) {
    every text: Text {
      if @requires(text, region) { has_once(disclosures, text) }
    }
  }

  claim if result is :cleared(disclosures) {
    every text in disclosures { @requires(text, region) }
  }

  // Whatever `wording_key` does, no text is repeated.
  claim if result is :cleared(disclosures) {
    every i in 0..disclosures.size { not disclosures[..i].has(disclosures[i]) }
  }

  if @restrictions.any(entry => covers(entry.1.regions, region)) { return :held }

  var texts = List<Text>(), seen = Set<Str>()
  for at, found in @required {
    invariant every key: Text {
      texts.count(text => wording_key(text) == key) == if seen.has(key) { 1 } else { 0 }
    }

    invariant every earlier in @required[..at] {
      if is_for(earlier.rule.regions, region) { seen.has(earlier.key) }
    }

    if covers(found.rule.regions, region) and seen.add(found.key) { texts.push(found.rule.text) }
  }

  :cleared(texts)
}

// Returns the restrictions that hold the note in at least one of these regions.
pub fn Findings.holding(self, regions: [Code]) -> List<(Text, Restriction)> {
  claim every entry: (Text, Restriction) {
    result.has(entry)
      == (@restrictions.has(entry) and any region in regions { is_for(entry.1.regions, region) })
  }

  @restrictions.filter(entry => regions.any(region => covers(entry.1.regions, region)))
}

pub spec fn has_once(disclosures: [Text], required: Text) -> Bool {
  disclosures.count(text => wording_key(text) == wording_key(required)) == 1
}

pub spec fn is_for(regions: Regions?, region: Code) -> Bool {
  match regions {
    none => true
    some(listed) => any code in listed { code == region }
  }
}

fn covers(regions: Regions?, region: Code) -> Bool {
  regions is not some(listed) or listed.has(region)
}

// Returns the key that disclosures are compared by. Two are the same if they differ only in case,
// spacing and invisible characters. Any of them may be in Turkish, which pairs i with İ and ı with
// I, so all four are one letter.
fn wording_key(text: Str) -> Text {
  var visible = ""
  for c in text.chars {
    if not unicode.is_default_ignorable(c) {
      visible.push_char(if c is 'ı' | 'İ' { 'i' } else { c })
    }
  }

  key = unicode.name_key(unicode.words(visible).join(" "))
  if key.contains("\u{307}") { without_dots_on_i(key) } else { key }
}

// İ may also be typed as an I and a combining dot, with other accents before or after that.
fn without_dots_on_i(key: Str) -> Text {
  var plain = "", is_on_i = false
  for c in unicode.nfd(key).chars {
    if unicode.category(c) is not :nonspacing_mark { is_on_i = c == 'i' }
    if not (is_on_i and c == '\u{307}') { plain.push_char(c) }
  }

  unicode.nfc(plain)
}

// The harm: while the bank advises on a deal, a note about the company or one that it owns outright
// comes out somewhere. That can't happen, whatever the threshold and the other rules are.
pub proof fn no_note_on_a_deal_gets_out(
  facts: Facts,
  id: Text,
  deal: Restriction,
  company: Text,
  region: Code,
) {
  require facts.restrictions.has((id, deal)) and deal.kind is :confidential_deal
  require deal.period.includes(facts.day) and facts.counted.has(company)
  require company == deal.company
    or control.held_by(facts.holdings, [deal.company], company) >= Percentage(100).units
  claim facts.findings().verdict(region) is :held

  chain: List<Text> = if company == deal.company { [company] } else { [deal.company, company] }
  control.chain_reaches(facts.holdings, chain, deal.company, deal.threshold, facts.counted)
}
