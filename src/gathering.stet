// Gathers the part of the register that may bear on a note. Only a rule about a company that
// counts, or about one of its owners, can reach the note, so the rest isn't read.
part of register

// Gathers what may bear on this version of a note, which has these texts.
pub fn Register.facts_about(self, note: Text, version: Int, texts: [Str], day: Date) -> Facts {
  claim identical(result.counted, @counted_in(note, version, texts))
  claim every region: Code { result.holds(region) == @holds(result.counted, day, region) }
  claim every region: Code {
    every text: Text {
      result.requires(text, region) == @requires(result.counted, day, text, region)
    }
  }

  @facts_for(@counted_in(note, version, texts), day)
}

fn Register.facts_for(self, take counted: Set<Text>, day: Date) -> Facts {
  // Leaving the rest out changes nothing.
  claim every region: Code { result.holds(region) == @holds(counted, day, region) }
  claim every region: Code {
    every text: Text {
      result.requires(text, region) == @requires(counted, day, text, region)
    }
  }

  companies = @with_owners(counted, day)
  holdings = @holdings_in(companies, day)
  facts = Facts {
    day,
    counted: counted,
    holdings,
    restrictions: @restrictions_on(companies),
    rules: @rules_on(companies),
  }

  prove every restriction: Restriction {
    facts.restricts(restriction) == @restricts(facts.counted, day, restriction)
      and (companies.has(restriction.company) or not facts.restricts(restriction))
  } by {
    only_owners_matter(self, facts, companies, restriction.company, restriction.threshold)
  }

  prove every rule: DisclosureRule {
    facts.applies(rule) == @applies(facts.counted, day, rule)
      and (is_on(rule, companies) or not facts.applies(rule))
  } by {
    if (rule.company, rule.threshold) is (some(head), some(threshold)) {
      only_owners_matter(self, facts, companies, head, threshold)
    }
  }

  facts
}

fn Register.restrictions_on(self, companies: [Text]) -> List<(Text, Restriction)> {
  claim every entry in result { @restrictions.entries().has(entry) }
  claim every entry in @restrictions.entries() {
    if companies.has(entry.1.company) { result.has(entry) }
  }

  var found = List<(Text, Restriction)>()
  for company in companies { found.append(@restrictions_under(company)) }

  found
}

fn Register.restrictions_under(self, company: Text) -> List<(Text, Restriction)> {
  claim every entry in result { @restrictions.entries().has(entry) }
  claim every entry in @restrictions.entries() {
    if entry.1.company == company { result.has(entry) }
  }

  @restrictions.all_with_key(it => it.company, company).to_list()
}

// Returns the rules for these companies and those for every note, in the order they were added.
fn Register.rules_on(self, companies: [Text]) -> List<DisclosureRule> {
  claim every rule in result {
    any entry in @disclosure_rules.entries() { entry.1 == rule }
  }

  claim every (_, rule) in @disclosure_rules.entries() {
    if is_on(rule, companies) { result.has(rule) }
  }

  var found = @rules_under(every_note)
  for at, company in companies {
    invariant every entry in found { @disclosure_rules.entries().has(entry) }
    invariant every entry in @disclosure_rules.entries() {
      if is_on(entry.1, companies[..at]) { found.has(entry) }
    }

    found.append(@rules_under(company))
  }

  found.sort_by(((id, _)) => id[..])
  found.map(((_, rule)) => rule)
}

fn Register.rules_under(self, key: Text) -> List<(Text, DisclosureRule)> {
  claim every entry in result { @disclosure_rules.entries().has(entry) }
  claim every entry in @disclosure_rules.entries() {
    if (entry.1.company else every_note) == key { result.has(entry) }
  }

  @disclosure_rules.all_with_key(it => it.company, key).to_list()
}

spec fn is_on(rule: DisclosureRule, companies: [Text]) -> Bool {
  rule.company is not some(company) or companies.has(company)
}

// Returns these companies, their owners on `day`, and so on upward.
fn Register.with_owners(self, companies: Set<Text>, day: Date) -> List<Text> {
  claim every company in companies { result.has(company) }
  claim @has_owners_of(result, result, day)
  claim every i in 0..result.size { not result[..i].has(result[i]) }

  var found = companies.keys(), seen = copy companies, done = 0
  while done < found.size {
    invariant @has_owners_of(found, found[..done], day)

    add_owners(edit found, edit seen, @links_to(found[done], day))
    done += 1
  }

  found
}

fn add_owners(edit found: List<Text>, edit seen: Set<Text>, links: [Link]) {
  proved require every company: Text { seen.has(company) == found.has(company) }
  proved require every i in 0..found.size { not found[..i].has(found[i]) }
  claim every company: Text { seen.has(company) == found.has(company) }
  claim every i in 0..found.size { not found[..i].has(found[i]) }
  claim (old found).is_prefix_of(found)
  claim every company in old found { found.has(company) }
  claim every link in links { found.has(link.owner) }

  for link in links {
    if seen.add(link.owner) { found.push(link.owner) }
  }
}

spec fn Register.has_owners_of(self, found: [Text], companies: [Text], day: Date) -> Bool {
  every (_, link) in @links.entries() {
    if companies.has(link.company) and link.period.includes(day) { found.has(link.owner) }
  }
}

// Returns the stakes that are held in these companies on `day`.
fn Register.holdings_in(self, companies: [Text], day: Date) -> Holdings {
  proved require every i in 0..companies.size { not companies[..i].has(companies[i]) }
  claim every owner: Text {
    every company: Text {
      control.stake_of(result, owner, company)
        == if companies.has(company) { @stake(owner, company, day) } else { 0 }
    }
  }

  var holdings = Map<Text, List<Stake>>()
  for at, company in companies {
    invariant every owner: Text {
      every other: Text {
        control.stake_of(holdings, owner, other)
          == if companies[..at].has(other) { @stake(owner, other, day) } else { 0 }
      }
    }

    add_links(edit holdings, @links_to(company, day))
  }

  holdings
}

fn add_links(edit holdings: Holdings, links: [Link]) {
  claim every owner: Text {
    every company: Text {
      control.stake_of(holdings, owner, company)
        == control.stake_of(old holdings, owner, company)
          + links.sum(link => link.share(owner, company))
    }
  }

  for at, link in links {
    invariant every owner: Text {
      every company: Text {
        control.stake_of(holdings, owner, company)
          == control.stake_of(old holdings, owner, company)
            + links[..at].sum(each => each.share(owner, company))
      }
    }

    holdings.get_or_insert(link.owner, [])
      .push(Stake { company: link.company, percent: link.percent })
  }
}

fn Register.links_to(self, company: Text, day: Date) -> List<Link> {
  claim every (_, link) in @links.entries() {
    if link.company == company and link.period.includes(day) { result.has(link) }
  }

  claim result
    == @links.entries()
      .filter(((_, link)) => link.company == company)
      .map(((_, link)) => link)
      .filter(link => link.period.includes(day))

  @all_links_to(company).map(((_, link)) => link).filter(link => link.period.includes(day))
}

fn Register.all_links_to(self, company: Text) -> List<(Text, Link)> {
  claim identical(result, @links.entries().filter(((_, link)) => link.company == company))

  found = @links.all_with_key(it => it.company, company).to_list()
  spec wanted = @links.entries().filter(((_, link)) => link.company == company)
  prove every entry in found { wanted.has(entry) }
  prove every entry in wanted { found.has(entry) }
  prove found.strictly_sorted((a, b) => a.0 < b.0)
  prove @links.entries().strictly_sorted((a, b) => a.0 < b.0)
  prove wanted.strictly_sorted((a, b) => a.0 < b.0)
  proof same_members_sorted(found, wanted, (a, b) => a.0 < b.0)
  found
}
