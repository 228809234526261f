// The register is what compliance staff keep. Even its list of companies is only for them, since a
// new entry may hint at a deal.
part counting, gathering, meaning, proofs/register

import error
import format { Flat }
import json { Json }
import time { Date }
import server/store
import ./clearance { Facts }
import ./companies { Company }
import ./control { Holdings, Percent, Stake }
import ./mentions
import ./periods { Period }
import ./places { Evidence }
import ./policy { DisclosureRule, Restriction, Ruling }
import ./terms { Code }

pub data CompanyIndexes { name_key: store.Index<Text> }

pub CompanyIndexes is store.Indexes<Text, Company> {
  fn add_keys(edit self, _code: Text, company: Company) {
    for name in company.names() {
      for key in mentions.name_keys(name) { @name_key.add(key) }
    }
  }
}

// `owner` holds `percent` of `company`. Links between the same two add up while they overlap.
pub data Link { owner: Code, company: Code, percent: Percent, period: Period }
  where owner != company, "a company can't own itself"

pub Link is Json

pub data LinkIndexes { company: store.Index<Text> }

pub LinkIndexes is store.Indexes<Text, Link> {
  fn add_keys(edit self, _id: Text, link: Link) { @company.add(link.company) }
}

pub data RestrictionIndexes { company: store.Index<Text> }

pub RestrictionIndexes is store.Indexes<Text, Restriction> {
  fn add_keys(edit self, _id: Text, restriction: Restriction) { @company.add(restriction.company) }
}

const every_note = ""  // In an index, this stands for a rule's company if it has none.

pub data DisclosureRuleIndexes { company: store.Index<Text> }

pub DisclosureRuleIndexes is store.Indexes<Text, DisclosureRule> {
  fn add_keys(edit self, _id: Text, rule: DisclosureRule) {
    @company.add(rule.company else every_note)
  }
}

pub data RulingIndexes { note: store.Index<Text> }

pub RulingIndexes is store.Indexes<Text, Ruling> {
  fn add_keys(edit self, _id: Text, ruling: Ruling) { @note.add(ruling.note) }
}

// Companies are keyed by their codes, and are never removed. The other tables are keyed by ids,
// which sort in the order that they were made.
pub type Register {
  pub companies: store.Table<Text, Company, store.InMemory, CompanyIndexes> = store.Table(),
  pub links: store.Table<Text, Link, store.InMemory, LinkIndexes> = store.Table(),
  pub restrictions: store.Table<Text, Restriction, store.InMemory, RestrictionIndexes> =
    store.Table(),
  pub disclosure_rules: store.Table<Text, DisclosureRule, store.InMemory, DisclosureRuleIndexes> =
    store.Table(),
  pub rulings: store.Table<Text, Ruling, store.InMemory, RulingIndexes> = store.Table(),
}

pub Register is store.Tables

pub fn Register.is_same_as(self, before: Register) -> Bool {
  // A new table won't compile until it's listed here.
  Register { companies, links, restrictions, disclosure_rules, rulings } = self
  companies.all_changes(before.companies, (_, _, _) => false)
    and links.all_changes(before.links, (_, _, _) => false)
    and restrictions.all_changes(before.restrictions, (_, _, _) => false)
    and disclosure_rules.all_changes(before.disclosure_rules, (_, _, _) => false)
    and rulings.all_changes(before.rulings, (_, _, _) => false)
}

// Refuses a request whose `field` names a company that doesn't exist.
pub fn Register.check_company(self, field: Str, code: Str) {
  if not @companies.has(code) {
    fail error.with_field(
      error.bad_request("there's no such company", code: "unknown_company"),
      field,
    )
  }
}

// Gathers what may bear on this version of a note, which has these texts.
pub fn Register.facts_about(self, note: Text, version: Int, texts: [Str], day: Date) -> Facts {
  claim identical(result.counted, @counted_in(note, version, texts))
  claim every region: Code { result.holds(region) == @holds(result.counted, day, region) }

  claim every region: Code {
    every text: Text {
      result.requires(text, region) == @requires(result.counted, day, text, region)
    }
  }

  @facts_for(@counted_in(note, version, texts), day)
}

// Returns the codes of the companies that any of these texts mentions.
pub fn Register.mentioned_in(self, texts: [Str]) -> Set<Text> { @companies_among(@keys_in(texts)) }

// Returns the names by which these texts mention a company, sorted, and each once.
pub fn Register.names_in(self, code: Str, texts: [Str]) -> List<Text> {
  @names_among(code, @keys_in(texts))
}

pub data Match is Json { company: Text, name: Text, evidence: Flat<Evidence> }

// Returns what the search finds in these texts, sorted by company and then by name.
pub fn Register.matches_in(self, texts: [Str]) -> List<Match> {
  keys = @keys_in(texts)
  var found = List<(Text, Text)>()
  for company in @companies_among(keys).keys().sorted() {
    for name in @names_among(company, keys) { found.push((company, name)) }
  }

  evidence = places.evidence_for(Set.of(found.map(((_, name)) => copy name)), texts, keys)
  found.map(((company, name)) => {
    Match { company, name, evidence: Flat(evidence.get(name) else panic("every name has some")) }
  })
}

// Returns every name's key that these texts mention, along with the runs that only begin one.
fn Register.keys_in(self, texts: [Str]) -> Set<Text> {
  var keys = Set<Text>()
  for text in texts {
    keys.add_all(mentions.candidate_keys(text, run => @begins_a_name(run)))
  }

  keys
}

fn Register.companies_among(self, keys: Set<Text>) -> Set<Text> {
  var codes = Set<Text>()
  for key in keys {
    codes.extend(@companies.all_with_key(it => it.name_key, key).keys())
  }

  codes
}

fn Register.names_among(self, code: Str, keys: Set<Text>) -> List<Text> {
  company = @companies.get(code) else panic("companies are never removed")
  var found = company.names().filter(name => mentions.name_keys(name).any(key => keys.has(key)))
  found.sort()
  found.dedup()
  found
}

fn Register.begins_a_name(self, run: Str) -> Bool {
  @companies.all_by(it => it.name_key).with_prefix(run).limit(1).count() > 0
}
