// The register is what compliance staff keep. Even its list of companies is only for them, since a
// new entry may hint at a deal.
//
// This file has its tables. Its parts search a note for companies, decide which of them count, and
// gather what bears on those.
part searching, counting, gathering, meaning, proofs/register

import error
import format { Flat }
import json { Json }
import time { Date }
import server/store
import ./clearance { Facts }
import ./companies { Company }
import ./control { Holdings, Percent, Stake }
import ./mentions
import ./periods { Period }
import ./places { Evidence }
import ./policy { DisclosureRule, Restriction, Ruling }
import ./terms { Code }

pub data CompanyIndexes { name_key: store.Index<Text> }

pub CompanyIndexes is store.Indexes<Text, Company> {
  fn add_keys(edit self, _code: Text, company: Company) {
    for name in company.names() {
      for key in mentions.name_keys(name) { @name_key.add(key) }
    }
  }
}

// `owner` holds `percent` of `company`. Links between the same two add up while they overlap.
pub data Link { owner: Code, company: Code, percent: Percent, period: Period }
  where owner != company, "a company can't own itself"

pub Link is Json

pub data LinkIndexes { company: store.Index<Text> }

pub LinkIndexes is store.Indexes<Text, Link> {
  fn add_keys(edit self, _id: Text, link: Link) { @company.add(link.company) }
}

pub data RestrictionIndexes { company: store.Index<Text> }

pub RestrictionIndexes is store.Indexes<Text, Restriction> {
  fn add_keys(edit self, _id: Text, restriction: Restriction) { @company.add(restriction.company) }
}

const every_note = ""  // In an index, this stands for a rule's company if it has none.

pub data DisclosureRuleIndexes { company: store.Index<Text> }

pub DisclosureRuleIndexes is store.Indexes<Text, DisclosureRule> {
  fn add_keys(edit self, _id: Text, rule: DisclosureRule) {
    @company.add(rule.company else every_note)
  }
}

pub data RulingIndexes { note: store.Index<Text> }

pub RulingIndexes is store.Indexes<Text, Ruling> {
  fn add_keys(edit self, _id: Text, ruling: Ruling) { @note.add(ruling.note) }
}

// Companies are keyed by their codes, and are never removed. The other tables are keyed by ids,
// which sort in the order that they were made.
pub type Register {
  pub companies: store.Table<Text, Company, store.InMemory, CompanyIndexes> = store.Table(),
  pub links: store.Table<Text, Link, store.InMemory, LinkIndexes> = store.Table(),
  pub restrictions: store.Table<Text, Restriction, store.InMemory, RestrictionIndexes> =
    store.Table(),
  pub disclosure_rules: store.Table<Text, DisclosureRule, store.InMemory, DisclosureRuleIndexes> =
    store.Table(),
  pub rulings: store.Table<Text, Ruling, store.InMemory, RulingIndexes> = store.Table(),
}

pub Register is store.Tables

pub fn Register.is_same_as(self, before: Register) -> Bool {
  // A new table won't compile until it's listed here.
  Register { companies, links, restrictions, disclosure_rules, rulings } = self
  companies.all_changes(before.companies, (_, _, _) => false)
    and links.all_changes(before.links, (_, _, _) => false)
    and restrictions.all_changes(before.restrictions, (_, _, _) => false)
    and disclosure_rules.all_changes(before.disclosure_rules, (_, _, _) => false)
    and rulings.all_changes(before.rulings, (_, _, _) => false)
}

// Refuses a request whose `field` names a company that doesn't exist.
pub fn Register.check_company(self, field: Str, code: Str) {
  if not @companies.has(code) {
    fail error.with_field(
      error.bad_request("there's no such company", code: "unknown_company"),
      field,
    )
  }
}
