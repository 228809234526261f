// The register is what compliance staff keep. Even its list of companies is only for them, since a
// new entry may hint at a deal.
import json { Json }
import server/store
import ./mentions
import ./terms { Label }

pub type Name = Label where not mentions.name_key(it).is_empty(), "must have a letter or a digit"
pub type Aliases = List<Name> where it.size <= 200

// Several companies may share a name, and a text that has it mentions them all.
pub data Company is Json { name: Name, aliases: Aliases = [] }

pub data CompanyIndexes { name_key: store.Index<Text> }

pub CompanyIndexes is store.Indexes<Text, Company> {
  fn add_keys(edit self, _code: Text, company: Company) {
    @name_key.add(mentions.name_key(company.name))
    for alias in company.aliases { @name_key.add(mentions.name_key(alias)) }
  }
}

pub type Register {
  // by code
  pub companies: store.Table<Text, Company, store.InMemory, CompanyIndexes> = store.Table(),
}

pub Register is store.Tables

pub fn Register.is_same_as(self, before: Register) -> Bool {
  Register { companies } = self  // A new table won't compile until it's listed here.
  companies.all_changes(before.companies, (_, _, _) => false)
}

// Returns the codes of the companies that any of these texts mentions.
pub fn Register.mentioned_in(self, texts: [Str]) -> Set<Text> {
  var codes = Set<Text>()
  for text in texts {
    for key in mentions.candidate_keys(text, run => @begins_a_name(run)) {
      codes.extend(@companies.all_with_key(it => it.name_key, key).keys())
    }
  }

  codes
}

fn Register.begins_a_name(self, run: Str) -> Bool {
  @companies.all_by(it => it.name_key).with_prefix(run).limit(1).count() > 0
}
