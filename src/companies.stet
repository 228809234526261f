// A company's names, and what saving it does to them.
import error
import json { Json }
import ./short_names
import ./terms { Label }
import ./words

const max_listed_names = 200  // in each of a company's two lists

pub type Name = Label where words.has_words(it), "must have a letter or a digit"
pub type NameList = List<Name> where it.size <= max_listed_names

// Several companies may share a name, and a text that has it mentions them all.
pub data Company is Json {
  name: Name,
  aliases: NameList = [],
  former_names: NameList = [],
  shorten: Bool = true,
}

pub fn Company.short_name(self) -> Name? {
  if @shorten { Name.of(try short_names.of(@name)) } else { none }
}

// Returns every name that the company is found by.
pub fn Company.names(self) -> List<Text> {
  var names: List<Text> = [@name]
  names.extend(@aliases)
  names.extend(@former_names)
  if @short_name() is some(short) { names.push(short) }
  names
}

// Whether the company is still found by the name and the short name that it had.
pub fn Company.keeps_name_of(self, earlier: Company) -> Bool {
  names = @names()
  names.has(earlier.name) and (earlier.short_name() is not some(short) or names.has(short))
}

// What compliance staff send to save a company. A list that's left out is kept.
pub data CompanyUpdate {
  name: Name,
  aliases: NameList?,
  former_names: NameList?,
  shorten: Bool = true,
}

pub CompanyUpdate is Json { null_is_none = false }

// Returns the company to save. `earlier` is none for a new one.
pub fn CompanyUpdate.applied_to(self, earlier: Company?) -> Company {
  claim if succeeds and earlier is some(had) {
    every name in had.names() { result.names().has(name) or @removes(name, had) }
  }

  var former_names: List<Name> = @former_names else earlier?.former_names else []
  if earlier is some(renamed) and renamed.name != @name {
    former_names.push_unique(renamed.name)
    if renamed.short_name() is some(short) { former_names.push_unique(short) }
  }

  Company {
    name: @name,
    aliases: @aliases else earlier?.aliases else [],
    former_names: NameList.of(former_names) else fail too_many_former_names(),
    shorten: @shorten,
  }
}

// Whether this asks for one of the company's names to go.
spec fn CompanyUpdate.removes(self, name: Text, company: Company) -> Bool {
  (company.aliases.has(name) and @aliases is some(sent) and not sent.has(name))
    or (company.former_names.has(name) and @former_names is some(listed) and not listed.has(name))
    or (company.short_name() == name and @name == company.name and not @shorten)
}

fn too_many_former_names() -> error.Error {
  error.with_field(
    error.bad_request("this rename would give the company over {max_listed_names} former names"),
    "former_names",
  )
}
