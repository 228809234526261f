// Searches a note's texts for the register's companies, by the index of their names. This says what
// a note mentions, before any ruling.
part of register

// Returns the codes of the companies that any of these texts mentions. Only claims and tests use
// this. `counted_in` takes the same two steps itself, since it needs the keys again for exclusions.
fn Register.mentioned_in(self, texts: [Str]) -> Set<Text> { @companies_among(@keys_in(texts)) }

// Returns the names by which these texts mention a company, sorted, and each once.
pub fn Register.names_in(self, code: Str, texts: [Str]) -> List<Text> {
  @names_among(code, @keys_in(texts))
}

pub data Match is Json { company: Text, name: Text, evidence: Flat<Evidence> }

// Returns what the search finds in these texts, sorted by company and then by name.
pub fn Register.matches_in(self, texts: [Str]) -> List<Match> {
  keys = @keys_in(texts)
  var found = List<(Text, Text)>()
  for company in @companies_among(keys).keys().sorted() {
    for name in @names_among(company, keys) { found.push((company, name)) }
  }

  evidence = places.evidence_for(Set.of(found.map(((_, name)) => copy name)), texts, keys)
  found.map(((company, name)) => {
    Match { company, name, evidence: Flat(evidence.get(name) else panic("every name has some")) }
  })
}

// Returns every name's key that these texts mention, along with the runs that only begin one.
fn Register.keys_in(self, texts: [Str]) -> Set<Text> {
  var keys = Set<Text>()
  for text in texts {
    keys.add_all(mentions.candidate_keys(text, run => @begins_a_name(run)))
  }

  keys
}

fn Register.companies_among(self, keys: Set<Text>) -> Set<Text> {
  var codes = Set<Text>()
  for key in keys {
    codes.extend(@companies.all_with_key(it => it.name_key, key).keys())
  }

  codes
}

fn Register.names_among(self, code: Str, keys: Set<Text>) -> List<Text> {
  company = @companies.get(code) else panic("companies are never removed")
  var found = company.names().filter(name => mentions.name_keys(name).any(key => keys.has(key)))
  found.sort()
  found.dedup()
  found
}

fn Register.begins_a_name(self, run: Str) -> Bool {
  @companies.all_by(it => it.name_key).with_prefix(run).limit(1).count() > 0
}
