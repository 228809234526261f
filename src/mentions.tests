fn mentions(text: Str, name: Str) -> Bool {
  key = name_key(name)
  candidate_keys(text, run => key.starts_with(run)).has(key)
}

test "case, spacing and punctuation don't hide a name" {
  text = each(
    "Rolls-Royce",
    "Buy ROLLS ROYCE.",
    "RollsRoyce",
    "Rolls\n  Royce",
    "Rolls–Royce’s margins",
    "(_Rolls_ **Royce**)",
    "Rolls Rolls Royce",
  )

  expect mentions(text, "Rolls-Royce")
}

test "footnotes, symbols and invisible characters don't hide a name" {
  text = each(
    "Acme¹",
    "Acme1",
    "Acme™",
    "Acmeʼs",
    "Ac\u{ad}me",
    "Ac\u{200b}me",
    "buy\u{200b}Acme",
    "Ａｃｍｅ",
    "𝐀𝐜𝐦𝐞",
  )
  expect mentions(text, "Acme")
}

expect mentions("Societe Generale", "Société Générale")
expect mentions("SOCIE\u{301}TE\u{301} GÉNÉRALE", "Societe Generale")
expect mentions("Orsted", "Ørsted")
expect mentions("GROSSBANK", "Großbank")
expect mentions("Pﬁzer", "Pfizer")
expect mentions("Marks and Spencer", "Marks & Spencer")
expect mentions("AT & T", "AT&T")
expect mentions("B.P. fell", "BP")
expect mentions("Sainsburys", "Sainsbury's")
expect mentions("3i Group", "3i")
expect mentions("我们看好腾讯的前景", "腾讯")
expect mentions("トヨタはAcmeを買う", "Acme")

// Only whole words count, in their order, and all of the name has to be there.
expect not mentions("seashell", "Shell")
expect not mentions("shelling", "Shell")
expect not mentions("Royce Rolls", "Rolls-Royce")
expect not mentions("Rolls in at Royce", "Rolls-Royce")
expect not mentions("Acme", "Acme Mining")
expect not mentions("", "Acme")

expect name_key(" -- ") == ""

test "names that overlap are all found" {
  keys = ["Acme", "Acme Mining", "Mining Partners"].map(name => name_key(name))
  found = candidate_keys("Acme Mining Partners", run => keys.any(key => key.starts_with(run)))
  expect keys.all(key => found.has(key))
}

test "any name is found wherever it's written" (before: Text, name: Text, after: Text) {
  if not name_key(name).is_empty() { expect mentions("{before} {name} {after}", name) }
}
