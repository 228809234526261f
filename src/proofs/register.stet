// Lemmas which show that only the stakes above a note's companies have a bearing on it.
part of register

// `above` is the companies that count and all their owners, and the facts have the stakes in those.
spec fn is_gathered(register: Register, facts: Facts, above: [Text]) -> Bool {
  register.has_owners_of(above, above, facts.day)
    and (every company in facts.counted { above.has(company) })
    and every owner: Text {
      every company: Text {
        control.stake_of(facts.holdings, owner, company)
          == if above.has(company) { register.stake(owner, company, facts.day) } else { 0 }
      }
    }
}

spec fn Register.has_chain(self, chain: [Text], head: Text, threshold: Percent, day: Date) -> Bool {
  control.is_chain(chain, head, threshold, (owner, company) => @stake(owner, company, day))
}

proof fn only_owners_matter(
  register: Register,
  facts: Facts,
  above: [Text],
  head: Text,
  threshold: Percent,
) {
  require is_gathered(register, facts, above)
  claim control.reaches_in(facts.holdings, head, threshold, facts.counted)
    == register.reaches(head, threshold, facts.counted, facts.day)
  claim if register.reaches(head, threshold, facts.counted, facts.day) { above.has(head) }

  // A chain in the facts is one in the register.
  prove every chain: List<Text> {
    if control.is_chain_in(facts.holdings, chain, head, threshold) {
      register.has_chain(chain, head, threshold, facts.day)
    }
  }

  // A chain in the register is one in the facts, once it's cut down to the companies in `above`.
  prove every chain: List<Text> {
    if register.has_chain(chain, head, threshold, facts.day)
        and any company in chain { facts.counted.has(company) } {
      control.reaches_in(facts.holdings, head, threshold, facts.counted) and above.has(head)
    }
  } by {
    chain_is_in_facts(register, facts, above, chain, head, threshold)
    kept = chain.filter(company => above.has(company))
    prove kept[0] == head
  }
}

proof fn chain_is_in_facts(
  register: Register,
  facts: Facts,
  above: [Text],
  chain: [Text],
  head: Text,
  threshold: Percent,
) {
  require is_gathered(register, facts, above)
  require register.has_chain(chain, head, threshold, facts.day)
  claim control.is_chain_in(
    facts.holdings,
    chain.filter(company => above.has(company)),
    head,
    threshold,
  )

  if chain.last() is some(last) {
    earlier = chain[..chain.size - 1]
    kept = earlier.filter(company => above.has(company))
    chain_is_in_facts(register, facts, above, earlier, head, threshold)
    if above.has(last) {
      owners_are_above(register, facts, above, earlier, last)
      control.chain_grows(facts.holdings, kept, last, head, threshold)
    }
  }
}

proof fn owners_are_above(
  register: Register,
  facts: Facts,
  above: [Text],
  owners: [Text],
  company: Text,
) {
  require is_gathered(register, facts, above) and above.has(company)
  claim control.held_by(facts.holdings, owners.filter(owner => above.has(owner)), company)
    == owners.sum(owner => register.stake(owner, company, facts.day))

  prove every owner in owners {
    above.has(owner) or register.stake(owner, company, facts.day) == 0
  }
}
