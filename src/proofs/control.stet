// Lemmas which show that a company's group has every chain of control from it.
part of control

pub spec fn is_chain_in(holdings: Holdings, chain: [Text], head: Text, threshold: Percent) -> Bool {
  is_chain(chain, head, threshold, (owner, company) => stake_of(holdings, owner, company))
}

pub proof fn chain_reaches(
  holdings: Holdings,
  chain: List<Text>,
  head: Text,
  threshold: Percent,
  companies: Set<Text>,
) {
  require is_chain_in(holdings, chain, head, threshold)
  claim if any company in chain { companies.has(company) } {
    reaches_in(holdings, head, threshold, companies)
  }
}

proof fn chain_is_in_group(
  holdings: Holdings,
  chain: [Text],
  group: [Text],
  head: Text,
  threshold: Percent,
) {
  require is_chain_in(holdings, chain, head, threshold) and group.has(head)
  require every company: Text {
    if held_by(holdings, group, company) >= threshold.units { group.has(company) }
  }

  claim every company in chain { group.has(company) }

  if chain.last() is some(last) {
    earlier = chain[..chain.size - 1]
    chain_is_in_group(holdings, earlier, group, head, threshold)
    fewer_hold_less(holdings, earlier, group, last)
  }
}

proof fn fewer_hold_less(holdings: Holdings, fewer: [Text], owners: [Text], company: Text) {
  require every i in 0..fewer.size { owners.has(fewer[i]) and not fewer[..i].has(fewer[i]) }
  claim held_by(holdings, fewer, company) <= held_by(holdings, owners, company)

  if fewer.last() is some(last) and owners.find(last) is some(at) {
    fewer_hold_less(holdings, fewer[..fewer.size - 1], owners.without(at), company)
  }
}

pub proof fn chain_grows(
  holdings: Holdings,
  chain: [Text],
  next: Text,
  head: Text,
  threshold: Percent,
) {
  require is_chain_in(holdings, chain, head, threshold) and not chain.has(next)
  require next == head or held_by(holdings, chain, next) >= threshold.units
  claim is_chain_in(holdings, chain + [next], head, threshold)
}
