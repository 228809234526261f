// Works out which companies one company controls.
//
// A group starts as one company. Another joins it when the stakes that the group's members hold in
// it add up to the threshold, and then its own stakes count too.
part proofs/control

pub type Percentage = Decimal(4)
pub type Percent = Percentage where 0 < it <= 100, "must be over 0, and at most 100"

pub data Stake { company: Text, percent: Percent }

// The stakes that each company holds on one day.
pub type Holdings = Map<Text, List<Stake>>

spec fn total_in(stakes: [Stake], company: Text) -> Int {
  stakes.sum(stake => if stake.company == company { stake.percent.units } else { 0 })
}

// How much of `company` one owner holds, in a Percent's units.
pub spec fn stake_of(holdings: Holdings, owner: Text, company: Text) -> Int {
  claim result >= 0

  if holdings.get(owner) is some(stakes) { total_in(stakes, company) } else { 0 }
}

// How much of it these owners hold between them.
pub spec fn held_by(holdings: Holdings, owners: [Text], company: Text) -> Int {
  owners.sum(owner => stake_of(holdings, owner, company))
}

// Whether each company in `chain` is `head`, or is controlled by those before it, where
// `stake(owner, company)` is what one holds of another. None is listed twice.
pub spec fn is_chain(
  chain: [Text],
  head: Text,
  threshold: Percent,
  stake: fn(Text, Text) -> Int,
) -> Bool {
  every i in 0..chain.size {
    not chain[..i].has(chain[i])
      and (chain[i] == head or chain[..i].sum(owner => stake(owner, chain[i])) >= threshold.units)
  }
}

// Whether one of `companies` is `head`, or is controlled by it.
pub spec fn reaches(
  head: Text,
  threshold: Percent,
  companies: Set<Text>,
  stake: fn(Text, Text) -> Int,
) -> Bool {
  any chain: List<Text> {
    is_chain(chain, head, threshold, stake) and any company in chain { companies.has(company) }
  }
}

pub spec fn reaches_in(
  holdings: Holdings,
  head: Text,
  threshold: Percent,
  companies: Set<Text>,
) -> Bool {
  opaque
  reaches(head, threshold, companies, (owner, company) => stake_of(holdings, owner, company))
}

pub fn has_any_in_group(
  holdings: Holdings,
  head: Text,
  threshold: Percent,
  companies: Set<Text>,
) -> Bool {
  claim result == reaches_in(holdings, head, threshold, companies)

  if companies.has(head) {
    proof chain_reaches(holdings, [head], head, threshold, companies)
    return true
  }

  group = group_of(holdings, head, threshold)
  prove every chain: List<Text> {
    if is_chain_in(holdings, chain, head, threshold) {
      every company in chain { group.has(company) }
    }
  } by {
    chain_is_in_group(holdings, chain, group, head, threshold)
  }

  group.any(company => companies.has(company))
}

// Returns `head` and every company that it controls.
pub fn group_of(holdings: Holdings, head: Text, threshold: Percent) -> List<Text> {
  // No controlled company is left out.
  claim result.size > 0 and result[0] == head
  claim every company: Text {
    if held_by(holdings, result, company) >= threshold.units { result.has(company) }
  }

  // Each of the others is controlled by those before it, so a ring of companies that hold each
  // other can't bring itself in. None is listed twice, so no stake counts twice.
  claim every i in 1..result.size { held_by(holdings, result[..i], result[i]) >= threshold.units }
  claim every i in 0..result.size { not result[..i].has(result[i]) }

  var group: List<Text> = [head], totals = Map<Text, Int>(), done = 0
  while done < group.size {
    invariant 0 <= done <= group.size and group.size > 0 and group[0] == head
    invariant every company: Text {
      (totals.get(company) else 0) == held_by(holdings, group[..done], company)
    }

    invariant every company: Text {
      group.has(company) == (company == head or (totals.get(company) else 0) >= threshold.units)
    }

    invariant every i in 0..group.size { not group[..i].has(group[i]) }

    if holdings.get(group[done]) is some(stakes) {
      gained = add_stakes(edit totals, stakes, threshold)
      group.append(gained.filter(company => company != head))
    }

    done += 1
  }

  group
}

// Adds the stakes to the totals, and returns the companies whose totals now reach the threshold for
// the first time.
fn add_stakes(edit totals: Map<Text, Int>, stakes: [Stake], threshold: Percent) -> List<Text> {
  claim every company: Text {
    (totals.get(company) else 0) == ((old totals).get(company) else 0) + total_in(stakes, company)
  }

  claim every company: Text {
    result.has(company)
      == (((old totals).get(company) else 0) < threshold.units <= (totals.get(company) else 0))
  }

  claim every i in 0..result.size { not result[..i].has(result[i]) }

  var gained = List<Text>()
  for stake in stakes {
    before = totals.get(stake.company) else 0
    after = before + stake.percent.units
    totals[stake.company] = after
    if before < threshold.units <= after { gained.push(stake.company) }
  }

  gained
}
