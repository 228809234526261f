// Works out which companies one company controls.
//
// A group starts as one company. Another joins it when the stakes that the group's members hold in
// it add up to the threshold, and then its own stakes count too.

pub type Percentage = Decimal(4)
pub type Percent = Percentage where 0 < it <= 100, "must be over 0, and at most 100"

pub data Stake { company: Text, percent: Percent }

// The stakes that each company holds on one day.
pub type Holdings = Map<Text, List<Stake>>

spec fn total_in(stakes: [Stake], company: Text) -> Int {
  stakes.sum(stake => if stake.company == company { stake.percent.units } else { 0 })
}

// How much of `company` these owners hold between them, in a Percent's units.
pub spec fn held_by(holdings: Holdings, owners: [Text], company: Text) -> Int {
  owners.sum(owner => if holdings.get(owner) is some(stakes) {
    total_in(stakes, company)
  } else {
    0
  })
}

// Returns `head` and every company that it controls.
pub fn group_of(holdings: Holdings, head: Text, threshold: Percent) -> List<Text> {
  // No controlled company is left out.
  claim result.size > 0 and result[0] == head
  claim every company: Text {
    if held_by(holdings, result, company) >= threshold.units { result.has(company) }
  }

  // Each of the others is controlled by those before it, so a ring of companies that hold each
  // other can't bring itself in. None is listed twice, so no stake counts twice.
  claim every i in 1..result.size { held_by(holdings, result[..i], result[i]) >= threshold.units }
  claim every i in 0..result.size { not result[..i].has(result[i]) }

  var group: List<Text> = [head], totals = Map<Text, Int>(), done = 0
  while done < group.size {
    invariant 0 <= done <= group.size and group.size > 0 and group[0] == head
    invariant every company: Text {
      (totals.get(company) else 0) == held_by(holdings, group[..done], company)
    }

    invariant every company: Text {
      group.has(company) == (company == head or (totals.get(company) else 0) >= threshold.units)
    }

    invariant every i in 1..group.size {
      held_by(holdings, group[..i], group[i]) >= threshold.units
    }

    invariant every i in 0..group.size { not group[..i].has(group[i]) }

    if holdings.get(group[done]) is some(stakes) {
      gained = add_stakes(edit totals, stakes, threshold)
      group.append(gained.filter(company => company != head))
    }

    done += 1
  }

  group
}

// Adds the stakes to the totals, and returns the companies whose totals now reach the threshold for
// the first time.
fn add_stakes(edit totals: Map<Text, Int>, stakes: [Stake], threshold: Percent) -> List<Text> {
  claim every company: Text {
    (totals.get(company) else 0) == ((old totals).get(company) else 0) + total_in(stakes, company)
  }

  claim every company: Text {
    result.has(company)
      == (((old totals).get(company) else 0) < threshold.units <= (totals.get(company) else 0))
  }

  claim every i in 0..result.size { not result[..i].has(result[i]) }

  var gained = List<Text>()
  for stake in stakes {
    before = totals.get(stake.company) else 0
    after = before + stake.percent.units
    totals[stake.company] = after
    if before < threshold.units <= after { gained.push(stake.company) }
  }

  gained
}
