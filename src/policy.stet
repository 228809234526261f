// What compliance staff say about publishing: what's restricted, what has to be disclosed, and
// which companies count for a note. Leaving out `regions` means every region, including any that
// are added later.
import json { Json }
import ./control { Percent }
import ./periods { Period }
import ./terms { Code, Label, Regions }

pub type RestrictionKind = confidential_deal | quiet_period

// Holds any note for which `company` counts, or a company that it controls at `threshold` does.
//
// A deal can't be limited to some regions, since an analyst might guess at it from which editions
// came out.
pub data Restriction {
  kind: RestrictionKind,
  company: Code,
  threshold: Percent,
  regions: Regions? = none,
  period: Period,
  reason: Label? = none,
} where kind is :quiet_period or regions is none, "a confidential deal holds every region"

pub Restriction is Json

pub type DisclosureText = Text
  where not it.is_blank() and it.size <= 10_000, "must be 1 to 10,000 bytes, and not blank"

// Requires `text` on any note for which `company` counts, or on every note if there's no company.
// With a `threshold`, it also reaches the companies that `company` controls.
pub data DisclosureRule {
  text: DisclosureText,
  company: Code? = none,
  threshold: Percent? = none,
  regions: Regions? = none,
  period: Period,
} where company is not none or threshold is none, "a threshold needs a company"

pub DisclosureRule is Json

pub type Decision = include | exclude | reset
pub Decision is Json

// Corrects the search for one company in one note.
pub data Ruling {
  note: Text,
  version: Int,
  company: Code,
  decision: Decision,
  reason: Label,
  names: List<Text>?,  // those that the company was found by
  by: Text,            // a member id
  at: Moment,
} where (names is not none) == (decision is :exclude), "just an exclusion has names"

pub Ruling is Json

// Whether this is an exclusion that covers the version, and all of the names that were found.
pub fn Ruling.covers(self, version: Int, found: [Text]) -> Bool {
  @version == version and @names is some(covered) and found.all(name => covered.has(name))
}
