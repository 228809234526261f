# Notes

## Open questions
SPEC.md leaves these open. Each has the answer that the program gives today.

- **Where is the ownership threshold supplied, and does exactly that share give control?** Each
  restriction has its own, and reaching it is enough. For "more than half", supply 50.0001.
- **Do stakes add up?** Yes. What the restricted company holds counts together with what the
  companies it controls hold. Shares aren't multiplied along a chain, so 60% of 60% is control at 50.
- **Does a restriction reach the restricted company's owners?** No, only what it controls.
  Compliance restricts a parent separately.
- **Does a new restriction take down what's already released?** No. Research that vanished would
  tell clients of the deal. It holds only the editions that are still pending.
- **May a supervisor know about a deal?** No. They see that an edition is held, and never why.
- **Is a disclosure still attached if the analyst has typed it into the body?** Yes. "Exactly once"
  is about an edition's list of disclosures. The service never relies on or edits the analyst's text.

## Rules that must always hold
1. No edition is released while a restriction holds it, judged at the moment of release.
2. A restriction reaches every company that the restricted one controls, and no other.
3. An analyst can't tell a held note from one that's waiting for review, and only compliance staff
   can read a restriction.
4. An edition has each disclosure that it needs exactly once, and no others.
5. Clients read only what a supervisor released for their region, in the words that the supervisor
   reviewed. It never changes afterward.
6. Only compliance staff change companies, ownership, restrictions and disclosure rules.
