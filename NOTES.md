# Notes

## Rules that must always hold
1. No edition is released while a restriction holds it, judged at the moment of release.
2. A restriction reaches every company that the restricted one controls, and no other.
3. An analyst can't tell a held note from one that's waiting for review, and only compliance staff
   can read a restriction.
4. An edition has each disclosure that it needs exactly once, and no others.
5. Clients read only what a supervisor released for their region, in the words that the supervisor
   reviewed. It never changes afterward.
6. Only compliance staff change companies, ownership, restrictions and disclosure rules.
7. A company's short name brings the same holds and disclosures as its full name, and never stops
   that or an alias being found.
8. An administrator can never disable, enable or reset one who was added later. They can do so to any
   who was added before them, so a restart with a new name always regains control.
9. Data that an earlier build saved still opens.
10. A company that the search finds always counts, unless a recorded exclusion by compliance staff
    covers that very note, version and every name that it's found by.
11. An included company counts until compliance staff rule otherwise, whatever the analyst does to that
    note.
12. Only compliance staff can make or read a ruling, and nobody can change or erase one. It changes
    nothing that an analyst sees, nor the note's place in the queue.
13. Only a note's author can correct its title.
14. A correction never changes a note's body, its regions or its place in the queue.
15. Saving a company never stops it being found by a name that it had, unless the request removes that
    name through `aliases`, `former_names` or `shorten`.
16. A soft hyphen (U+00AD) or a word joiner (U+2060 or U+FEFF) never changes which companies a note
    mentions, whether it's in the note or in a name.

## Other rules
The owner has decided these:
- Each restriction has its own ownership threshold, and reaching it is enough for control. For "more
  than half", supply 50.0001.
- Stakes add up: what the restricted company holds counts together with what the companies it controls
  hold. Shares aren't multiplied along a chain, so 60% of 60% is control at 50.
- A restriction doesn't reach the restricted company's owners. Compliance restricts a parent separately.
- A new restriction holds only the editions that are still pending. Research that vanished would tell
  clients of the deal.
- A supervisor sees that an edition is held, and never why.
- A disclosure is attached even if the analyst has typed it into the body. "Exactly once" is about an
  edition's list of disclosures, and the service never relies on or edits the analyst's text.
- An administrator is trusted with deals. No route shows them one, but they can add a compliance
  account, or reset the password of one.
- A hold needn't stay secret from an analyst who times requests. Writes take turns, so theirs can wait
  behind a release that's then refused. A note that stays pending for long hints at a hold too.
- An analyst may have 1,000 pending notes, or about 200 MB, with no quota in bytes.
- Disabling an administrator leaves other accounts as they are, including those that they added or reset.
- An inclusion stays with its one note, and doesn't follow the words into a new one.
- A note has one title in every region, so a new title gets 409 `already_released` once any edition is out.
- A link that's sent twice counts twice, unless it has the same `idempotency-key`.
- A `PUT` replaces the whole of a link, a restriction or a disclosure rule. So a rule that's reworded
  without its `threshold` no longer reaches subsidiaries.
- Ordinary words may join into a name, so "We met a supplier" mentions Meta, and nothing points that out.
- `GET /healthz` gives 200 even while nothing can be saved.
- Vowel signs count in the relatives of Indian scripts and Thai too, such as Sinhala, Tibetan, Lao, Khmer
  and Burmese.

These fill in the details:
- A name is found in the title or the body as whole words, whatever its case, accents, spacing and
  punctuation, and "&" is "and". "Rolls Royce" is "Rolls-Royce", but "seashell" isn't "Shell".
- A soft hyphen or a word joiner never begins or ends a word. Any other invisible character, such as a
  zero-width space, parts words.
- Marks that aren't vowel signs are ignored as accents are, such as a nukta, a virama, an anusvara or a tone
  mark. But the ring in Thai and Lao "am" counts, and so does Sinhala's virama, which also lengthens vowels.
- A name never ends between a consonant and its vowel sign, but may end before a long-vowel mark. A vowel
  sign or a long-vowel mark isn't a name by itself.
- A Latin name is found even if it touches a word in a script that has no capitals, such as Arabic.
- Any run of white space splits a name into parts, including a tab or a no-break space. A short name has
  one space between its parts, and keeps their punctuation, so "Tesla, Inc." shows "Tesla,".
- "O₂" is "O2", and "Ⅲ" is "III". Signs such as "+", "²" and "™" are read both as punctuation and as
  what they stand for. So "Smith+Nephew" is "Smith & Nephew", and the name "E²" is found in "P/E" too.
  Each reading treats all of the signs alike, so "E²™ Energy" isn't "E2 Energy".
- A name that's also an ordinary word is found wherever that word is. Compliance staff can exclude
  its company from one note, but nobody can override a hold on a company that counts.
- A place runs from a name's first word to its last, with that word's accents. Places may overlap, and
  of those that begin at the same character, the longest is quoted.
- A quote's 40 characters are Unicode code points, and it never runs from the title into the body.
- Names are sorted by code point, so "BP" comes before "Bp" and "aral".
- A ruling that repeats the one before, or a reset with nothing to undo, is recorded like any other.
- An exclusion replaces an inclusion for good. When it stops covering the note, the search decides.
- Clearance uses the links, names and rules of the day of release, and not of submission.
- Links between the same two companies add up while they overlap, and a company's stakes may total
  over 100%, so that stale data never stops a takeover being recorded.
- Disclosures that differ only in case, in the spacing around their words, or in invisible characters
  such as a soft hyphen, are one. Ignoring case makes i, ı, I and İ one letter, and "ß" "ss". Any other
  difference counts, even an accent, a comma or a curly apostrophe. They're listed in the order that their
  rules were added.
- Analysts aren't shown mentions, disclosures or quiet periods either.
- A note with no `regions` is meant for those that exist when it's submitted or revised.
- A note is pending while any of its regions is. A release takes all the regions that it names, or none.
- A revision gets a new version, and goes to the back of the queue. It's refused once any edition is out.
- A corrected title gets a new version too. So a release or a ruling that names the old one is refused, an
  exclusion stops covering the note, and an inclusion stays.
- Sending the title that a pending note already has keeps its version, and gets 200 even if an edition is
  out. If no region is pending, it gets `not_pending` like any other title.
- Deleting a note withdraws its pending regions, and removes the note only if none was released.
- An account has one role for good. Accounts, regions and companies are never removed.
- The `role` in a login's reply is a rank. It's 0 for all but administrators, and each new one of those
  has a higher rank than the others.
- A body may have 200,000 bytes, a disclosure 10,000, and a title, a name or a reason 300. There may
  be 250 regions, and 200 aliases and 200 former names for a company.
- A release that would take over about a second of computing gets 422, and saves nothing. Links that have
  lapsed count toward that time. One whose disclosures total over 64 MiB across its regions gets 413, and
  has to name fewer at a time.
