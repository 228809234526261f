# Notes

## Rules that must always hold
1. No edition is released while a restriction holds it, judged at the moment of release.
2. A restriction reaches every company that the restricted one controls, and no other.
3. An analyst can't tell a held note from one that's waiting for review. No restriction or ruling changes
   what they see of a pending note, or its place in the queue.
4. An edition has each disclosure that it needs exactly once, and no others.
5. Clients read only what a supervisor released for their region, in the words that the supervisor
   reviewed. It never changes afterward.
6. Only compliance staff read or change the register: its companies, ownership, restrictions, disclosure
   rules and rulings. Nobody can change or erase a ruling.
7. Each of a company's names, including its short name, brings the same holds and disclosures. Saving the
   company never stops it being found by one, unless the request removes that name through `aliases`,
   `former_names` or `shorten`.
8. A soft hyphen (U+00AD) or a word joiner (U+2060 or U+FEFF) never changes which companies a note
   mentions, whether it's in the note or in a name.
9. A company that a note mentions always counts, unless a recorded exclusion covers that very note, version
   and every name that it's found by. An included company counts, mentioned or not, until compliance staff
   rule otherwise, whatever the analyst does to that note.
10. Only a note's author can correct its title, and a correction never changes its body, its regions or
    its place in the queue.
11. An administrator can never disable, enable or reset one who was added later. They can do so to any
    who was added before them, so a restart with a new name always regains control.
12. Data that an earlier build saved still opens.

## Other rules
These are the ones that neither SPEC.md nor README.md gives.

### Reading names
- Any invisible character but a soft hyphen or a word joiner parts words, as a zero-width space does.
- Vowel signs count in Sinhala, Tibetan, Lao, Khmer, Burmese and the like, as the owner has decided. Other
  marks are ignored as accents are, such as a nukta, a virama, an anusvara or a tone mark. But the ring in
  Thai and Lao "am" counts, and so does Sinhala's virama, which also lengthens vowels.
- A name never ends between a consonant and its vowel sign, but may end before a long-vowel mark. A vowel
  sign or a long-vowel mark isn't a name by itself.
- A Latin name is found even if it touches a word in a script that has no capitals, such as Arabic.
- "O₂" is "O2", and "Ⅲ" is "III". Signs such as "+", "²" and "™" are read both as punctuation and as
  what they stand for. So "Smith+Nephew" is "Smith & Nephew", and the name "E²" is found in "P/E" too.
  Each reading treats all of the signs alike, so "E²™ Energy" isn't "E2 Energy".
- Any run of white space splits a name into parts, including a tab or a no-break space. A short name has
  one space between its parts, and keeps their punctuation, so "Tesla, Inc." shows "Tesla,".

### Findings and rulings
- A place runs from a name's first word to its last, with that word's accents, and never begins or ends
  with a soft hyphen or a word joiner. Places may overlap, and of those that begin at the same character,
  the longest is quoted.
- A quote's 40 characters are Unicode code points, and it never runs from the title into the body.
- Names are sorted by code point, so "BP" comes before "Bp" and "aral".
- A ruling that repeats the one before, or a reset with nothing to undo, is recorded like any other.
- An exclusion replaces an inclusion for good, even after it stops covering the note.

### Links and disclosures
- Links between the same two companies add up while they overlap, and a company's stakes may total
  over 100%, so that stale data never stops a takeover being recorded.
- A disclosure is attached even if the analyst has typed it into the body, as the owner has decided. The
  service never relies on or edits the analyst's text.
- Only the spacing around words is ignored when disclosures are compared, so "not able" isn't "notable". An
  accent, a comma or a curly apostrophe makes a different one too.
- An edition's disclosures are listed in the order that their rules were added.

### Notes and accounts
- Analysts aren't shown a note's mentions, disclosures or quiet periods.
- Sending the title that a pending note already has gets 200, even if an edition is out.
- Accounts, regions and companies are never removed.
- The `role` in a login's reply is a rank. It's 0 for all but administrators, and each new one of those
  has a higher rank than the others.
