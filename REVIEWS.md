# Reviews

## 2027-01-08, of e05bc40
There's one small bug. I found no way to release a note that a found company holds, to lose an
acknowledged write in a crash, or to read or change what belongs to another role or analyst.

### What I tried
All of it was on the built server, over HTTP.
- 400 drawn registers against a model of my own, with rings, stakes at the threshold, periods that begin
  or end today, and a corrected title on each note. All 800 releases had the right hold or disclosures.
- About 50 names in several scripts and spellings. Odd percentages, dates, titles, ids and cursors.
- A stranger and each role on the read routes and on a correction, and an old administrator against a new one.
- Repeats with an `idempotency-key`, including after a restart, and 400 races of a correction with releases.
- The order of 300 notes, half of them corrected, across a kill. Full memory. A data file cut short after a
  kill, where the server starts without the incomplete end and logs that.
- Notes of 200,000 bytes in several scripts. With 5,000 companies, 50,000 links and 5,200 rules, a note that
  names every company is released in about 0.2 s. Only a contrived name and note got the documented 422.

### Bugs
1. **A Turkish disclosure appears twice if one rule has it in capitals.**
   - Input: add two disclosure rules, each with `"period": {"from": "2020-01-01"}` and no company. Their
     texts are "Bu rapor yatırım tavsiyesi değildir." and "BU RAPOR YATIRIM TAVSİYESİ DEĞİLDİR." ("This
     report isn't investment advice."). Submit any note, release it, and read `GET /editions/:id`.
   - Right answer: just the first text. The second is the same sentence in Turkish capitals, NOTES.md
     says that disclosures that differ only in case are one, and SPEC.md wants each exactly once.
   - What it did: `disclosures` has both, and the edition can never be changed.

### For the owner to decide
These look deliberate, and README.md or NOTES.md names most of them. I saw each happen, and each could
hurt someone.
1. **A note can go out during a deal if it uses the company's everyday name.** With a deal on each company
   and no aliases, all of these were released. Should more endings and a leading "The" be dropped, or
   should compliance staff be warned when they restrict a company that has no alias?

   | In the register | The note |
   |-|-|
   | The Sage Group plc | Buy Sage Group plc. |
   | J Sainsbury plc | Buy Sainsbury's. |
   | Volvo AB | Buy Volvo. |
   | Ørsted A/S | Buy Ørsted. |
   | Anheuser-Busch InBev SA/NV | Buy Anheuser-Busch InBev. |
   | Marks & Spencer Group plc | Buy Marks `&amp;` Spencer. |
2. **Saving a company without its `aliases` removes them, and can lift a hold.** "Buy QB" was held by a deal
   on Quux Bank, whose alias was QB. After `PUT /companies/:code` with just `name` and `"shorten": false`,
   it was released. README.md warns of this for `shorten` alone. Should a missing `aliases` keep them?
3. **Fixing a typo brings a false hold back.** BP was excluded from "Up 20bp", and the note was cleared.
   Once "Reslts" was corrected to "Results" it was held again, and nothing tells compliance staff. It keeps
   its place but may still miss the opening. Should an exclusion survive a title that doesn't have the name?
4. **A title can't be corrected in a pending note that's out in another region.** It gets 409
   `already_released`, though the ticket allows it for as long as the note is pending. This is the open
   question in NOTES.md.
5. **A link that's sent twice counts twice.** Two identical links of 30%, sent with no `idempotency-key`,
   made a deal at 50 hold a company that isn't controlled. Should an exact copy be refused?

Already decided, and seen to work as NOTES.md says: a note that's held only by an inclusion goes out if
its author deletes it and sends the same words again.

### Also noticed
- A plain restart with the same `ADMIN_NAME` logs "WARNING: no working admin has the admin's name", and says
  to give a new one, though that administrator still works. It's only the server library's log, so I don't
  count it as a bug, but an operator who believes it will add administrators that aren't needed.

## 2027-01-08, second review, of 0fec304
There are two small bugs, and in both the search finds a company that isn't in the note. Neither lets a
held note out. The code is the same as in the first review, so its bug and its questions still stand.

### What I tried
All of it was on the built server, over HTTP, in places that the first review left.
- About 75 pairs of a name and a note, 30 of them looking for false matches. The findings of 2,365 drawn
  notes full of odd characters. Repeated, unknown and null fields in a restriction.
- Accounts: names that differ in case, bad roles, old tokens after a new password or a disable, a reset of
  a disabled account, and a stranger guessing passwords.
- One person's cursor or `idempotency-key` used by another, and the regions uk and uk-retail together.
- 300 races of two releases, a new deal and a withdrawal. Twelve kills or stops among eight busy writers,
  which lost no acknowledged deal or note.
- A data file that's altered, emptied or missing, or cut short after a clean stop, and a second server on the
  same data. Each is refused at the start. Also a data folder behind a link, and one replaced while in use.
- A release of 62 MB to 250 regions, and then a kill. A register of 1,200,000 dated links.

### Bugs
In each case the company has a disclosure rule, and a confidential deal at 50, both from 2020-01-01.

1. **A soft hyphen makes a part of a word count as a company.**
   - Input: the company "ING Group", and a note whose JSON body is `"Operat\u00ading profit rose."`. That
     reads "Operating profit rose.", with the invisible hyphen that text pasted from a PDF or a web page may have.
   - Right answer: no mentions, and it's released with no disclosures, as it is without the soft hyphen.
     NOTES.md says that names are found as whole words, and its rule 4 allows no disclosure that isn't needed.
   - What it did: the findings have a match for "ING", and the release gets 409 `held`. Once the deal is
     deleted, the note goes out with ING's disclosure, for good. `"sea\u00adshell"` does the same for "Shell plc".
2. **Some Japanese and Hindi vowels are ignored, so a different word counts as the name.**
   - Input: the company "ソニー" (Sony), and the body "パナソニックを買い推奨。" ("Buy Panasonic"). Or the
     company "टाटा" (Tata), and the body "शेयर टूटा" ("The share fell").
   - Right answer: no mentions. Neither note has the name, even as a part of a word. Each differs from it by
     a vowel, and NOTES.md sets aside only case, accents, spacing, punctuation and signs.
   - What it did: each is matched and gets 409 `held`. Without the deal, it goes out with that company's disclosure.

### For the owner to decide
These look deliberate, or are named in README.md or NOTES.md. I saw each happen, and each could hurt someone.
1. **Renaming a company lifts its hold on notes that use the old name.** "Buy Royal Mail" was held by a deal
   on "Royal Mail plc". Once that was saved as "International Distribution Services plc", the note was
   released during the deal. Should an old name stay as an alias?
2. **An exclusion can cover a real mention that compliance staff never saw.** README.md warns of both of these
   ways, and by each a note on BP went out during its deal.
   - Findings don't say which version they're for. Cora read those of "Up 20bp", Ann corrected the title to
     "Buy BP", and Cora then fetched the version and excluded BP. Should findings have the `version`?
   - A note had "20bp" 50 times, and then "We expect a bid for BP." No quote showed that, and the only sign was
     a `count` of 51. Should there be a way to see the rest?
3. **Rewording a disclosure rule without its `threshold` drops it from subsidiaries.** After such a
   `PUT /disclosure-rules/:id`, a note on a wholly owned company went out with no disclosure. This is like the
   first review's question about `aliases`.
4. **Ordinary words join up into a name.** "We met a supplier." mentions Meta, and "It has a BB rating." mentions
   ABB. With no deal nothing holds them, so they went out with those disclosures, and compliance staff had no
   cause to look. Should such a match be pointed out?
5. **`GET /healthz` gives 200 while nothing can be saved.** After the data folder was replaced by a copy while in
   use, every new restriction got 503 for the 100 s that I watched, and the health check said "ok" throughout.
   README.md warns of that only for full memory. Should it fail?
6. **Links that have lapsed can stop a cleared note from being released.** The register had 5,000 companies, each
   with 10 holders entered afresh each quarter. With three years of those (600,000 links), a note that names
   every company got the documented 422, and with six years, so did one that names 1,500. With just this quarter's
   links, each takes under 0.2 s. Notes that name 500 always went out. Will the register keep that much history?

### Also noticed
- Disclosures that differ only by "ß" and "ss" are one, though "in Maßen" and "in Massen" mean opposite things.
- A reply is kept for a day under its `idempotency-key`, and a correction's reply has the whole body. About 1,200
  corrections of one long note, each with a new key, took half of a 512 MB limit. Writes still worked, but a
  repeat of a later one got 409 `already_done`, which README.md doesn't mention.
- A page of `GET /users` may be empty and still have a `next`, as the first is with `?limit=1`.
