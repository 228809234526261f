# Reviews

## 2027-01-08, of e05bc40
There's one small bug. I found no way to release a note that a found company holds, to lose an
acknowledged write in a crash, or to read or change what belongs to another role or analyst.

### What I tried
All of it was on the built server, over HTTP.
- 400 drawn registers against a model of my own, with rings, stakes at the threshold, periods that begin
  or end today, and a corrected title on each note. All 800 releases had the right hold or disclosures.
- About 50 names in several scripts and spellings. Odd percentages, dates, titles, ids and cursors.
- A stranger and each role on the read routes and on a correction, and an old administrator against a new one.
- Repeats with an `idempotency-key`, including after a restart, and 400 races of a correction with releases.
- The order of 300 notes, half of them corrected, across a kill. Full memory. A data file cut short after a
  kill, where the server starts without the incomplete end and logs that.
- Notes of 200,000 bytes in several scripts. With 5,000 companies, 50,000 links and 5,200 rules, a note that
  names every company is released in about 0.2 s. Only a contrived name and note got the documented 422.

### Bugs
1. **A Turkish disclosure appears twice if one rule has it in capitals.**
   - Input: add two disclosure rules, each with `"period": {"from": "2020-01-01"}` and no company. Their
     texts are "Bu rapor yatırım tavsiyesi değildir." and "BU RAPOR YATIRIM TAVSİYESİ DEĞİLDİR." ("This
     report isn't investment advice."). Submit any note, release it, and read `GET /editions/:id`.
   - Right answer: just the first text. The second is the same sentence in Turkish capitals, NOTES.md
     says that disclosures that differ only in case are one, and SPEC.md wants each exactly once.
   - What it did: `disclosures` has both, and the edition can never be changed.

### For the owner to decide
These look deliberate, and README.md or NOTES.md names most of them. I saw each happen, and each could
hurt someone.
1. **A note can go out during a deal if it uses the company's everyday name.** With a deal on each company
   and no aliases, all of these were released. Should more endings and a leading "The" be dropped, or
   should compliance staff be warned when they restrict a company that has no alias?

   | In the register | The note |
   |-|-|
   | The Sage Group plc | Buy Sage Group plc. |
   | J Sainsbury plc | Buy Sainsbury's. |
   | Volvo AB | Buy Volvo. |
   | Ørsted A/S | Buy Ørsted. |
   | Anheuser-Busch InBev SA/NV | Buy Anheuser-Busch InBev. |
   | Marks & Spencer Group plc | Buy Marks `&amp;` Spencer. |
2. **Saving a company without its `aliases` removes them, and can lift a hold.** "Buy QB" was held by a deal
   on Quux Bank, whose alias was QB. After `PUT /companies/:code` with just `name` and `"shorten": false`,
   it was released. README.md warns of this for `shorten` alone. Should a missing `aliases` keep them?
3. **Fixing a typo brings a false hold back.** BP was excluded from "Up 20bp", and the note was cleared.
   Once "Reslts" was corrected to "Results" it was held again, and nothing tells compliance staff. It keeps
   its place but may still miss the opening. Should an exclusion survive a title that doesn't have the name?
4. **A title can't be corrected in a pending note that's out in another region.** It gets 409
   `already_released`, though the ticket allows it for as long as the note is pending. This is the open
   question in NOTES.md.
5. **A link that's sent twice counts twice.** Two identical links of 30%, sent with no `idempotency-key`,
   made a deal at 50 hold a company that isn't controlled. Should an exact copy be refused?

Already decided, and seen to work as NOTES.md says: a note that's held only by an inclusion goes out if
its author deletes it and sends the same words again.

### Also noticed
- A plain restart with the same `ADMIN_NAME` logs "WARNING: no working admin has the admin's name", and says
  to give a new one, though that administrator still works. It's only the server library's log, so I don't
  count it as a bug, but an operator who believes it will add administrators that aren't needed.
