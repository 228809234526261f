# Research notes and restrictions

This HTTP service clears a bank's research for publication. Analysts write about companies without knowing
which of them the bank is secretly advising. So the service holds any note that touches a confidential deal
or a quiet period, and attaches the required disclosures to those that go out.

Each account has one role:
- **Compliance staff** keep the *register*. It has the companies, the ownership *links* between them, the
  *restrictions* (deals and quiet periods) and the disclosure rules. Nobody else can read it.
- **An analyst** submits a *note* for some regions. They see just "pending" until it's released, whether
  or not it's held.
- **A supervisor** releases the note to each region that's clear, which makes that region's *edition*. They
  see that a region is held, but never why.
- **A client** reads the editions of one region, with their disclosures. An edition never changes.
- **An administrator** manages the accounts.

Before you rely on it, read [the limits that could hurt you](#limits-that-could-hurt-you) and
[what is proved and what is only tested](#what-is-proved-and-what-is-only-tested).

## Taking a note from draft to client
Build the service, and start it with an administrator called root. The example needs it to have no data yet.

    stet build
    ADMIN_NAME=root ADMIN_PASSWORD='root password' tmp/main

Run the rest in a second shell, which needs bash, curl and Python. Acme owns 60% of Bolt, so a deal on Acme
holds Ann's note on Bolt. Once the deal is over, Sue releases the note and Ursula reads it.

```sh
api() { curl -s -X "$2" "127.0.0.1:8080$3" ${1:+-H "Authorization: Bearer $1"} ${4:+--json "$4"}; echo; }
field() { python3 -c "import json, sys; print(json.load(sys.stdin)['$1'])"; }
login() { api "" POST /login '{"name":"'$1'","password":"'$1' password"}' | field token; }
person() { api $root POST /users '{"name":"'$1'","password":"'$1' password","role":'$2'}' >&2; login $1; }

root=$(login root)
cora=$(person cora '"compliance"'); ann=$(person ann '"analyst"'); sue=$(person sue '"supervisor"')
api $cora PUT /regions/uk '{"name":"United Kingdom"}'
ursula=$(person ursula '{"client":"uk"}')

period='"period":{"from":"2020-01-01"}'
api $cora PUT /companies/acme '{"name":"Acme"}'
api $cora PUT /companies/bolt '{"name":"Bolt Mining plc","aliases":["BLT.L"]}'
api $cora POST /links '{"owner":"acme","company":"bolt","percent":60,'$period'}'
api $cora POST /disclosure-rules '{"text":"We make a market in Bolt.","company":"bolt",'$period'}'
deal=$(api $cora POST /restrictions '{"kind":"confidential_deal","company":"acme","threshold":50,'$period'}' | field id)

note=$(api $ann POST /notes '{"title":"Copper","body":"Buy Bolt Mining."}' | field id)
api $sue POST /reviews/$note/release '{"version":1,"regions":["uk"]}'   # 409, held
api $ann GET /notes/$note                                               # just "pending"
api $cora DELETE /restrictions/$deal
api $sue POST /reviews/$note/release '{"version":1,"regions":["uk"]}'
api $ursula GET /editions/$note                                         # with its disclosure
```

### Clearing a false hold
The search finds BP in "20bp", so a deal on BP holds the next note. Cora frees it with a *ruling*. Run this
in the same shell.

```sh
api $cora PUT /companies/bp '{"name":"BP p.l.c."}'
api $cora POST /restrictions '{"kind":"confidential_deal","company":"bp","threshold":50,'$period'}'
note=$(api $ann POST /notes '{"title":"Margins","body":"Bolt Mining gains 20bp."}' | field id)
api $sue POST /reviews/$note/release '{"version":1,"regions":["uk"]}'   # 409, held

api $cora GET /reviews/$note            # the words and their version, which is 1
api $cora GET /reviews/$note/findings   # bp is matched once, as "BP", and the quote shows why
api $cora POST /reviews/$note/rulings '{"version":1,"company":"bp","decision":"exclude","reason":"Basis points."}'
api $cora GET /reviews/$note/findings   # only bolt counts, and there are no restrictions
api $sue POST /reviews/$note/release '{"version":1,"regions":["uk"]}'
api $cora GET "/rulings?note=$note"     # the record
```

## Routes
Bodies are JSON, and `?` marks a field that may be left out. `POST /login` takes a `name` and a
`password`, and returns a bearer `token`.

| Who | Route | Body, or what it gives |
|-|-|-|
| Anyone signed in | `POST /logout`, `GET /regions` | |
| | `PUT /password` | `old_password`, `password` |
| Administrator | `GET`, `POST /users` | `name`, `password`, `role`: `"analyst"`, `"supervisor"`, `"compliance"` or `{"client": region}` |
| | `GET /administrators` | Each one's `id`, `name` and `disabled`. They aren't in `GET /users` |
| | `POST /users/:id/disable`, `POST /users/:id/enable` | |
| | `PUT /users/:id/password` | `password` |
| Compliance | `PUT /regions/:code` | `name` |
| | `GET /companies`; `GET`, `PUT /companies/:code` | `name`, `aliases?`, `former_names?`, `shorten?` |
| | `GET`, `POST /links` | `owner`, `company`, `percent`, `period` |
| | `GET`, `POST /restrictions` | `kind`: `"confidential_deal"` or `"quiet_period"`, `company`, `threshold`, `period`, `regions?` (quiet periods only), `reason?` |
| | `GET`, `POST /disclosure-rules` | `text`, `period`, `company?`, `threshold?`, `regions?` |
| | `PUT`, `DELETE` any of those three with `/:id` | |
| | `GET /reviews/:id/findings` | The search's `matches`, the companies that count as `mentions`, and the `restrictions` that hold any of the note's pending regions |
| | `POST /reviews/:id/rulings` | `version`, `company`, `decision`: `"include"`, `"exclude"` or `"reset"`, `reason` |
| | `GET /rulings` | All rulings, oldest first, or with `?note=ID` one note's |
| Analyst | `GET`, `POST /notes`; `GET`, `PUT`, `DELETE /notes/:id` | `title`, `body`, `regions?` |
| | `PUT /notes/:id/title` | `title` |
| Supervisor or compliance | `GET /reviews` | Pending notes, or with `?status=released` the others |
| | `GET /reviews/:id` | The note, and each pending region as `held`, or `cleared` with its disclosures |
| Supervisor | `POST /reviews/:id/release` | `version`, `regions` |
| Client | `GET /editions`, `GET /editions/:id` | Their region's notes, and one with its disclosures |

- A `period` is `{"from": date, "until"?: date}`, and includes both days, by London's calendar.
- A `percent` or a `threshold` is over 0 and at most 100, with up to four decimal places.
- Leaving out `regions` means all of them. For a note, that's those that exist when it's submitted or revised.
- A list is `{"items", "next"}`. A page has 50 items, unless `?limit=` asks for 1 to 200. For the following
  page, pass `next` as `?cursor=`.
- An error is `{"error", "message"}`.
- To retry a write safely, send an `idempotency-key` header. `GET /healthz` is for monitors.

## How a note is cleared
The service searches a note's title and body for companies. The note *mentions* those that are found.
Compliance staff may correct that with rulings, and the result is the companies that *count*. Only those
bring holds and disclosures. All of this is worked out again at release, from that day's register.

NOTES.md has the finer rules, such as how unusual characters are read.

### Finding companies
A company is found by its name, its short name, its `aliases` and its `former_names`. A name has to be there
as whole words, but its case, accents, spacing and punctuation don't matter, and "&" is "and". So "Rolls
Royce" is "Rolls-Royce", but "seashell" isn't "Shell".

To get the short name, `name` is split at its spaces. While the last part is an ending it's dropped, unless
that would leave no letter or digit. So "HSBC Holdings plc" is found in "Buy HSBC". The endings, ignoring
case, full stops, commas, soft hyphens and word joiners, are:

> plc, Ltd, Limited, Inc, Corp, Corporation, Co, &, LLC, LLP, AG, SA, SE, NV, SpA, GmbH, Group,
> Holding, Holdings

A company that's saved with `"shorten": false` has no short name. Every reply that shows a company has
`shorten`, and also `short_name` if anything was dropped. Aliases and former names are never shortened.

A `PUT` that leaves out `aliases` or `former_names` keeps that list. One that sends it replaces it, so `[]`
removes them all. Analysts go on using an old name, so if a `PUT` changes `name` at all, the old name and
then its short name, if it had one, are added to `former_names`, each unless exactly that text is there. To
drop an old name, send the list without it once the rename is saved.

### Rulings
A note's findings have a match for each company and each different name that the search finds it by,
sorted by `company` and then `name`. Its `count` is how many places have that name. Its `quotes` are
the first 50 of those as they were typed, title first, with up to 40 characters on either side. Rulings
don't change `matches`. They do change `mentions`, which despite its name lists the companies that count.

A ruling affects only the regions that are still pending. For each note and company, the latest one decides:

| Decision | The company | For how long |
|-|-|-|
| `include` | Counts, whether or not it's found | Through every revision |
| `exclude` | Doesn't count | For that version, while it's found only by the ruling's `names`, exactly as written. Otherwise the search decides |
| `reset` | Counts if the search finds it | Through every revision |

Excluding a company lifts nothing from another that counts, even one that it controls. Nobody can override
a hold on a company that counts.

A ruling is shown with its four fields, and `id`, `note`, `by` (the account's name) and `at`. An
exclusion also has the `names` that the company was found by. Rulings are never edited or removed, even
with their note. After those for role and form, the refusals are, in order: 404, 400 `unknown_company`,
409 `wrong_version`, 409 `not_pending`, and 409 `not_mentioned` for excluding a company that isn't found.

### Holds and disclosures
A restriction holds a note if its company counts, or if a company that it controls does. It controls
another when its own stake and the stakes of the companies that it controls add up to the restriction's
`threshold`. Reaching that is enough, so for "more than half", supply 50.0001. Shares aren't multiplied along
a chain, so 60% of 60% is control at 50. A deal holds every region, and a quiet period may name some.

A disclosure rule with a `threshold` reaches companies in the same way. One with no `threshold` is for its
company alone, and one with no `company` is for every note. An edition lists each required disclosure once,
and those that differ only in case, spacing or invisible characters are one.

### Releasing and changing a note
A note is pending while any of its regions is. A release names the version that the supervisor read, and
takes all of the regions that it names or none. It may get 409 `wrong_version`, `not_pending` or `held`.

The author can change a pending note in three ways:
- A revision, by `PUT /notes/:id`, gets a new version and goes to the back of the queue. Once any edition
  is out, it gets 409 `already_released`.
- A correction, by `PUT /notes/:id/title`, changes just the title. The note keeps its `submitted_at` and its
  place, and the reply shows it as `GET /notes/:id` does. A new title is a new version, so a supervisor has to
  read the note again. Exactly the same title changes nothing. After those for role and form, the refusals
  are, in order: 404, 409 `not_pending`, and 409 `already_released` for a new title once any edition is out.
- `DELETE /notes/:id` withdraws the pending regions, and removes the note only if none was released.

## Limits that could hurt you

### A note can go out when it shouldn't
- **The search guesses nothing.** A note that it misses isn't held, so give a company an alias for each of these:
  - An ending is kept if it isn't listed, or isn't a part by itself. So add "Nokia" for "Nokia Oyj", and "Acme"
    for "Acme Co.,Ltd.", "Acme S. A." or "Acme (Holdings) Ltd". It's also kept if it has an invisible character
    that isn't a soft hyphen or a word joiner, such as a zero-width space.
  - Nothing shorter than the short name is found. So add "Lloyds" for "Lloyds Banking Group plc", "Sage" for
    "The Sage Group plc", and "Merck" for "Merck and Co", whose short name is "Merck and".
  - A spelling with other vowels is another word. That goes for the vowel signs of Indian scripts, Thai and
    their relatives, and for the Japanese long-vowel mark, even where it's typed for a dash. So "コンピュータ"
    doesn't mention "コンピューター". The optional vowel points of Arabic and Hebrew are ignored, as accents are.
  - Tickers, inflections, misspellings and look-alike letters from other alphabets aren't found.
  - Nor is a name whose "&" is left out, as in "ATT", or that has markup such as `&amp;` or "[1]" inside it.
- **A restriction doesn't reach the company's owners.** Restrict a parent separately.
- **A new restriction doesn't withdraw what's already out,** since research that vanished would tell clients
  of the deal.
- **A ruling is for one note.** If a note is held only by an inclusion, and its author submits the same words
  as a new note, that one isn't held.
- **An exclusion can cover a mention that you haven't seen.** Findings don't say which version they're for, so
  get the version before you read them, and your ruling is refused if the note changes in between. If a
  `count` is over 50, read the note, since the rest aren't quoted.

### A note can be held when it needn't be
- **A name that's also an ordinary word is found wherever that word is.** "Next plc" is found in every "next",
  unless it's saved with `"shorten": false`. Each `PUT` that leaves `shorten` out sets it back to `true`.
  Companies that were saved before there were short names are shortened too, so go through those once.
- **Ordinary words may join into a name.** "We met a supplier" mentions Meta, and gets its holds and
  disclosures. Nothing points that out.
- **A link that's sent twice counts twice,** unless both have the same `idempotency-key`. Two copies of a 30%
  stake are control at 50.
- **A new title or a revision ends an exclusion, and nothing tells compliance staff.** The note is held again
  until they repeat it.

### An edition can lack a disclosure
- **A rule that's reworded without its `threshold` no longer reaches subsidiaries.** A `PUT` replaces the whole
  of a link, a restriction or a disclosure rule, so send every field again.
- **Two different disclosures may be taken for one.** Their language isn't known, so i, ı, I and İ are one letter,
  and "ß" is "ss". An edition has only the first of two that differ just in those, even if they mean different
  things, as "in Maßen" and "in Massen" do. Reword one of them to get both.

### A deal can become known
- **An administrator is trusted with deals.** No route shows them one, but they can add a compliance account,
  or reset the password of one.
- **An analyst may guess at a hold from timing.** Writes take turns, so theirs can wait behind a release
  that's then refused. A note that stays pending for long is a hint too.
- **The data's files aren't encrypted,** and the service has no TLS of its own.

### A request can be too large
- **Sizes are limited.** A body may have 200,000 bytes, a disclosure 10,000, and a title, a name or a reason 300.
  There may be 250 regions, and 1,000 pending notes for each analyst. A company may have 200 aliases and 200
  former names, and a rename that would make more gets 400 and saves nothing.
- **Links that have lapsed can stop a release.** One that would take over about a second of computing gets 422
  and saves nothing, and lapsed links count toward that time. With 600,000 links, that has happened to a note
  that named 5,000 companies.
- **A release gets 413 if its disclosures total over 64 MiB** across its regions. Name fewer at a time.
- **A full service saves no new restriction.** At three quarters of its [memory limit](#memory), any write that
  adds data gets 507 and saves nothing. A request that needs much memory may get 503, such as sending or
  reviewing a long note, adding an account or resetting a password.

### A reply or the log can mislead you
- **`GET /healthz` gives 200 even while nothing can be saved,** so watch the log.
- **When memory is short, a repeat with the same `idempotency-key` may get 409 `already_done`.** The write was saved.
- **A page of `GET /users` may be empty and still have a `next`.** Go on until `next` is null.
- **A restart with the same `ADMIN_NAME` logs that no working administrator has that name,** though one does.
  There's no need to add another.

## What is proved and what is only tested
What's proved holds for every input, and `stet prove` shows that. What's tested holds for the inputs that
`stet test --scripts` tries. The proofs take the server library's word for the store and for who is signed in.
They say nothing of a request that panics or runs out of time or room, which saves nothing.

The proved rules rest on three jobs that are only tested:
- **Finding the companies in a note is only tested.** Holds and disclosures are proved for the companies that
  count. If the search misses one and nobody includes it, the note can go out during its deal.
- **Saving what was sent is only tested.** The proofs start from the register and the notes as they're saved. They
  don't show that a restriction, another entry, a ruling or a draft is saved as it was sent.
- **Telling whether two disclosures have the same wording is only tested.** "Exactly once" goes by that comparison.

### Proved of every route
These are also checked as each change is saved.
- Only compliance staff change the regions and the register, which includes the rulings. Only an
  administrator gives someone a role, and it never changes.
- A renamed company keeps its old name and short name among the names that are searched for.
- A ruling is saved with the account that made it and the time, and is never changed or removed.
- Only a note's author changes its text, and new text has a new version.
- Anyone but its author can change a note only to record a release. So a hold can't change its status.
- Only a supervisor releases an edition, and only one that's pending. After that, neither the edition
  nor its note's text changes.
- No edition is released while a restriction holds it, and none has a disclosure that no rule requires.

### Proved of the functions that the routes call
- A company counts if its latest ruling on that note includes it, whatever revisions follow. Otherwise it
  counts just if the search finds it, unless that ruling excludes it for this version and for every name
  that it's found by. "Latest" goes by the rulings' ids.
- A well-formed ruling is accepted exactly when its company exists, it names the latest version of a
  pending note, and, for an exclusion, some name is found. It then covers just the names that are found.
- A region is held exactly when some restriction in the register is in force on the day, covers that
  region, and is on a company that counts or on one that controls it. Control counts every link
  that's in force, through any number of companies, and no stake twice. src/meaning.stet defines this.
- A release is accepted exactly when it names the latest version, and each of its regions is pending
  and not held. Just those regions get an edition, and each has every required wording exactly once.
- A well-formed correction is accepted exactly when it's from the author of a pending note, and either
  no edition is out or the title is the same. The note then has that title. Nothing else in it changes but
  its version, and no other note changes. The same title changes nothing.
- A review shows what a release would decide at that moment, and of a held region, only that it's held.
- A client's lookup finds a note only if it has an edition in the region that's looked up. It shows
  that edition's disclosures, with the title and body of the version that was released.
- The eight routes under `/notes` and `/editions` reply, refuse and save alike, whatever is in the register.
  Analysts and clients do see what has been released, which depends on it, and timing isn't covered.
- One step of the search, which joins neighbouring words to look them up, uses only whole words, and
  skips no run of them that the index of names says could be a name.
- A company that's saved again keeps every name that it had, unless the request replaces a list that had
  that name, or turns `shorten` off and so drops the short name. Finding it by them is only tested.
- A new administrator's rank is above that of every account that it's compared with. That those are all
  of the accounts, and that a lower rank can't manage a higher one, are only tested.

### Checked
- Each change is checked, as it's saved, for an edition that lacks a required disclosure or repeats one. It's
  proved only of the release route that it never makes such an edition.
- The compiler checks that the modules that serve analysts and clients don't call the functions that open the
  register. It also checks that no route opts out of the proofs, changes a rank or skips the library's
  comparison of ranks.

### Only tested
- **The rest of the search.** The tests check that it covers both the title and the body, splits them into
  words, reads signs both ways, and ignores case, accents, soft hyphens and word joiners but not vowels. They
  also check short names and the index of names. They draw spellings, endings and near misses, and try every
  character. The names that a company is found by are tested, and their counts and quotes are compared with a
  slow model.
- **Saving a company.** The tests check which lists a request leaves out, the order of former names, and when a
  rename is refused. Drawn histories of saves check that the search loses no name that wasn't removed.
- **The order of rulings.** A test checks that a later ruling gets a later id, even if the clock goes back. Drawn
  histories of rulings, revisions and new aliases are compared with a model.
- **Disclosures and dates.** The tests check which texts have the same wording, the order of an edition's
  disclosures, and which day it is in London.
- **Who can read what.** The tests call each route as each role, and check that only compliance staff read the
  register and a note's findings. They also check that an analyst's list has only their own notes, and that a
  client gets only their own region.
- **The handlers.** The tests check that each passes on the real caller and inputs, and what's in each list and
  in a note's findings. That includes the queue's order, in which a corrected note keeps its place.
- **Secrecy across all routes.** The tests check that no route tells an analyst or a client of a deal that's added,
  changed, removed or has lapsed, of the entries that come with one, of a quiet period or of a ruling. They check
  that a supervisor gets the same replies for a deal, or an inclusion that brings one, as for a quiet period in
  every region.
- **Administrators.** Drawn histories of restarts, disables, enables and resets check who may manage whom.
- **Earlier data.** Scripts check that data from before short names, administrators' ranks, rulings and former
  names still opens, with its editions unchanged.
- **Failures and size.** The tests simulate races, crashes and disk failures. A script releases a note of the
  largest size against 10,000 companies, with a ruling on each.

## Operating it
The service listens on `HOST` and `PORT` (127.0.0.1:8080), and saves its data in the folder `DATA` (data/).
`ADMIN_NAME` and `ADMIN_PASSWORD` add an administrator. Put it behind a proxy for TLS, and set
`STET_BEHIND_PROXY=https`, or every caller counts as one address.

### Replacing an administrator
An administrator may disable, enable or reset the password of any who was added before them. For
themselves, or one who was added later, they get 403. Those who were saved before the service had this
rule count as added together, so none of them can manage another.

1. Restart the service with a new `ADMIN_NAME` and `ADMIN_PASSWORD`. No account of any kind may have
   that name already. A name that's in use adds nobody, resets no password, and doesn't bring back an
   administrator who is disabled.
2. Log in as the new administrator, and find the old one's `id` in `GET /administrators`.
3. Call `POST /users/:id/disable` with it. Their tokens then get 401, and their login gets 403.
4. Go through `GET /users`. Accounts that they added still work, so disable any that you don't know,
   and reset any password that they may know, above all for compliance staff. Do the same for any
   administrator who was added before them, since they could have reset that password too.

### Memory
All of the data is also held in memory. Set the limit with `STET_MEMORY`, as in `STET_MEMORY=2G tmp/main`.
Without it, the limit is the container's, or the whole machine's. Keep the data under half of the limit: the
log warns when it passes that. Each analyst's pending notes may take about 200 MB, with no quota in bytes, and
released notes and rulings stay for good.

When the service is full, small reads still work, and there's a reserve for logging in, deleting and disabling
an account. To make room, restart with a higher limit, or have analysts delete pending notes.
