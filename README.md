# Research notes and restrictions

An HTTP service that clears bank research for publication. It finds the companies that a note
mentions, follows ownership to the restrictions and disclosure rules that reach them, and lets a
supervisor release the editions that are clear. Analysts only ever see "pending" until then.

## Running it

    stet build
    ADMIN_NAME=root ADMIN_PASSWORD='root password' tmp/main

It listens on `HOST` and `PORT` (127.0.0.1:8080), and saves its data in the folder `DATA` (data/).
The two `ADMIN_` settings add an administrator. The data is also held in memory, and its
files aren't encrypted. Put it behind a proxy for TLS, and set `STET_BEHIND_PROXY=https`, or every
caller counts as one address.

This takes a note from draft to client, in a shell with curl and Python:

```sh
api() { curl -s -X "$2" "127.0.0.1:8080$3" ${1:+-H "Authorization: Bearer $1"} ${4:+--json "$4"}; echo; }
field() { python3 -c "import json, sys; print(json.load(sys.stdin)['$1'])"; }
login() { api "" POST /login '{"name":"'$1'","password":"'$1' password"}' | field token; }
person() { api $root POST /users '{"name":"'$1'","password":"'$1' password","role":'$2'}' >&2; login $1; }

root=$(login root)
cora=$(person cora '"compliance"'); ann=$(person ann '"analyst"'); sue=$(person sue '"supervisor"')
api $cora PUT /regions/uk '{"name":"United Kingdom"}'
ursula=$(person ursula '{"client":"uk"}')

period='"period":{"from":"2027-01-01"}'
api $cora PUT /companies/acme '{"name":"Acme"}'
api $cora PUT /companies/bolt '{"name":"Bolt Mining plc","aliases":["BLT.L"]}'
api $cora POST /links '{"owner":"acme","company":"bolt","percent":60,'$period'}'
api $cora POST /disclosure-rules '{"text":"We make a market in Bolt.","company":"bolt",'$period'}'
deal=$(api $cora POST /restrictions '{"kind":"confidential_deal","company":"acme","threshold":50,'$period'}' | field id)

note=$(api $ann POST /notes '{"title":"Copper","body":"Buy Bolt Mining."}' | field id)
api $sue POST /reviews/$note/release '{"version":1,"regions":["uk"]}'   # 409, held
api $ann GET /notes/$note                                               # just "pending"
api $cora DELETE /restrictions/$deal
api $sue POST /reviews/$note/release '{"version":1,"regions":["uk"]}'
api $ursula GET /editions/$note                                         # with its disclosure
```

### Clearing a false hold
The search finds BP in "20bp", so a deal on BP holds this note. In the same shell:

```sh
api $cora PUT /companies/bp '{"name":"BP p.l.c."}'
api $cora POST /restrictions '{"kind":"confidential_deal","company":"bp","threshold":50,'$period'}'
note=$(api $ann POST /notes '{"title":"Margins","body":"Bolt Mining gains 20bp."}' | field id)
api $sue POST /reviews/$note/release '{"version":1,"regions":["uk"]}'   # 409, held

api $cora GET /reviews/$note            # the words and their version, which is 1
api $cora GET /reviews/$note/findings   # bp is matched once, as "BP", and the quote shows why
api $cora POST /reviews/$note/rulings '{"version":1,"company":"bp","decision":"exclude","reason":"Basis points."}'
api $cora GET /reviews/$note/findings   # only bolt counts, and there are no restrictions
api $sue POST /reviews/$note/release '{"version":1,"regions":["uk"]}'
api $cora GET "/rulings?note=$note"     # the record
```

Get the version before you read the findings. If the analyst revises the note in between, your ruling
is then refused.

### Replacing an administrator
An administrator may disable, enable or reset the password of any who was added before them. For
themselves, or one who was added later, they get 403. Those who were saved before the service had this
rule count as added together, so none of them can manage another.

1. Restart the service with a new `ADMIN_NAME` and `ADMIN_PASSWORD`. No account of any kind may have
   that name already. A name that's in use adds nobody, resets no password, and doesn't bring back an
   administrator who is disabled.
2. Log in as the new administrator, and find the old one's `id` in `GET /administrators`.
3. Call `POST /users/:id/disable` with it. Their tokens then get 401, and their login gets 403.
4. Go through `GET /users`. Accounts that they added still work, so disable any that you don't know,
   and reset any password that they may know, above all for compliance staff. Do the same for any
   administrator who was added before them, since they could have reset that password too.

### Memory
Set the service's memory limit with `STET_MEMORY`, as in `STET_MEMORY=2G tmp/main`. Without it, the
limit is the container's, or the whole machine's. Keep the data under half of the limit: the log warns
when it passes that. Each analyst may have about 200 MB of pending notes, and released notes and
rulings stay for good.

The service is full at three quarters of the limit:
- A write that adds data gets 507, and saves nothing. That includes a note, a release, and **a new
  restriction**, a ruling or any other entry in the register.
- A request that needs much memory may get 503, such as sending or reviewing a long note, adding an
  account or resetting a password.
- Small reads still work, and there's a reserve for logging in, deleting and disabling an account.
  `GET /healthz` still gives 200, so watch the log.

To make room, restart with a higher limit, or have analysts delete pending notes.

## Routes
Bodies are JSON, and `?` marks a field that may be left out. `POST /login` takes a `name` and a
`password`, and returns a bearer `token`.

| Who | Route | Body, or what it gives |
|-|-|-|
| Anyone signed in | `POST /logout`, `GET /regions` | |
| | `PUT /password` | `old_password`, `password` |
| Administrator | `GET`, `POST /users` | `name`, `password`, `role`: `"analyst"`, `"supervisor"`, `"compliance"` or `{"client": region}` |
| | `GET /administrators` | Each one's `id`, `name` and `disabled`. They aren't in `GET /users` |
| | `POST /users/:id/disable`, `POST /users/:id/enable` | |
| | `PUT /users/:id/password` | `password` |
| Compliance | `PUT /regions/:code` | `name` |
| | `GET /companies`; `GET`, `PUT /companies/:code` | `name`, `aliases?`, `former_names?`, `shorten?` |
| | `GET`, `POST /links` | `owner`, `company`, `percent`, `period` |
| | `GET`, `POST /restrictions` | `kind`: `"confidential_deal"` or `"quiet_period"`, `company`, `threshold`, `period`, `regions?` (quiet periods only), `reason?` |
| | `GET`, `POST /disclosure-rules` | `text`, `period`, `company?`, `threshold?`, `regions?` |
| | `PUT`, `DELETE` any of those three with `/:id` | |
| | `GET /reviews/:id/findings` | The search's `matches`, the companies that count as `mentions`, and the `restrictions` that hold any of the note's pending regions |
| | `POST /reviews/:id/rulings` | `version`, `company`, `decision`: `"include"`, `"exclude"` or `"reset"`, `reason` |
| | `GET /rulings` | All rulings, oldest first, or with `?note=ID` one note's |
| Analyst | `GET`, `POST /notes`; `GET`, `PUT`, `DELETE /notes/:id` | `title`, `body`, `regions?` |
| | `PUT /notes/:id/title` | `title` |
| Supervisor or compliance | `GET /reviews` | Pending notes, or with `?status=released` the others |
| | `GET /reviews/:id` | The note, and each pending region as `held`, or `cleared` with its disclosures |
| Supervisor | `POST /reviews/:id/release` | `version`, `regions` |
| Client | `GET /editions`, `GET /editions/:id` | Their region's notes, and one with its disclosures |

- A `period` is `{"from": date, "until"?: date}`, and includes both days, by London's calendar.
- A `percent` or a `threshold` is over 0 and at most 100, with up to four decimal places.
- Leaving out `regions` means all of them. A disclosure rule with no `company` is for every note,
  and one with no `threshold` is for that company alone.
- A list is `{"items", "next"}`, and takes `?limit=` (up to 200) and `?cursor=`.
- An error is `{"error", "message"}`. A release gets 409 `held`, `wrong_version` or `not_pending`.
- To retry a write safely, send an `idempotency-key` header. `GET /healthz` is for monitors.

Disclosures that differ only in case appear once. Their language isn't known, so i, ı, I and İ are one letter,
and "ß" is "ss". An edition has only the first of two that differ just in those, even if they mean different
things, as "in Maßen" and "in Massen" do. Reword one of them to get both.

NOTES.md has the decisions that SPEC.md left open.

## Correcting a title
A revision by `PUT /notes/:id` goes to the back of the queue. To fix just the title of a pending note, its
author sends `{"title": "Results"}` to `PUT /notes/:id/title`. The note keeps its body, its regions, its
`submitted_at` and its place, and the reply shows it as `GET /notes/:id` does.

A new title is a new version, and is searched in place of the old one. So a supervisor who has read the
note has to read it again, and compliance staff have to repeat any exclusion that still applies. Sending
exactly the same title changes nothing.

After those for role and form, the refusals are, in order: 404, 409 `not_pending` if no region is pending,
and 409 `already_released` for a new title once any region is out, since an edition never changes.

## Saving a company
A company is found by its name, its short name, its `aliases` and its `former_names`. Each list may have
200 names. A `PUT` that leaves a list out keeps it. One that sends it replaces it, so `[]` removes them all.

Analysts go on using an old name. So if a `PUT` changes `name` at all, the old name and then its short name,
if it had one, are added to `former_names`, each unless exactly that text is there. A rename that would make
over 200 gets 400, and saves nothing. To drop an old name, send the list without it once the rename is saved.

## Short names
To get a company's short name, its `name` is split at its spaces. While the last part is an ending it's
dropped, unless that would leave no letter or digit. So "HSBC Holdings plc" is found in "Buy HSBC". The
endings, ignoring case, full stops, commas, soft hyphens and word joiners, are:

> plc, Ltd, Limited, Inc, Corp, Corporation, Co, &, LLC, LLP, AG, SA, SE, NV, SpA, GmbH, Group,
> Holding, Holdings

"Next plc" is then found in every "next". Save such a company with `"shorten": false`, and it has no
short name. Each `PUT` that leaves `shorten` out sets it to `true`. Every reply that shows a company has
`shorten`, and also `short_name` if anything was dropped, so look there for what's searched for.
Companies that were saved before there were short names are shortened too, so go through those once.

The rule guesses nothing else, and neither list is shortened. So these still need an alias:
- A name without an ending that isn't listed, or isn't a part by itself: "Nokia" for "Nokia Oyj", or
  "Acme" for "Acme Co.,Ltd.", "Acme S. A." or "Acme (Holdings) Ltd". An ending is also missed if it has
  an invisible character that isn't a soft hyphen or a word joiner, such as a zero-width space.
- Anything shorter than the short name: "Lloyds" for "Lloyds Banking Group plc", "Sage" for "The Sage
  Group plc", or "Merck" for "Merck and Co", whose short name is "Merck and".
- A spelling with other vowels. The vowel signs of Indian scripts and Thai are part of a spelling, and so
  is the Japanese long-vowel mark, even where it's typed for a dash. So "コンピュータ" doesn't mention
  "コンピューター". Accents, and the optional vowel points of Arabic and Hebrew, are ignored.
- Tickers, inflections, misspellings and look-alike letters from other alphabets.
- A name whose "&" is left out, as in "ATT", or that has markup such as `&amp;` or "[1]" inside it.

## Matches and rulings
A note's findings have a match for each company and each different name that the search finds it by,
sorted by `company` and then `name`. Its `count` is how many places have that name. Its `quotes` are
the first 50 of those as they were typed, title first, with up to 40 characters on either side. If
there are more, read the note before you exclude the company. Rulings don't change `matches`.

The companies that count bring the holds and disclosures of a note's pending regions. For each note and
company, the latest ruling decides:

| Decision | The company | For how long |
|-|-|-|
| `include` | Counts, whether or not it's found | Through every revision |
| `exclude` | Doesn't count | For that version, while it's found only by the ruling's `names`, exactly as written. Otherwise the search decides |
| `reset` | Counts if the search finds it | Through every revision |

Excluding a company lifts nothing from another that counts, even one that it controls. A ruling is for
one note, so the same words in a new note need a new one.

A ruling is shown with its four fields, and `id`, `note`, `by` (the account's name) and `at`. An
exclusion also has the `names` that the company was found by. Rulings are never edited or removed, even
with their note. After those for role and form, the refusals are, in order: 404, 400 `unknown_company`,
409 `wrong_version`, 409 `not_pending`, and 409 `not_mentioned` for excluding a company that isn't found.

## What's proved, checked and tested
The proofs take the server library's word for the store and for who is signed in. They say nothing of
a request that panics or runs out of time or room, which saves nothing.

The rules below rest on three jobs that are only tested:
- **Finding the companies in a note.** Holds and disclosures are proved for the companies that count. If
  the search misses one and nobody includes it, the note can go out during its deal. See "Short names".
- **Saving what was sent.** The proofs start from the register and the notes as they're saved. They don't
  show that a restriction, another entry, a ruling or a draft is saved as it was sent.
- **Telling whether two disclosures have the same wording.** "Exactly once" goes by that comparison.

**Proved of every route,** and also checked as each change is saved:
- Only compliance staff change the regions and the register, which includes the rulings. Only an
  administrator gives someone a role, and it never changes.
- A renamed company keeps its old name and short name among the names that are searched for.
- A ruling is saved with the account that made it and the time, and is never changed or removed.
- Only a note's author changes its text, and new text has a new version.
- Anyone but its author can change a note only to record a release. So a hold can't change its status.
- Only a supervisor releases an edition, and only one that's pending. After that, neither the edition
  nor its note's text changes.
- No edition is released while a restriction holds it, and none has a disclosure that no rule requires.

**Proved of the functions that the routes call:**
- A company counts if its latest ruling on that note includes it, whatever revisions follow. Otherwise it
  counts just if the search finds it, unless that ruling excludes it for this version and for every name
  that it's found by. "Latest" goes by the rulings' ids.
- A well-formed ruling is accepted exactly when its company exists, it names the latest version of a
  pending note, and, for an exclusion, some name is found. It then covers just the names that are found.
- A region is held exactly when some restriction in the register is in force on the day, covers that
  region, and is on a company that counts or on one that controls it. Control counts every link
  that's in force, through any number of companies, and no stake twice. src/meaning.stet defines this.
- A release is accepted exactly when it names the latest version, and each of its regions is pending
  and not held. Just those regions get an edition, and each has every required wording exactly once.
- A well-formed correction is accepted exactly when it's from the author of a pending note, and either
  no edition is out or the title is the same. The note then has that title. Nothing else in it changes but
  its version, and no other note changes. The same title changes nothing.
- A review shows what a release would decide at that moment, and of a held region, only that it's held.
- A client's lookup finds a note only if it has an edition in the region that's looked up. It shows
  that edition's disclosures, with the title and body of the version that was released.
- The eight routes under `/notes` and `/editions` reply, refuse and save alike, whatever is in the register.
  Analysts and clients do see what has been released, which depends on it, and timing isn't covered.
- One step of the search, which joins neighbouring words to look them up, uses only whole words, and
  skips no run of them that the index of names says could be a name.
- A company that's saved again keeps every name that it had, unless the request replaces a list that had
  that name, or turns `shorten` off and so drops the short name. Finding it by them is only tested.
- A new administrator's rank is above that of every account that it's compared with. That those are all
  of the accounts, and that a lower rank can't manage a higher one, are only tested.

**Checked as each change is saved,** and proved only of the release route: an edition lacks no required
disclosure, and repeats none.

**Checked by the compiler:** the modules that serve analysts and clients don't call the functions
that open the register, and no route opts out of the proofs, changes a rank or skips the library's
comparison of ranks.

**Only tested:**
- The rest of finding companies: searching both the title and the body, splitting them into words,
  ignoring case, accents, soft hyphens and word joiners but not vowels, reading signs both ways, short names,
  and the index of names. The tests draw spellings, endings and near misses, and try every character.
- Which lists a request to save a company leaves out, the order of former names, and when a rename is
  refused. Drawn histories of saves check that the search loses no name that wasn't removed.
- Which names a company is found by. Their counts and quotes are compared with a slow model.
- That a later ruling gets a later id, even if the clock goes back. Drawn histories of rulings, revisions
  and new aliases are compared with a model.
- Which texts have the same wording, the order of disclosures, and which day it is in London.
- Which roles may read each route, including that only compliance staff read the register and a note's
  findings. Also that an analyst's list has only their own notes, and a client gets only their own region.
- That each handler passes on the real caller and inputs, and what's in each list and in a note's findings.
- That the queue goes by `submitted_at`, so that a corrected note keeps its place.
- That no route tells an analyst or a client of a deal that's added, changed, removed or has lapsed,
  of the entries that come with one, of a quiet period or of a ruling. Supervisors get the same replies
  for a deal, or an inclusion that brings one, as for a quiet period in every region.
- Which administrators may manage each other, in drawn histories of restarts, disables, enables and resets.
- That data from before short names, administrators' ranks, rulings and former names still opens, with its
  editions unchanged.
- Races, crashes and disk failures, and a note of the largest size against 10,000 companies, with a
  ruling on each.
