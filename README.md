# Research notes and restrictions

An HTTP service that clears bank research for publication. It finds the companies that a note
mentions, follows ownership to the restrictions and disclosure rules that reach them, and lets a
supervisor release the editions that are clear. Analysts only ever see "pending" until then.

## Running it

    stet build
    ADMIN_NAME=root ADMIN_PASSWORD='root password' tmp/main

It listens on `HOST` and `PORT` (127.0.0.1:8080), and saves its data in the folder `DATA` (data/).
The two `ADMIN_` settings add the first administrator. The data is also held in memory, and its
files aren't encrypted. Put it behind TLS.

This takes a note from draft to client, in a shell with curl and Python:

```sh
api() { curl -s -X "$2" "127.0.0.1:8080$3" ${1:+-H "Authorization: Bearer $1"} ${4:+--json "$4"}; echo; }
field() { python3 -c "import json, sys; print(json.load(sys.stdin)['$1'])"; }
login() { api "" POST /login '{"name":"'$1'","password":"'$1' password"}' | field token; }
person() { api $root POST /users '{"name":"'$1'","password":"'$1' password","role":'$2'}' >&2; login $1; }

root=$(login root)
cora=$(person cora '"compliance"'); ann=$(person ann '"analyst"'); sue=$(person sue '"supervisor"')
api $cora PUT /regions/uk '{"name":"United Kingdom"}'
ursula=$(person ursula '{"client":"uk"}')

period='"period":{"from":"2027-01-01"}'
api $cora PUT /companies/acme '{"name":"Acme"}'
api $cora PUT /companies/bolt '{"name":"Bolt Mining plc","aliases":["Bolt Mining","BLT.L"]}'
api $cora POST /links '{"owner":"acme","company":"bolt","percent":60,'$period'}'
api $cora POST /disclosure-rules '{"text":"We make a market in Bolt.","company":"bolt",'$period'}'
deal=$(api $cora POST /restrictions '{"kind":"confidential_deal","company":"acme","threshold":50,'$period'}' | field id)

note=$(api $ann POST /notes '{"title":"Copper","body":"Buy Bolt Mining."}' | field id)
api $sue POST /reviews/$note/release '{"version":1,"regions":["uk"]}'   # 409, held
api $ann GET /notes/$note                                               # just "pending"
api $cora DELETE /restrictions/$deal
api $sue POST /reviews/$note/release '{"version":1,"regions":["uk"]}'
api $ursula GET /editions/$note                                         # with its disclosure
```

## Routes
Bodies are JSON, and `?` marks a field that may be left out. `POST /login` takes a `name` and a
`password`, and returns a bearer `token`.

| Who | Route | Body, or what it gives |
|-|-|-|
| Anyone signed in | `POST /logout`, `GET /regions` | |
| | `PUT /password` | `old_password`, `password` |
| Administrator | `GET`, `POST /users` | `name`, `password`, `role`: `"analyst"`, `"supervisor"`, `"compliance"` or `{"client": region}` |
| | `POST /users/:id/disable`, `POST /users/:id/enable` | |
| | `PUT /users/:id/password` | `password` |
| Compliance | `PUT /regions/:code` | `name` |
| | `GET /companies`; `GET`, `PUT /companies/:code` | `name`, `aliases?` |
| | `GET`, `POST /links` | `owner`, `company`, `percent`, `period` |
| | `GET`, `POST /restrictions` | `kind`: `"confidential_deal"` or `"quiet_period"`, `company`, `threshold`, `period`, `regions?` (quiet periods only), `reason?` |
| | `GET`, `POST /disclosure-rules` | `text`, `period`, `company?`, `threshold?`, `regions?` |
| | `PUT`, `DELETE` any of those three with `/:id` | |
| | `GET /reviews/:id/findings` | The companies mentioned, and the restrictions that hold the note |
| Analyst | `GET`, `POST /notes`; `GET`, `PUT`, `DELETE /notes/:id` | `title`, `body`, `regions?` |
| Supervisor or compliance | `GET /reviews` | Pending notes, or with `?status=released` the others |
| | `GET /reviews/:id` | The note, and each pending region as `held`, or `cleared` with its disclosures |
| Supervisor | `POST /reviews/:id/release` | `version`, `regions` |
| Client | `GET /editions`, `GET /editions/:id` | Their region's notes, and one with its disclosures |

- A `period` is `{"from": date, "until"?: date}`, and includes both days, by London's calendar.
- A `percent` or a `threshold` is over 0 and at most 100, with up to four decimal places.
- Leaving out `regions` means all of them. A disclosure rule with no `company` is for every note,
  and one with no `threshold` is for that company alone.
- A list is `{"items", "next"}`, and takes `?limit=` (up to 200) and `?cursor=`.
- An error is `{"error", "message"}`. A release gets 409 `held`, `wrong_version` or `not_pending`.
- To retry a write safely, send an `idempotency-key` header. `GET /healthz` is for monitors.

NOTES.md has the decisions that SPEC.md left open.

## What's proved, checked and tested
**Proved,** given the mentions, stakes and rules that were gathered for a note:
- A company's group has every company whose stakes, held within the group, reach the threshold. Each
  member is controlled by those that joined before it, and no stake counts twice.
- A region is held exactly when a restriction is in force on the day, covers that region, and has a
  mentioned company in its group. A deal holds every region for a note on its company, or on one that
  it wholly owns.
- A cleared region's disclosures have each required wording exactly once, and nothing else. Whether
  two texts have the same wording is only tested.
- A client's lookup finds a note only if it has an edition in the region that's looked up, and shows
  that edition's disclosures.

**Checked on every change,** which is refused otherwise: only compliance staff change the register,
only a note's author changes its text, and only a supervisor releases it. An edition is clear and
has its disclosures as it's saved, and never changes afterward.

**Checked by the compiler:** the modules that serve analysts and clients don't call the functions
that open the register.

**Only tested:**
- Finding mentions, and gathering the stakes and rules that bear on a note, which is compared with a
  slow model.
- Which roles may call each route, and that a supervisor releases only the version that they name.
- That analysts and clients get the same replies with a deal as without, and supervisors the same
  for a deal as for a quiet period in every region.
- Races, crashes and disk failures, and a note of the largest size against 10,000 companies.
