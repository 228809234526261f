// The routes by which compliance staff rule on which companies a note is about.
import error
import json { Json }
import server/http { Created, Reply, Request, Response }
import server/members { Members }
import server/verbs { Verbs }
import ./access { Compliance }
import ./entries { Entry }
import ./paging { Page, PageSize }
import ./policy { Decision, Ruling }
import ./state { database, State }
import ./terms { Code, Label }

pub fn add_routes(edit router: http.Router<Text>) {
  router.write("POST /reviews/:id/rulings", add)
  router.read("GET /rulings", list)
}

data NewRuling is Json { version: Int, company: Code, decision: Decision, reason: Label }

fn add(officer: Compliance, request: Request, id: Str, new: NewRuling) -> Response {
  accounts = database.members()
  officer.write(request, (state, tx) => {
    ruling = ruling_from(state, id, new, tx.user_id, tx.now)
    ruling_id = tx.new_id()
    state.register().rulings.insert(ruling_id, ruling)
    Created(shown(ruling_id, ruling, accounts)).respond()
  })
}

fn ruling_from(state: State, id: Text, new: NewRuling, by: Str, now: Moment) -> Ruling {
  claim succeeds
    == (state.notes.row(id) is some(latest)
      and state.register().companies.has(new.company)
      and latest.version == new.version
      and not latest.pending.is_empty()
      and (new.decision is not :exclude
        or not state.register().names_in(new.company, [latest.title, latest.body]).is_empty()))

  claim if succeeds {
    result.note == id
      and result.version == new.version
      and result.company == new.company
      and result.decision == new.decision
      and result.reason == new.reason
  }

  // An exclusion covers just the names that are found at this moment.
  claim if succeeds and new.decision is :exclude {
    state.notes.row(id) is some(latest)
      and result.names == state.register().names_in(new.company, [latest.title, latest.body])
  }

  NewRuling { version, company, decision, reason } = new
  note = error.found(state.notes.get(id))
  state.register().check_company("company", company)
  note.check_version(version)
  note.check_pending()

  var names: List<Text>? = none
  if decision is :exclude {
    found = state.register().names_in(company, [note.title, note.body])
    if found.is_empty() {
      fail error.conflict("the search doesn't find that company", code: "not_mentioned")
    }

    names = found
  }

  Ruling { note: id, version, company, decision, reason, names, by, at: now }
}

data Search is http.Query { note: Text? = none, cursor: Text = "", limit: PageSize = 50 }

// The oldest comes first.
fn list(_: Compliance, request: Request, search: Search) -> Page<Entry<Ruling>> {
  Search { note, cursor, limit } = search
  page = database.read(request, state => {
    rulings = state.register().rulings
    match note {
      none => rulings.all().page(cursor, limit, (id, ruling) => (copy id, copy ruling))
      some(wanted) => rulings
        .all_with_key(it => it.note, wanted)
        .page(cursor, limit, (id, ruling) => (copy id, copy ruling))
    }
  })

  // The accounts are read last, so that they have whoever made the newest ruling.
  accounts = database.members()
  Page { items: page.items.map(((id, ruling)) => shown(id, ruling, accounts)), next: page.next }
}

// A reply has the account's name in place of its id.
fn shown(id: Str, ruling: Ruling, accounts: Members) -> Entry<Ruling> {
  officer = accounts.get(ruling.by) else panic("accounts are never removed")
  Entry(id, Ruling { ..ruling, by: officer.name })
}
