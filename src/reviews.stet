// The routes by which notes are reviewed. Clearance is never saved: it's worked out from the
// register each time that it's asked for.
import error
import format { Flat }
import json { Json }
import server/http { Request }
import server/verbs { Verbs }
import ./access { Compliance, Reviewer }
import ./entries { Entry }
import ./library { Note, NoteView, Status }
import ./paging { Page, PageSize }
import ./policy { Restriction }
import ./register { Match }
import ./state { State, database }

pub fn add_routes(edit router: http.Router<Text>) {
  router.read("GET /reviews", list)
  router.read("GET /reviews/:id", show)
  router.read("GET /reviews/:id/findings", explain)
}

data Queue is http.Query { status: Status = :pending, cursor: Text = "", limit: PageSize = 50 }

// The note that was submitted longest ago comes first.
fn list(_: Reviewer, request: Request, queue: Queue) -> Page<NoteView> {
  database.read(request, state => {
    notes = state.notes.all_by(it => it.status).under(queue.status.name)
    Page(notes.page(queue.cursor, queue.limit, (id, note) => note.summary(id)))
  })
}

type Standing = held | cleared

// A supervisor isn't told why an edition is held. If quiet periods were named, a hold that had no
// reason would be a deal.
data PendingEdition { region: Text, status: Standing, disclosures: List<Text>? = none }
data Review is Json { note: Flat<NoteView>, author: Text, clearance: List<PendingEdition> }

fn show(_: Reviewer, request: Request, id: Str) -> Review {
  now = Clock.now()
  accounts = database.members()
  database.read(request, state => {
    note = error.found(state.notes.get(id))
    clearance = clearance_of(state, id, note, now)
    author = accounts.get(note.author) else panic("accounts are never removed")
    Review { note: Flat(note.view(id)), author: author.name, clearance }
  })
}

// A supervisor is shown what a release would decide, and of a held edition, just that it's held.
fn clearance_of(state: State, id: Text, note: Note, now: Moment) -> List<PendingEdition> {
  claim result.size == note.pending.size
  claim every i, region in note.pending {
    result[i].region == region
      and match state.facts_about(id, note, now).findings().verdict(region) {
        :held => result[i] == PendingEdition { region, status: :held }
        :cleared(disclosures) =>
          result[i].status is :cleared and result[i].disclosures == disclosures
      }
  }

  findings = state.facts_about(id, note, now).findings()
  note.pending.map(region => match findings.verdict(region) {
    :held => PendingEdition { region, status: :held }
    :cleared(disclosures) => PendingEdition { region, status: :cleared, disclosures }
  })
}

data Explanation is Json {
  mentions: List<Text>,  // despite its name in the API, the companies that count
  restrictions: List<Entry<Restriction>>,
  matches: List<Match>,
}

fn explain(_: Compliance, request: Request, id: Str) -> Explanation {
  now = Clock.now()
  database.read(request, state => {
    note = error.found(state.notes.get(id))
    facts = state.facts_about(id, note, now)
    holding = facts.findings().holding(note.pending)
    Explanation {
      mentions: facts.counted.keys().sorted(),
      restrictions: holding.map(((key, restriction)) => Entry(key, restriction)),
      matches: state.matches_in(note),
    }
  })
}
