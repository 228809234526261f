// The routes by which analysts submit their notes. None of them looks at the register, so no reply
// can give a restriction away. A write can still wait behind a release, which does look at it.
//
// Each handler only passes its inputs to a function that secrecy.stet covers, so put any logic
// there.
import codec
import error
import json { Json }
import server/http { Created, Reply, Request, Response }
import server/verbs { Verbs }
import ./access { Analyst }
import ./library { Body, Note, Notes, NoteView }
import ./paging { Page, Wanted }
import ./state { database, State }
import ./terms { Code, Label, Regions }

const max_pending_notes = 1_000  // for each analyst

pub fn add_routes(edit router: http.Router<Text>) {
  router.read("GET /notes", list)
  router.read("GET /notes/:id", show)
  router.write("POST /notes", submit)
  router.write("PUT /notes/:id", revise)
  router.write("PUT /notes/:id/title", correct)
  router.write("DELETE /notes/:id", withdraw)
}

// With no `regions`, it's meant for all that there are.
pub data Draft is Json { title: Label, body: Body, regions: Regions? = none }

fn submit(analyst: Analyst, request: Request, draft: Draft) -> Response {
  // An id from `tx.new_id` has a counter in it, whose gaps would show changes to the register.
  id = codec.hex(Random.bytes(16))
  analyst.write(request, (state, tx) => add_note(edit state, tx.user_id, id, draft, tx.now))
}

pub fn add_note(edit state: State, author: Str, id: Str, draft: Draft, now: Moment) -> Response {
  if state.notes.count_by(it => it.pending_author, author) >= max_pending_notes {
    fail error.conflict("you have too many pending notes", code: "too_many_notes")
  }

  note = note_from(state, draft, author, version: 1, now: now)
  if state.has_edition(id) { panic("a random id is already in use") }
  state.notes.insert(id, note)
  Created(note.view(id)).respond()
}

fn revise(analyst: Analyst, request: Request, id: Str, draft: Draft) -> Response {
  analyst.write(request, (state, tx) => revise_note(edit state, tx.user_id, id, draft, tx.now))
}

pub fn revise_note(edit state: State, author: Str, id: Str, draft: Draft, now: Moment) -> Response {
  current = own_note(state, author, id)
  if state.has_edition(id) { fail already_released() }

  note = note_from(state, draft, author, version: current.version + 1, now: now)
  state.notes.put(id, note)
  http.json_of(200, note.view(id))
}

data Correction is Json { title: Label }

fn correct(analyst: Analyst, request: Request, id: Str, correction: Correction) -> Response {
  analyst.write(request, (state, tx) => correct_title(edit state, tx.user_id, id, correction.title))
}

// The note keeps its `submitted_at`, and so its place in the queue.
pub fn correct_title(edit state: State, author: Str, id: Text, title: Label) -> Response {
  claim succeeds
    == ((old state).notes.row(id) is some(earlier)
      and earlier.author == author
      and not earlier.pending.is_empty()
      and (title == earlier.title or not (old state).has_edition(id)))

  // No other note changes, and in this one, only the title and the version do.
  claim state.notes.differs_only_at((old state).notes, id)
  claim if succeeds {
    (old state).notes.row(id) is some(earlier)
      and state.notes.row(id) is some(later)
      and later == Note { ..earlier, title, version: later.version }
  }

  // A refusal changes nothing, and nor does the title that it already has.
  claim if fails or (old state).notes.row(id)?.title == title { identical(state, old state) }

  var note = own_note(state, author, id)
  note.check_pending()

  if title != note.title {
    // An edition shows its note's title, and must never change.
    if state.has_edition(id) { fail already_released() }

    note.title = title
    note.version += 1  // so that no release or exclusion covers a title that nobody has read
    state.notes.put(id, note)
  }

  http.json_of(200, note.view(id))
}

fn withdraw(analyst: Analyst, request: Request, id: Str) -> Response {
  analyst.write(request, (state, tx) => withdraw_note(edit state, tx.user_id, id))
}

// Withdraws the editions that are pending, and the note itself if none has been released.
pub fn withdraw_note(edit state: State, author: Str, id: Str) -> Response {
  note = own_note(state, author, id)
  if note.pending.is_empty() { fail already_released() }

  if state.has_edition(id) {
    state.notes.put(id, Note { ..note, pending: [] })
  } else {
    state.notes.remove(id)
  }

  http.empty(204)
}

fn list(analyst: Analyst, request: Request, wanted: Wanted) -> Page<NoteView> {
  database.read(request, state => list_notes(state, analyst.caller.id, wanted))
}

pub fn list_notes(state: State, author: Str, wanted: Wanted) -> Page<NoteView> {
  newest_first(state.notes, author, wanted)
}

fn newest_first(notes: Notes, author: Str, wanted: Wanted) -> Page<NoteView> {
  own = notes.all_by(it => it.author).under(author).reversed()
  Page(own.page(wanted.cursor, wanted.limit, (id, note) => note.summary(id)))
}

fn show(analyst: Analyst, id: Str) -> NoteView {
  show_note(database.state(), analyst.caller.id, id)
}

pub fn show_note(state: State, author: Str, id: Str) -> NoteView {
  own_note(state, author, id).view(id)
}

// Another analyst's note gets 404, as if it didn't exist.
fn own_note(state: State, author: Str, id: Str) -> Note {
  claim if succeeds { result.author == author }

  note = error.found(state.notes.get(id))
  if note.author != author { fail error.not_found() }
  note
}

fn note_from(state: State, draft: Draft, author: Str, version: Int, now: Moment) -> Note {
  pending: List<Code> = draft.regions else state.regions.all().keys()
  state.check_regions("regions", pending)
  if pending.is_empty() {
    fail error.conflict("there are no regions yet", code: "no_regions")
  }

  Note { author, version, title: draft.title, body: draft.body, submitted_at: now, pending }
}

fn already_released() -> error.Error {
  error.conflict("what has been released can't be changed", code: "already_released")
}
