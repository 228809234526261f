// The routes by which clients read the editions of their own region.
//
// Each handler only passes its inputs to a function that secrecy.stet covers, so put any logic
// there.
import error
import json { Json }
import server/http { Request }
import server/verbs { Verbs }
import ./access { Client }
import ./library { Edition, Editions, Note, Notes }
import ./paging { Page, Wanted }
import ./state { database, State }
import ./terms { Code }

pub fn add_routes(edit router: http.Router<Text>) {
  router.read("GET /editions", list)
  router.read("GET /editions/:id", show)
}

// `id` is the note's.
pub data Headline is Json { id: Text, title: Text, released_at: Moment }

fn list(client: Client, request: Request, wanted: Wanted) -> Page<Headline> {
  database.read(request, state => headlines(state, client.region, wanted))
}

pub fn headlines(state: State, region: Code, wanted: Wanted) -> Page<Headline> {
  newest_first(state.editions, state.notes, region, wanted)
}

fn newest_first(editions: Editions, notes: Notes, region: Code, wanted: Wanted) -> Page<Headline> {
  in_region = editions.all_by(it => it.region).under(region).reversed()
  Page(in_region.page(wanted.cursor, wanted.limit, ((id, _), edition) => {
    Headline { id, title: released_note(notes, id).title, released_at: edition.released_at }
  }))
}

pub data Published is Json {
  id: Text,
  region: Text,
  title: Text,
  body: Text,
  disclosures: List<Text>,
  released_at: Moment,
}

fn show(client: Client, id: Str) -> Published {
  error.found(published(database.state(), id, client.region))
}

// A note that's pending or held in this region looks like one that doesn't exist.
pub fn published(state: State, id: Text, region: Code) -> Published? {
  claim (result is none) == (state.editions.row((id, region)) is none)
  claim if result is some(shown) {
    shown.id == id
      and shown.region == region
      and state.editions.row((id, region)) is some(edition)
      and shown.disclosures == edition.disclosures
      and shown.released_at == edition.released_at
  }

  claim if result is some(shown) {
    state.notes.row(id) is some(note) and shown.title == note.title and shown.body == note.body
  }

  Edition { released_at, disclosures, .. } = try state.editions.get((id, region))
  Note { title, body, .. } = released_note(state.notes, id)
  Published { id, region, title, body, disclosures, released_at }
}

fn released_note(notes: Notes, id: Str) -> Note {
  notes.get(id) else panic("a note that has an edition is never removed")
}
