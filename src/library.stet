// The stored notes and editions. No hold is recorded in them, so a held note is just a pending one.
import error
import json { Json }
import server/store
import ./terms { Code, Label }

pub type Body = Text
  where not it.is_blank() and it.size <= 200_000, "must be 1 to 200,000 bytes, and not blank"

pub data Note {
  author: Text,
  version: Int,  // goes up with each revision, so that a supervisor can say which one they read
  title: Label,
  body: Body,
  submitted_at: Moment,
  pending: List<Code>,  // the regions that it's meant for, and hasn't been released to
  released: List<Code> = [],
}

// A note is pending for as long as any of its editions is.
pub type Status = pending | released
pub Status is Json

pub fn Note.status(self) -> Status {
  if @pending.is_empty() { :released } else { :pending }
}

// Refuses a request that's about some other version than the latest.
pub fn Note.check_version(self, version: Int) {
  if @version != version {
    fail error.conflict("that isn't the note's latest version", code: "wrong_version")
  }
}

// Refuses a request if the note has no region left to be released to.
pub fn Note.check_pending(self) {
  if @pending.is_empty() {
    fail error.conflict("the note isn't pending in any region", code: "not_pending")
  }
}

pub data NoteIndexes {
  author: store.Index<(Text, Moment)>,
  status: store.Index<(Text, Moment)>,
  pending_author: store.Index<Text>,
}

pub NoteIndexes is store.Indexes<Text, Note> {
  fn add_keys(edit self, _id: Text, note: Note) {
    @author.add((note.author, note.submitted_at))
    @status.add((note.status().name, note.submitted_at))
    if note.status() is :pending { @pending_author.add(note.author) }
  }
}

pub type Notes = store.Table<Text, Note, store.InMemory, NoteIndexes>

// A note's release to one region, with the disclosures that were required there at the time.
pub data Edition { released_by: Text, released_at: Moment, disclosures: List<Text> }

pub data EditionIndexes { region: store.Index<(Text, Moment)> }

pub EditionIndexes is store.Indexes<(Text, Code), Edition> {
  fn add_keys(edit self, key: (Text, Code), edition: Edition) {
    @region.add((key.1, edition.released_at))
  }
}

// An edition's key is its note's id and its region.
pub type Editions = store.Table<(Text, Code), Edition, store.InMemory, EditionIndexes>

// A note as it's shown to staff. A list leaves out its body.
pub data NoteView is Json {
  id: Text,
  version: Int,
  title: Text,
  body: Text?,
  submitted_at: Moment,
  status: Status,
  pending: List<Code>,
  released: List<Code>,
}

pub fn Note.summary(self, id: Str) -> NoteView {
  NoteView {
    id,
    version: @version,
    title: @title,
    body: none,
    submitted_at: @submitted_at,
    status: @status(),
    pending: @pending,
    released: @released,
  }
}

pub fn Note.view(self, id: Str) -> NoteView {
  // A supervisor releases a note by the version that's shown beside its words.
  claim result.version == @version and result.title == @title and result.body == @body

  NoteView { ..@summary(id), body: @body }
}
