// The route by which a supervisor releases a note's editions.
import error
import json { Json }
import server/http { Request, Response }
import server/verbs { Verbs }
import ./access { Supervisor }
import ./clearance { Findings }
import ./library { Edition, Editions, Note }
import ./state { State }
import ./terms { Code, Regions }

pub fn add_routes(edit router: http.Router<Text>) {
  router.write("POST /reviews/:id/release", release)
}

data Release is Json { version: Int, regions: Regions }

fn release(supervisor: Supervisor, request: Request, id: Str, wanted: Release) -> Response {
  supervisor.write(request, (state, tx) => {
    note = release_note(edit state, id, wanted, tx.user_id, tx.now)
    http.json_of(200, note.summary(id))
  })
}

// Releases all of the regions, or fails, and then the store saves nothing. Clearance is worked out
// again in the change that saves the editions, so no restriction or rule can be added in between.
fn release_note(edit state: State, id: Text, wanted: Release, by: Str, now: Moment) -> Note {
  // It succeeds exactly when the version is the latest, and each region is pending and cleared.
  claim succeeds
    == ((old state).notes.row(id) is some(latest)
      and latest.version == wanted.version
      and every region in wanted.regions {
        latest.pending.has(region)
          and (old state).facts_about(id, latest, now).findings().verdict(region) is :cleared(_)
      })

  // The words stay those of the version that was named, and its other regions stay pending.
  claim if succeeds {
    (old state).notes.row(id) is some(reviewed)
      and state.notes.row(id) is some(saved)
      and saved.title == reviewed.title
      and saved.body == reviewed.body
      and saved.pending == reviewed.pending.filter(region => not wanted.regions.has(region))
      and saved.released == reviewed.released + wanted.regions
  }

  // Just the regions that were named get an edition.
  claim if succeeds {
    every key: (Text, Code) {
      if key.0 == id and wanted.regions.has(key.1) {
        (old state).editions.row(key) is none
          and state.editions.row(key) is some(edition)
          and edition.released_by == by
          and edition.released_at == now
      } else {
        state.editions.row(key) == (old state).editions.row(key)
      }
    }
  }

  claim if succeeds { state.adds_only_allowed_editions(old state, by, now) }
  claim if succeeds {
    every region in wanted.regions {
      state.editions.row((id, region)) is some(edition)
        and state.notes.row(id) is some(saved)
        and state.discloses_all(id, saved, region, edition)
    }
  }

  var note = error.found(state.notes.get(id))
  note.check_version(wanted.version)
  if not wanted.regions.all(region => note.pending.has(region)) {
    fail error.conflict("the note isn't pending in every one of those regions", code: "not_pending")
  }

  findings = state.facts_about(id, note, now).findings()
  add_editions(edit state.editions, id, wanted.regions, findings, by, now)
  note.pending.retain(region => not wanted.regions.has(region))
  note.released.extend(wanted.regions)
  state.notes.put(id, note)
  note
}

fn add_editions(
  edit editions: Editions,
  id: Text,
  regions: [Code],
  findings: Findings,
  by: Str,
  now: Moment,
) {
  claim succeeds == every region in regions { findings.verdict(region) is :cleared(_) }
  claim if succeeds {
    every key: (Text, Code) {
      if key.0 == id and regions.has(key.1) {
        (old editions).row(key) is none
          and editions.row(key) is some(edition)
          and edition.released_by == by
          and edition.released_at == now
          and findings.verdict(key.1) == :cleared(edition.disclosures)
      } else {
        identical(editions.row(key), (old editions).row(key))
      }
    }
  }

  for region in regions {
    :cleared(disclosures) = findings.verdict(region)
      else fail error.conflict("the note is held in at least one of those regions", code: "held")
    editions.insert((id, region), Edition { released_by: by, released_at: now, disclosures })
  }
}
