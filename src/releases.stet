// The route by which a supervisor releases a note's editions.
import error
import json { Json }
import server/http { Request, Response }
import server/verbs { Verbs }
import ./access { Supervisor }
import ./library { Edition }
import ./state { database }
import ./terms { Regions }

pub fn add_routes(edit router: http.Router<Text>) {
  router.write("POST /reviews/:id/release", release)
}

data Release is Json { version: Int, regions: Regions }

// Releases all of the regions or none. Clearance is worked out again in the change that saves the
// editions, so no restriction or rule can be added in between.
fn release(supervisor: Supervisor, request: Request, id: Str, wanted: Release) -> Response {
  database.write(request, supervisor.caller, (state, tx) => {
    var note = error.found(state.notes.get(id))
    if note.version != wanted.version {
      fail error.conflict("that isn't the note's latest version", code: "wrong_version")
    }

    if not wanted.regions.all(region => note.pending.has(region)) {
      fail error.conflict(
        "the note isn't pending in every one of those regions",
        code: "not_pending",
      )
    }

    findings = state.facts_about(note, tx.now).findings()
    for region in wanted.regions {
      :cleared(disclosures) = findings.verdict(region)
        else fail error.conflict("the note is held in at least one of those regions", code: "held")
      state.editions.insert((id, region), Edition {
        released_by: tx.user_id,
        released_at: tx.now,
        disclosures,
      })
    }

    note.pending.retain(region => not wanted.regions.has(region))
    note.released.extend(wanted.regions)
    state.notes.put(id, note)
    http.json_of(200, note.summary(id))
  })
}
