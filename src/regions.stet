// The regions that research goes to. Anyone who is signed in may see them, and none is ever
// removed.
import error
import json { Json }
import server/http { Request, Response, SignedIn }
import server/verbs { Verbs }
import ./access { Compliance }
import ./paging { Page, Wanted }
import ./state { database, Region }
import ./terms { Code, Label, max_regions }

pub fn add_routes(edit router: http.Router<Text>) {
  router.read("GET /regions", list)
  router.write("PUT /regions/:code", save)
}

data RegionInput is Json { name: Label }
data RegionReply is Json { code: Text, name: Text }

fn list(_: SignedIn<Text>, request: Request, wanted: Wanted) -> Page<RegionReply> {
  database.read(request, state => {
    Page(state.regions.all().page(wanted.cursor, wanted.limit, (code, region) => {
      RegionReply { code, name: region.name }
    }))
  })
}

fn save(officer: Compliance, request: Request, code: Code, input: RegionInput) -> Response {
  officer.write(request, (state, _) => {
    is_new = not state.regions.has(code)
    if is_new and state.regions.size() >= max_regions {
      fail error.conflict("there are too many regions", code: "too_many_regions")
    }

    state.regions.put(code, Region { name: input.name })
    http.json_of(if is_new { 201 } else { 200 }, RegionReply { code, name: input.name })
  })
}
