// The routes by which compliance staff keep the register.
import error
import format { Flat }
import json { Json }
import server/http { Request, Response }
import server/verbs { Verbs }
import ./access { Compliance }
import ./paging { Page, Wanted }
import ./register { Company }
import ./state { database }
import ./terms { Code }

pub fn add_routes(edit router: http.Router<Text>) {
  router.read("GET /companies", list_companies)
  router.read("GET /companies/:code", show_company)

  // allow(mass-assignment): compliance staff set every field of a company.
  router.write("PUT /companies/:code", save_company)
}

data CompanyReply is Json { code: Text, company: Flat<Company> }

fn list_companies(_: Compliance, request: Request, wanted: Wanted) -> Page<CompanyReply> {
  database.read(request, state => {
    Page(state.register.companies.all().page(wanted.cursor, wanted.limit, (code, company) => {
      CompanyReply { code, company: Flat(company) }
    }))
  })
}

fn show_company(_: Compliance, code: Code) -> CompanyReply {
  CompanyReply { code, company: Flat(error.found(database.state().register.companies.get(code))) }
}

fn save_company(officer: Compliance, request: Request, code: Code, company: Company) -> Response {
  database.write(request, officer.caller, (state, _) => {
    status: u16 = if state.register.companies.has(code) { 200 } else { 201 }
    state.register.companies.put(code, company)
    http.json_of(status, CompanyReply { code, company: Flat(company) })
  })
}
