// The routes by which compliance staff keep the register.
import error
import format { Flat }
import json { Json }
import server/http { Request, Response }
import server/verbs { Verbs }
import ./access { Compliance }
import ./companies { Company, CompanyUpdate }
import ./entries { Entry }
import ./paging { Page, Wanted }
import ./policy { DisclosureRule, Restriction }
import ./register { Link }
import ./state { database, State }
import ./terms { Code }

// allow(mass-assignment): compliance staff set every field of the register's rows.
pub fn add_routes(edit router: http.Router<Text>) {
  router.read("GET /companies", list_companies)
  router.read("GET /companies/:code", show_company)
  router.write("PUT /companies/:code", save_company)

  router.read("GET /links", list_links)
  router.write("POST /links", add_link)
  router.write("PUT /links/:id", replace_link)
  router.write("DELETE /links/:id", remove_link)

  router.read("GET /restrictions", list_restrictions)
  router.write("POST /restrictions", add_restriction)
  router.write("PUT /restrictions/:id", replace_restriction)
  router.write("DELETE /restrictions/:id", remove_restriction)

  router.read("GET /disclosure-rules", list_rules)
  router.write("POST /disclosure-rules", add_rule)
  router.write("PUT /disclosure-rules/:id", replace_rule)
  router.write("DELETE /disclosure-rules/:id", remove_rule)
}

data CompanyReply is Json { code: Text, company: Flat<Company>, short_name: Text? }

fn CompanyReply.new(code: Str, company: Company) -> CompanyReply {
  CompanyReply { code, company: Flat(company), short_name: company.short_name() }
}

fn list_companies(_: Compliance, request: Request, wanted: Wanted) -> Page<CompanyReply> {
  database.read(request, state => {
    Page(state.register().companies
      .all()
      .page(wanted.cursor, wanted.limit, (code, company) => { CompanyReply(code, company) }))
  })
}

fn show_company(_: Compliance, code: Code) -> CompanyReply {
  CompanyReply(code, error.found(database.state().register().companies.get(code)))
}

fn save_company(
  officer: Compliance,
  request: Request,
  code: Code,
  update: CompanyUpdate,
) -> Response {
  officer.write(request, (state, _) => {
    status: u16 = if state.register().companies.has(code) { 200 } else { 201 }
    company = update.applied_to(state.register().companies.get(code))
    state.register().companies.put(code, company)
    http.json_of(status, CompanyReply(code, company))
  })
}

fn list_links(_: Compliance, request: Request, wanted: Wanted) -> Page<Entry<Link>> {
  database.read(request, state => entries.list(state.register().links, wanted))
}

fn add_link(officer: Compliance, request: Request, link: Link) -> Response {
  officer.write(request, (state, tx) => {
    check_link(state, link)
    entries.add(edit state.register().links, edit tx, link)
  })
}

fn replace_link(officer: Compliance, request: Request, id: Str, link: Link) -> Response {
  officer.write(request, (state, _) => {
    check_link(state, link)
    entries.overwrite(edit state.register().links, id, link)
  })
}

fn remove_link(officer: Compliance, request: Request, id: Str) -> Response {
  officer.write(request, (state, _) => { entries.remove(edit state.register().links, id) })
}

fn check_link(state: State, link: Link) {
  state.register().check_company("owner", link.owner)
  state.register().check_company("company", link.company)
}

fn list_restrictions(_: Compliance, request: Request, wanted: Wanted) -> Page<Entry<Restriction>> {
  database.read(request, state => entries.list(state.register().restrictions, wanted))
}

fn add_restriction(officer: Compliance, request: Request, restriction: Restriction) -> Response {
  officer.write(request, (state, tx) => {
    check_restriction(state, restriction)
    entries.add(edit state.register().restrictions, edit tx, restriction)
  })
}

fn replace_restriction(
  officer: Compliance,
  request: Request,
  id: Str,
  restriction: Restriction,
) -> Response {
  officer.write(request, (state, _) => {
    check_restriction(state, restriction)
    entries.overwrite(edit state.register().restrictions, id, restriction)
  })
}

fn remove_restriction(officer: Compliance, request: Request, id: Str) -> Response {
  officer.write(request, (state, _) => { entries.remove(edit state.register().restrictions, id) })
}

fn check_restriction(state: State, restriction: Restriction) {
  state.register().check_company("company", restriction.company)
  if restriction.regions is some(regions) { state.check_regions("regions", regions) }
}

fn list_rules(_: Compliance, request: Request, wanted: Wanted) -> Page<Entry<DisclosureRule>> {
  database.read(request, state => entries.list(state.register().disclosure_rules, wanted))
}

fn add_rule(officer: Compliance, request: Request, rule: DisclosureRule) -> Response {
  officer.write(request, (state, tx) => {
    check_rule(state, rule)
    entries.add(edit state.register().disclosure_rules, edit tx, rule)
  })
}

fn replace_rule(officer: Compliance, request: Request, id: Str, rule: DisclosureRule) -> Response {
  officer.write(request, (state, _) => {
    check_rule(state, rule)
    entries.overwrite(edit state.register().disclosure_rules, id, rule)
  })
}

fn remove_rule(officer: Compliance, request: Request, id: Str) -> Response {
  officer.write(request, (state, _) => {
    entries.remove(edit state.register().disclosure_rules, id)
  })
}

fn check_rule(state: State, rule: DisclosureRule) {
  if rule.company is some(company) { state.register().check_company("company", company) }
  if rule.regions is some(regions) { state.check_regions("regions", regions) }
}
