// A service that clears bank research for publication.
//
// What enforces each of the rules in NOTES.md:
// 1. No held edition is released: `State.rules`, which is proved of every route, in the terms of
//    meaning.stet.
// 2. A restriction reaches just the controlled companies: the claims in control.stet and
//    gathering.stet.
// 3. A hold stays secret: `State.rules` keeps it off notes, package.stet keeps the register from
//    the routes of analysts and clients, and secrecy.stet proves that it changes no reply of
//    theirs.
// 4. Each disclosure appears once: the claims on `Findings.verdict` and in releases.stet, and
//    `State.rules`.
// 5. Clients read only what was released: the claims in editions.stet and releases.stet, and
//    `State.rules`.
// 6. Only compliance staff read or change the register, and no ruling changes: access.stet, the
//    limits in package.stet, and `State.rules`.
// 7. Each of a company's names counts, and saving it loses none: one index in register.stet has all
//    of its names, and holds and disclosures only go by its code. The claim on
//    `CompanyUpdate.applied_to` in companies.stet covers a save, and `State.rules` a rename.
// 8. A soft hyphen or a word joiner changes no mention: words.stet drops them. That's only tested,
//    with one at every position of drawn notes and names.
// 9. A company counts if it's included, or is mentioned and not excluded: the claims in
//    counting.stet, and `found_company_counts` and `included_company_counts` in meaning.stet.
// 10. Only its author corrects a title, and the body, the regions and the place in the queue stay:
//    `State.rules`, and the claims on `correct_title` in drafts.stet.
// 11. No administrator manages a later one: the claims on `rank_above` in accounts.stet, and
//    package.stet keeps routes from changing a rank or going round one.
// 12. Saved data still opens: the record of types in saved/, and the scripts test/before_*.stet.

import cores
import settings
import system
import server/auth
import server/config
import server/http
import server/members
import server/saved_state
import ./accounts
import ./compliance
import ./drafts
import ./editions
import ./regions
import ./releases
import ./reviews
import ./rulings
import ./secrecy
import ./state { admin_rank, database }

fn add_routes(edit router: http.Router<Text>) {
  accounts.add_routes(edit router)
  regions.add_routes(edit router)
  reviews.add_routes(edit router)
  rulings.add_routes(edit router)
  editions.add_routes(edit router)
  router.health("/healthz", () => true)

  // There's room for the longest note, even if JSON escapes every byte of it.
  router.with(http.Options { max_body: 1_300_000 }, group => {
    compliance.add_routes(edit group)
    drafts.add_routes(edit group)
    releases.add_routes(edit group)
  })
}

fn sign_in(request: http.SignInRequest) -> auth.SignIn<Text> {
  members.identify_caller(request, database.members())
}

pub fn main() {
  system.private_file_modes()  // so that this machine's other users can't read what it saves
  host = settings.host("HOST") else "127.0.0.1"
  port = settings.port("PORT") else 8080
  http_config = http.Config { max_body: 65_536, staff_role: admin_rank, logged_params: ["id"] }

  // Check the settings first, since opening the data may upgrade it, and that can't be undone.
  http_config.validate(host)
  with saved_state.Store = database.open() {
    accounts.add_admin_from_settings()
    cores.each(config.core_count(port), _ => {
      http.serve(
        host,
        port,
        http_config,
        sign_in,
        http.coded_errors,
        add_routes,
        store: database.upkeep(),
      )
    })
  }
}
