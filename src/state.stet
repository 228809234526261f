// The stored data, and the rules that every change follows.
import error
import json { Json }
import server/saved_state { Tx }
import server/store
import ./clearance { Facts }
import ./library { Edition, Editions, Note, Notes }
import ./periods
import ./register { Match, Register }
import ./terms { Code, Label }

// The server library's lowest rank for an administrator, who manages accounts and has no `Role`.
// Each new one ranks above all the others.
pub const admin_rank = 1

// A client reads the editions of one region.
pub type Role = analyst | supervisor | compliance | client(Code)
pub Role is Json

pub data Region { name: Label }

pub type State {
  pub roles: store.Table<Text, Role> = store.Table(),      // by member id
  pub regions: store.Table<Code, Region> = store.Table(),  // by code
  private_register: Register = Register {},
  pub notes: Notes = store.Table(),
  pub editions: Editions = store.Table(),
}

pub State is store.Tables

pub const database = saved_state.Database<State>.new()

// Refuses a request whose `field` names a region that doesn't exist. A misspelled one would
// otherwise make a rule that applies nowhere.
pub fn State.check_regions(self, field: Str, codes: [Code]) {
  if not codes.all(code => @regions.has(code)) {
    fail error.with_field(
      error.bad_request("there's no such region", code: "unknown_region"),
      field,
    )
  }
}

// These three are the only ways to the register, and package.stet says who may use each.
pub fn State.register(self) -> edit Register { @private_register }

pub fn State.facts_about(self, id: Text, note: Note, now: Moment) -> Facts {
  @private_register.facts_about(id, note.version, [note.title, note.body], periods.london_day(now))
}

pub fn State.matches_in(self, note: Note) -> List<Match> {
  @private_register.matches_in([note.title, note.body])
}

pub State is saved_state.Stored {
  keeps_members = true

  // This runs after every change, whichever route made it. If a rule is broken, nothing is saved.
  // Each `proved require` has the prover show that no route could break the rule above it.
  fn rules(before: State, after: State, edit tx: Tx) {
    // A new table won't compile until it's listed here.
    State { roles, regions, private_register, notes, editions } = after

    given_by_admin = roles.all_changes(before.roles, (_, _, _) => tx.role >= admin_rank)
    kept_given_by_admin =
      tx.keeps_rule("only an administrator gives someone a role", given_by_admin)
    proved require kept_given_by_admin

    // So a route can check its caller's role before its change begins, and nobody who wrote a note
    // can become the supervisor who releases it.
    kept_roles_fixed =
      tx.keeps_rule("a role never changes", roles.all_old_rows(before.roles, _ => false))
    proved require kept_roles_fixed

    is_compliance = before.roles.get(tx.user_id) is some(:compliance)
    regions_kept =
      regions.all_changes(before.regions, (code, _, _) => is_compliance and regions.has(code))
    kept_regions =
      tx.keeps_rule("only compliance staff change a region, and none is removed", regions_kept)
    proved require kept_regions

    may_change_register = is_compliance or private_register.is_same_as(before.private_register)
    kept_may_change_register =
      tx.keeps_rule("only compliance staff change the register", may_change_register)
    proved require kept_may_change_register

    // Analysts go on using the old name, and a deal has to hold those notes too.
    keeps_old_name = private_register.companies.all_changes(
      before.private_register.companies,
      (_, old_company, new_company) => {
        (some(earlier), some(later)) = (old_company, new_company) else return true
        later.name == earlier.name or later.keeps_name_of(earlier)
      },
    )

    kept_old_name = tx.keeps_rule("a renamed company keeps its old name", keeps_old_name)
    proved require kept_old_name

    rulings = private_register.rulings
    old_rulings = before.private_register.rulings
    kept_rulings_fixed = tx.keeps_rule(
      "a ruling is never changed or removed",
      rulings.all_old_rows(old_rulings, _ => false),
    )
    proved require kept_rulings_fixed

    is_signed = rulings.all_changes(old_rulings, (_, _, ruling) => {
      ruling is not some(made) or (made.by == tx.user_id and made.at == tx.now)
    })

    kept_is_signed = tx.keeps_rule("a ruling says who made it, and when", is_signed)
    proved require kept_is_signed

    is_analyst = before.roles.get(tx.user_id) is some(:analyst)
    written_by_author = notes.all_changes(before.notes, (_, old_note, new_note) => {
      has_same_text(old_note, new_note)
        or (is_analyst and is_by(old_note, tx.user_id) and is_by(new_note, tx.user_id))
    })

    kept_written_by_author =
      tx.keeps_rule("only the analyst who wrote a note changes its text", written_by_author)
    proved require kept_written_by_author

    is_versioned = notes.all_changes(before.notes, (_, old_note, new_note) => {
      (some(earlier), some(later)) = (old_note, new_note) else return true
      has_same_text(earlier, later) or later.version > earlier.version
    })

    kept_is_versioned = tx.keeps_rule("new text has a new version", is_versioned)
    proved require kept_is_versioned

    is_supervisor = before.roles.get(tx.user_id) is some(:supervisor)
    released_by_supervisor = editions.all_changes(before.editions, ((id, region), _, _) => {
      is_supervisor and before.is_pending(id, region) and not after.is_pending(id, region)
    })

    kept_released_by_supervisor = tx.keeps_rule(
      "only a supervisor releases an edition, and only one that's pending",
      released_by_supervisor,
    )
    proved require kept_released_by_supervisor

    // So neither a restriction nor a refused release can mark a note as held.
    is_unmarked = notes.all_changes(before.notes, (id, old_note, new_note) => {
      (some(earlier), some(later)) = (old_note, new_note) else return true
      earlier.author == tx.user_id or only_records_releases(editions, id, earlier, later)
    })

    kept_is_unmarked = tx.keeps_rule("only its author or a release changes a note", is_unmarked)
    proved require kept_is_unmarked

    stays_as_released = editions.all_old_rows(before.editions, _ => false)
      and notes.all_changes(before.notes, (id, old_note, new_note) => {
        editions.count_under(id) == 0 or has_same_text(old_note, new_note)
      })

    kept_stays_as_released =
      tx.keeps_rule("what has been released never changes", stays_as_released)
    proved require kept_stays_as_released

    // By the rules above, a new edition comes with a change to its note.
    is_cleared = notes.all_changes(before.notes, (id, _, note) => {
      note is not some(changed) or after.has_cleared_new_editions(before, id, changed, tx.now)
    })

    kept_is_cleared =
      tx.keeps_rule("an edition is cleared as it's released, and has its disclosures", is_cleared)
    proved require kept_is_cleared

    // That guard shares its code with the route. This shares only the calendar, and
    // the choice of the companies that count.
    if not tx.skips_proof {
      proved require after.adds_only_allowed_editions(before, tx.user_id, tx.now)
    }
  }
}

pub spec fn State.adds_only_allowed_editions(self, before: State, by: Str, now: Moment) -> Bool {
  opaque

  claim if identical(@editions, before.editions) { result }

  every key: (Text, Code) {
    if before.editions.row(key) is none and @editions.row(key) is some(edition) {
      edition.released_by == by
        and edition.released_at == now
        and @notes.row(key.0) is some(note)
        and may_go_out(
          @private_register, key.0, note.version, note.title, note.body, key.1, edition,
        )
    }
  }
}

// Whether, on the day of its release, nothing holds the edition, and all its disclosures are
// required.
spec fn may_go_out(
  register: Register,
  id: Text,
  version: Int,
  title: Str,
  body: Str,
  region: Code,
  edition: Edition,
) -> Bool {
  opaque
  if register.counted_in(id, version, [title, body]) returns counted {
    if periods.london_day(edition.released_at) returns day {
      not register.holds(counted, day, region)
        and every text in edition.disclosures { register.requires(counted, day, text, region) }
    }
  }
}

// Whether the edition has each disclosure that's required exactly once. This isn't part of
// `may_go_out`, because no `proved require` in `rules` is proved if it calls `wording_key`.
pub spec fn State.discloses_all(
  self,
  id: Text,
  note: Note,
  region: Code,
  edition: Edition,
) -> Bool {
  if @private_register.counted_in(id, note.version, [note.title, note.body]) returns counted {
    if periods.london_day(edition.released_at) returns day {
      every text: Text {
        if @private_register.requires(counted, day, text, region) {
          clearance.has_once(edition.disclosures, text)
        }
      }
    }
  }
}

pub fn State.has_edition(self, id: Str) -> Bool { @editions.count_under(id) > 0 }

fn State.is_pending(self, id: Str, region: Code) -> Bool {
  @notes.get(id) is some(note) and note.pending.has(region)
}

fn State.has_cleared_new_editions(self, before: State, id: Str, note: Note, now: Moment) -> Bool {
  // An analyst's change ends here, without a look at the register.
  if @editions.count_under(id) == before.editions.count_under(id) { return true }

  findings = @facts_about(id, note, now).findings()
  @editions.all().under(id).to_list().all(((key, edition)) => {
    before.editions.has(key) or findings.verdict(key.1) == :cleared(edition.disclosures)
  })
}

fn has_same_text(old_note: Note?, new_note: Note?) -> Bool {
  (some(a), some(b)) = (old_note, new_note) else return false
  a.author == b.author and a.version == b.version and a.title == b.title and a.body == b.body
}

fn only_records_releases(editions: Editions, id: Str, earlier: Note, later: Note) -> Bool {
  later == Note { ..earlier, pending: later.pending, released: later.released }
    and later.pending.all(region => earlier.pending.has(region))
    and earlier.pending.all(region => later.pending.has(region) or editions.has((id, region)))
    and earlier.released.all(region => later.released.has(region))
    and later.released.all(region => earlier.released.has(region) or editions.has((id, region)))
}

fn is_by(note: Note?, author: Str) -> Bool { note is not some(found) or found.author == author }
