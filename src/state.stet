// The stored data, and the rules that every change follows.
part change_rules

import error
import json { Json }
import server/saved_state { Tx }
import server/store
import ./clearance { Facts }
import ./library { Edition, Editions, Note, Notes }
import ./periods
import ./register { Match, Register }
import ./terms { Code, Label }

// The server library's lowest rank for an administrator, who manages accounts and has no `Role`.
// Each new one ranks above all the others.
pub const admin_rank = 1

// A client reads the editions of one region.
pub type Role = analyst | supervisor | compliance | client(Code)
pub Role is Json

pub data Region { name: Label }

pub type State {
  pub roles: store.Table<Text, Role> = store.Table(),      // by member id
  pub regions: store.Table<Code, Region> = store.Table(),  // by code
  private_register: Register = Register {},
  pub notes: Notes = store.Table(),
  pub editions: Editions = store.Table(),
}

pub State is store.Tables

pub const database = saved_state.Database<State>.new()

// Refuses a request whose `field` names a region that doesn't exist. A misspelled one would
// otherwise make a rule that applies nowhere.
pub fn State.check_regions(self, field: Str, codes: [Code]) {
  if not codes.all(code => @regions.has(code)) {
    fail error.with_field(
      error.bad_request("there's no such region", code: "unknown_region"),
      field,
    )
  }
}

pub fn State.has_edition(self, id: Str) -> Bool { @editions.count_under(id) > 0 }

// These three are the only ways to the register, and package.stet says who may use each.
pub fn State.register(self) -> edit Register { @private_register }

pub fn State.facts_about(self, id: Text, note: Note, now: Moment) -> Facts {
  @private_register.facts_about(id, note.version, [note.title, note.body], periods.london_day(now))
}

pub fn State.matches_in(self, note: Note) -> List<Match> {
  @private_register.matches_in([note.title, note.body])
}

pub State is saved_state.Stored {
  keeps_members = true

  // This runs after every change, whichever route made it. If a rule is broken, nothing is saved.
  // Each rule is a function in change_rules.stet. The `proved require` below it has the prover show
  // that no route could break it, and has to stay here: in a helper, it isn't passed on to the
  // routes.
  fn rules(before: State, after: State, edit tx: Tx) {
    // A new table won't compile until it's listed here, so give it rules below.
    State { roles: _, regions: _, private_register: _, notes: _, editions: _ } = after

    var kept = tx.keeps_rule(
      "only an administrator gives someone a role",
      only_admins_give_roles(before, after, tx.role),
    )
    proved require kept

    kept = tx.keeps_rule("a role never changes", roles_never_change(before, after))
    proved require kept

    kept = tx.keeps_rule(
      "only compliance staff change a region, and none is removed",
      only_compliance_changes_regions(before, after, tx.user_id),
    )
    proved require kept

    kept = tx.keeps_rule(
      "only compliance staff change the register",
      only_compliance_changes_register(before, after, tx.user_id),
    )
    proved require kept

    kept =
      tx.keeps_rule("a renamed company keeps its old name", renames_keep_old_names(before, after))
    proved require kept

    kept =
      tx.keeps_rule("a ruling is never changed or removed", rulings_never_change(before, after))
    proved require kept

    kept = tx.keeps_rule(
      "a ruling says who made it, and when",
      rulings_are_signed(before, after, tx.user_id, tx.now),
    )
    proved require kept

    kept = tx.keeps_rule(
      "only the analyst who wrote a note changes its text",
      only_authors_change_text(before, after, tx.user_id),
    )
    proved require kept

    kept = tx.keeps_rule("new text has a new version", new_text_has_new_version(before, after))
    proved require kept

    kept = tx.keeps_rule(
      "only a supervisor releases an edition, and only one that's pending",
      only_supervisors_release(before, after, tx.user_id),
    )
    proved require kept

    kept = tx.keeps_rule(
      "only its author or a release changes a note",
      holds_leave_no_mark(before, after, tx.user_id),
    )
    proved require kept

    kept =
      tx.keeps_rule("what has been released never changes", releases_never_change(before, after))
    proved require kept

    kept = tx.keeps_rule(
      "an edition is cleared as it's released, and has its disclosures",
      new_editions_are_cleared(before, after, tx.now),
    )
    proved require kept

    // `new_editions_are_cleared` shares its code with the release route, and so would share a
    // mistake. This shares only the calendar, and the choice of the companies that count.
    if not tx.skips_proof {
      proved require after.adds_only_allowed_editions(before, tx.user_id, tx.now)
    }
  }
}
