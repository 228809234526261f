// The rules that `State.rules` applies to every change. Each says whether the change from `before`
// to `after` is allowed. `by` is the id of the account that makes it.
part of state

fn only_admins_give_roles(before: State, after: State, rank: Int) -> Bool {
  after.roles.all_changes(before.roles, (_, _, _) => rank >= admin_rank)
}

// So a route can check its caller's role before its change begins, and nobody who wrote a note can
// become the supervisor who releases it.
fn roles_never_change(before: State, after: State) -> Bool {
  after.roles.all_old_rows(before.roles, _ => false)
}

fn only_compliance_changes_regions(before: State, after: State, by: Str) -> Bool {
  is_compliance = before.roles.get(by) is some(:compliance)
  after.regions.all_changes(before.regions, (code, _, _) => {
    is_compliance and after.regions.has(code)
  })
}

fn only_compliance_changes_register(before: State, after: State, by: Str) -> Bool {
  is_compliance = before.roles.get(by) is some(:compliance)
  is_compliance or after.private_register.is_same_as(before.private_register)
}

// Analysts go on using the old name, and a deal has to hold those notes too.
fn renames_keep_old_names(before: State, after: State) -> Bool {
  after.private_register.companies.all_changes(
    before.private_register.companies,
    (_, old_company, new_company) => {
      (some(earlier), some(later)) = (old_company, new_company) else return true
      later.name == earlier.name or later.keeps_name_of(earlier)
    },
  )
}

fn rulings_never_change(before: State, after: State) -> Bool {
  after.private_register.rulings.all_old_rows(before.private_register.rulings, _ => false)
}

fn rulings_are_signed(before: State, after: State, by: Str, now: Moment) -> Bool {
  after.private_register.rulings.all_changes(
    before.private_register.rulings,
    (_, _, ruling) => ruling is not some(made) or (made.by == by and made.at == now),
  )
}

fn only_authors_change_text(before: State, after: State, by: Str) -> Bool {
  is_analyst = before.roles.get(by) is some(:analyst)
  after.notes.all_changes(before.notes, (_, old_note, new_note) => {
    has_same_text(old_note, new_note)
      or (is_analyst and is_by(old_note, by) and is_by(new_note, by))
  })
}

fn new_text_has_new_version(before: State, after: State) -> Bool {
  after.notes.all_changes(before.notes, (_, old_note, new_note) => {
    (some(earlier), some(later)) = (old_note, new_note) else return true
    has_same_text(earlier, later) or later.version > earlier.version
  })
}

fn only_supervisors_release(before: State, after: State, by: Str) -> Bool {
  is_supervisor = before.roles.get(by) is some(:supervisor)
  after.editions.all_changes(before.editions, ((id, region), _, _) => {
    is_supervisor and before.is_pending(id, region) and not after.is_pending(id, region)
  })
}

// Neither a restriction nor a refused release can mark a note as held.
fn holds_leave_no_mark(before: State, after: State, by: Str) -> Bool {
  after.notes.all_changes(before.notes, (id, old_note, new_note) => {
    (some(earlier), some(later)) = (old_note, new_note) else return true
    earlier.author == by or only_records_releases(after.editions, id, earlier, later)
  })
}

fn releases_never_change(before: State, after: State) -> Bool {
  after.editions.all_old_rows(before.editions, _ => false)
    and after.notes.all_changes(before.notes, (id, old_note, new_note) => {
      after.editions.count_under(id) == 0 or has_same_text(old_note, new_note)
    })
}

fn new_editions_are_cleared(before: State, after: State, now: Moment) -> Bool {
  // By `only_supervisors_release`, a new edition comes with a change to its note.
  after.notes.all_changes(before.notes, (id, _, note) => {
    note is not some(changed) or after.has_cleared_new_editions(before, id, changed, now)
  })
}

pub spec fn State.adds_only_allowed_editions(self, before: State, by: Str, now: Moment) -> Bool {
  opaque

  claim if identical(@editions, before.editions) { result }

  every key: (Text, Code) {
    if before.editions.row(key) is none and @editions.row(key) is some(edition) {
      edition.released_by == by
        and edition.released_at == now
        and @notes.row(key.0) is some(note)
        and may_go_out(
          @private_register, key.0, note.version, note.title, note.body, key.1, edition,
        )
    }
  }
}

// Whether, on the day of its release, nothing holds the edition, and all its disclosures are
// required.
spec fn may_go_out(
  register: Register,
  id: Text,
  version: Int,
  title: Str,
  body: Str,
  region: Code,
  edition: Edition,
) -> Bool {
  opaque
  if register.counted_in(id, version, [title, body]) returns counted {
    if periods.london_day(edition.released_at) returns day {
      not register.holds(counted, day, region)
        and every text in edition.disclosures { register.requires(counted, day, text, region) }
    }
  }
}

// Whether the edition has each disclosure that's required exactly once. This isn't part of
// `may_go_out`, because no `proved require` in `rules` is proved if it calls `wording_key`.
pub spec fn State.discloses_all(
  self,
  id: Text,
  note: Note,
  region: Code,
  edition: Edition,
) -> Bool {
  if @private_register.counted_in(id, note.version, [note.title, note.body]) returns counted {
    if periods.london_day(edition.released_at) returns day {
      every text: Text {
        if @private_register.requires(counted, day, text, region) {
          clearance.has_once(edition.disclosures, text)
        }
      }
    }
  }
}

fn State.is_pending(self, id: Str, region: Code) -> Bool {
  @notes.get(id) is some(note) and note.pending.has(region)
}

fn State.has_cleared_new_editions(self, before: State, id: Str, note: Note, now: Moment) -> Bool {
  // An analyst's change ends here, without a look at the register.
  if @editions.count_under(id) == before.editions.count_under(id) { return true }

  findings = @facts_about(id, note, now).findings()
  @editions.all().under(id).to_list().all(((key, edition)) => {
    before.editions.has(key) or findings.verdict(key.1) == :cleared(edition.disclosures)
  })
}

fn has_same_text(old_note: Note?, new_note: Note?) -> Bool {
  (some(a), some(b)) = (old_note, new_note) else return false
  a.author == b.author and a.version == b.version and a.title == b.title and a.body == b.body
}

fn only_records_releases(editions: Editions, id: Str, earlier: Note, later: Note) -> Bool {
  later == Note { ..earlier, pending: later.pending, released: later.released }
    and later.pending.all(region => earlier.pending.has(region))
    and earlier.pending.all(region => later.pending.has(region) or editions.has((id, region)))
    and earlier.released.all(region => later.released.has(region))
    and later.released.all(region => earlier.released.has(region) or editions.has((id, region)))
}

fn is_by(note: Note?, author: Str) -> Bool { note is not some(found) or found.author == author }
