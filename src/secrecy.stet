// Proves that nothing in the register makes a difference to an analyst's or a client's requests
// about notes. Nothing calls this code.
import error
import server/http { Response }
import ./drafts { Draft }
import ./editions { Headline, Published }
import ./library { NoteView }
import ./paging { Page, Wanted }
import ./register { Register }
import ./state { State }
import ./terms { Code, Label }

// Every route in drafts.stet and editions.stet, with its inputs. Add a case for each new one.
pub type Ask =
  | submit(author: Text, id: Text, draft: Draft)
  | revise(author: Text, id: Text, draft: Draft)
  | correct(author: Text, id: Text, title: Label)
  | withdraw(author: Text, id: Text)
  | list_notes(author: Text, wanted: Wanted)
  | show_note(author: Text, id: Text)
  | list_editions(region: Code, wanted: Wanted)
  | show_edition(region: Code, id: Text)

type Outcome =
  | written(Response)
  | notes(Page<NoteView>)
  | note(NoteView)
  | headlines(Page<Headline>)
  | edition(Published?)
  | refused(error.Error)

fn reply_to(edit state: State, ask: Ask, now: Moment) -> Outcome {
  match ask {
    :submit(author, id, draft) => :written(drafts.add_note(edit state, author, id, draft, now))
    :revise(author, id, draft) => :written(drafts.revise_note(edit state, author, id, draft, now))
    :correct(author, id, title) => :written(drafts.correct_title(edit state, author, id, title))
    :withdraw(author, id) => :written(drafts.withdraw_note(edit state, author, id))
    :list_notes(author, wanted) => :notes(drafts.list_notes(state, author, wanted))
    :show_note(author, id) => :note(drafts.show_note(state, author, id))
    :list_editions(region, wanted) => :headlines(editions.headlines(state, region, wanted))
    :show_edition(region, id) => :edition(editions.published(state, id, region))
  }
}

fn outcome_of(edit state: State, ask: Ask, now: Moment) -> Outcome {
  reply_to(edit state, ask, now) catch refusal { :refused(refusal) }
}

// With any other register, a request gets the same reply or refusal, and leaves the other tables
// the same, so that no later request can tell either.
pub fn register_changes_no_reply(
  edit state: State,
  other: Register,
  ask: Ask,
  now: Moment,
) -> ProofOnly<Bool> fails nothing {
  claim result

  var elsewhere = copy state

  // allow(lost-edit): this copy is only compared, and never saved.
  elsewhere.register() = copy other
  here = outcome_of(edit state, ask, now)
  there = outcome_of(edit elsewhere, ask, now)
  elsewhere.register() = copy state.register()
  proof_only(identical(here, there) and identical(state, elsewhere))
}
