// Who may do what. A handler's first parameter is one of these types, and it makes its change by
// that type's `write`. That tests the role again inside the change, where the proofs of
// `State.rules` can see it.
import error
import server/http { Request, Response, SignedIn }
import server/saved_state { Edit }
import server/verbs { NoDatabase }
import ./state { database, Role, State }
import ./terms { Code }

// Manages accounts, and can read nothing else.
pub type Admin = http.Staff<Text>

// Keeps the regions and the register.
pub check Compliance { caller: SignedIn<Text> }

pub Compliance is verbs.Caller<Text> {
  checks = ["compliance"]
  fn admit(take by: SignedIn<Text>, _given: (), edit _tx: NoDatabase) -> Compliance {
    if role_of(by) is not :compliance { fail wrong_role() }
    Compliance { caller: by }
  }
}

pub fn Compliance.write(self, request: Request, change: Edit<State, Response>) -> Response {
  database.write(request, @caller, (state, tx) => {
    if state.roles.get(tx.user_id) is not some(:compliance) { fail wrong_role() }
    change(edit state, edit tx)
  })
}

// Writes notes, and sees only their own.
pub check Analyst { pub readonly caller: SignedIn<Text> }

pub Analyst is verbs.Caller<Text> {
  checks = ["analyst"]
  fn admit(take by: SignedIn<Text>, _given: (), edit _tx: NoDatabase) -> Analyst {
    if role_of(by) is not :analyst { fail wrong_role() }
    Analyst { caller: by }
  }
}

pub fn Analyst.write(self, request: Request, change: Edit<State, Response>) -> Response {
  database.write(request, @caller, (state, tx) => {
    if state.roles.get(tx.user_id) is not some(:analyst) { fail wrong_role() }
    change(edit state, edit tx)
  })
}

// Releases notes.
pub check Supervisor { caller: SignedIn<Text> }

pub Supervisor is verbs.Caller<Text> {
  checks = ["supervisor"]
  fn admit(take by: SignedIn<Text>, _given: (), edit _tx: NoDatabase) -> Supervisor {
    if role_of(by) is not :supervisor { fail wrong_role() }
    Supervisor { caller: by }
  }
}

pub fn Supervisor.write(self, request: Request, change: Edit<State, Response>) -> Response {
  database.write(request, @caller, (state, tx) => {
    if state.roles.get(tx.user_id) is not some(:supervisor) { fail wrong_role() }
    change(edit state, edit tx)
  })
}

// Reads every analyst's notes, and sees whether they're cleared.
pub check Reviewer {}

pub Reviewer is verbs.Caller<Text> {
  checks = ["supervisor or compliance"]
  fn admit(take by: SignedIn<Text>, _given: (), edit _tx: NoDatabase) -> Reviewer {
    if role_of(by) is not :supervisor | :compliance { fail wrong_role() }
    Reviewer {}
  }
}

// Reads the editions of one region.
pub check Client { pub readonly region: Code }

pub Client is verbs.Caller<Text> {
  checks = ["client"]
  fn admit(take by: SignedIn<Text>, _given: (), edit _tx: NoDatabase) -> Client {
    :client(region) = role_of(by) else fail wrong_role()
    Client { region }
  }
}

fn role_of(caller: SignedIn<Text>) -> Role {
  database.state().roles.get(caller.id) else fail wrong_role()
}

fn wrong_role() -> error.Error {
  error.forbidden("your role doesn't allow this", code: "wrong_role")
}
