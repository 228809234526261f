// These tests break each rule in `State.rules` on purpose. The routes never do, so nothing else
// would notice if a rule were weakened or removed.
import time
import ./companies { Company }
import ./library { Edition }
import ./periods { Period }
import ./policy { DisclosureRule, Restriction, Ruling }
import ./register { Link }

const ongoing = Period { from: time.date(Moment.epoch()) }

const deal = Restriction {
  kind: :confidential_deal,
  company: "acme",
  threshold: 50,
  period: ongoing,
}

const notice = DisclosureRule { text: "Not advice.", period: ongoing }

const inclusion = Ruling {
  note: "n",
  version: 1,
  company: "acme",
  decision: :include,
  reason: "It's about Acme.",
  names: none,
  by: "cora",
  at: Moment.epoch(),
}

const anns_note = Note {
  author: "ann",
  version: 1,
  title: "Acme",
  body: "Buy.",
  submitted_at: Moment.epoch(),
  pending: ["uk"],
}

fn bank() -> State {
  var state = State {}
  state.roles.put("ann", :analyst)
  state.roles.put("al", :analyst)
  state.roles.put("sue", :supervisor)
  state.roles.put("cora", :compliance)
  state.regions.put("uk", Region { name: "United Kingdom" })
  state.notes.put("n", anns_note)
  state
}

// Returns the name of the rule that refuses this edit by `user_id`, or none if it's allowed.
fn refusal(before: State, user_id: Str, make_edit: fn(edit State)) -> Text? {
  rank = if user_id == "root" { admin_rank } else { 0 }
  var after = copy before, tx = saved_state.fake_tx(user_id, Moment.epoch(), rank)
  make_edit(edit after)
  saved_state.run_rules(before, after, edit tx)
  tx.broken_rule.map(rule => "{rule.text()}")
}

test "only an administrator gives someone a role, and it never changes" {
  expect refusal(bank(), "root", state => state.roles.put("bo", :analyst)) is none
  expect refusal(bank(), "cora", state => state.roles.put("bo", :analyst))
    == "only an administrator gives someone a role"
  expect refusal(bank(), "root", state => state.roles.put("ann", :supervisor))
    == "a role never changes"
}

test "only compliance staff change a region, and none is removed" {
  rule = "only compliance staff change a region, and none is removed"
  expect refusal(bank(), "cora", state => state.regions.put("us", Region { name: "US" })) is none
  expect refusal(bank(), "sue", state => state.regions.put("us", Region { name: "US" })) == rule
  expect refusal(bank(), "cora", state => state.regions.remove("uk")) == rule
}

test "only compliance staff change the register" {
  user = each("cora", "ann", "sue", "root", "")
  expected: Text? = if user == "cora" { none } else { "only compliance staff change the register" }
  company = Company { name: "Acme" }
  expect refusal(bank(), user, state => state.register().companies.put("acme", company)) == expected

  link = Link { owner: "acme", company: "bolt", percent: 60, period: ongoing }
  expect refusal(bank(), user, state => state.register().links.put("1", link)) == expected
  expect refusal(bank(), user, state => state.register().restrictions.put("1", deal)) == expected
  expect refusal(bank(), user, state => state.register().disclosure_rules.put("1", notice))
    == expected

  ruling = Ruling { ..inclusion, by: user }
  expect refusal(bank(), user, state => state.register().rulings.put("1", ruling)) == expected
}

test "a renamed company keeps its old name and short name" {
  var before = bank()
  before.register().companies.put("acme", Company { name: "Acme plc" })
  for (company, is_allowed) in [
    (Company { name: "Bolt" }, false),
    (Company { name: "Bolt", former_names: ["Acme"] }, false),
    (Company { name: "Bolt", former_names: ["Acme plc"] }, false),
    (Company { name: "Bolt", former_names: ["Acme plc", "Acme"] }, true),
    (Company { name: "Acme plc", shorten: false }, true),
  ] {
    expected: Text? = if is_allowed { none } else { "a renamed company keeps its old name" }
    expect refusal(before, "cora", state => state.register().companies.put("acme", company))
      == expected
  }
}

test "a ruling is never changed or removed" {
  rule = "a ruling is never changed or removed"
  var before = bank()
  before.register().rulings.put("1", inclusion)
  reset = Ruling { ..inclusion, decision: :reset }
  expect refusal(before, "cora", state => state.register().rulings.put("2", reset)) is none
  expect refusal(before, "cora", state => state.register().rulings.put("1", reset)) == rule
  expect refusal(before, "cora", state => state.register().rulings.remove("1")) == rule
}

test "a ruling says who made it, and when" {
  forged = each(Ruling { ..inclusion, by: "carl" }, Ruling { ..inclusion, at: Moment.epoch() - 1h })
  expect refusal(bank(), "cora", state => state.register().rulings.put("1", forged))
    == "a ruling says who made it, and when"
}

test "only the analyst who wrote a note changes its text" {
  rule = "only the analyst who wrote a note changes its text"
  revised = Note { ..anns_note, version: 2, body: "Sell." }
  expect refusal(bank(), "ann", state => state.notes.put("n", revised)) is none
  expect refusal(bank(), "al", state => state.notes.put("n", Note { ..revised, author: "al" }))
    == rule
  expect refusal(bank(), "al", state => state.notes.put("new", anns_note)) == rule
  expect refusal(bank(), "al", state => state.notes.remove("n")) == rule
  expect refusal(bank(), "sue", state => state.notes.put("new", Note {
    ..anns_note,
    author: "sue",
  })) == rule
}

test "new text has a new version" {
  expect refusal(bank(), "ann", state => state.notes.put("n", Note { ..anns_note, body: "Sell." }))
    == "new text has a new version"
}

fn release(edit state: State, region: Code, disclosures: List<Text> = []) {
  state.editions.put(("n", region), Edition {
    released_by: "sue",
    released_at: Moment.epoch(),
    disclosures,
  })

  state.notes.put("n", Note { ..anns_note, pending: [], released: [region] })
}

test "only a supervisor releases an edition, and only one that's pending" {
  rule = "only a supervisor releases an edition, and only one that's pending"
  expect refusal(bank(), "sue", state => release(edit state, "uk")) is none
  expect refusal(bank(), each("ann", "cora", "root"), state => release(edit state, "uk")) == rule
  expect refusal(bank(), "sue", state => release(edit state, "us")) == rule
  expect refusal(bank(), "sue", state => {
    release(edit state, "uk")
    state.notes.put("n", anns_note)
  }) == rule
}

test "only its author or a release changes a note" {
  before_marking = Note { ..anns_note, released: ["us"] }
  marked = each(
    Note { ..before_marking, pending: [] },
    Note { ..before_marking, pending: ["uk", "held"] },
    Note { ..before_marking, released: [] },
    Note { ..before_marking, released: ["us", "uk"] },
    Note { ..before_marking, submitted_at: Moment.epoch() + 1h },
  )

  var before = bank()
  before.notes.put("n", before_marking)
  expect refusal(before, each("cora", "sue", "al", "root"), state => state.notes.put("n", marked))
    == "only its author or a release changes a note"
}

test "what has been released never changes" {
  rule = "what has been released never changes"
  var before = bank()
  release(edit before, "uk")
  expect refusal(before, "ann", state => state.notes.put("n", Note {
    ..anns_note,
    version: 2,
    body: "Sell.",
  })) == rule

  expect refusal(before, "ann", state => state.notes.remove("n")) == rule

  before.notes.put("n", anns_note)
  expect refusal(before, "sue", state => release(edit state, "uk", ["Changed."])) == rule
}

test "an edition is cleared as it's released, and has its disclosures" {
  rule = "an edition is cleared as it's released, and has its disclosures"
  var before = bank()
  before.register().disclosure_rules.put("1", notice)
  expect refusal(before, "sue", state => release(edit state, "uk", [notice.text])) is none
  expect refusal(before, "sue", state => release(edit state, "uk", [])) == rule
  expect refusal(before, "sue", state => release(edit state, "uk", [notice.text, notice.text]))
    == rule

  before.register().companies.put("acme", Company { name: "Acme" })
  before.register().restrictions.put("1", deal)
  expect refusal(before, "sue", state => release(edit state, "uk", [notice.text])) == rule
}

test "an edition isn't released while a company that's only included is restricted" {
  var before = bank()
  before.register().companies.put("acme", Company { name: "Apex" })
  before.register().restrictions.put("1", deal)
  expect refusal(before, "sue", state => release(edit state, "uk")) is none

  before.register().rulings.put("1", inclusion)
  expect refusal(before, "sue", state => release(edit state, "uk"))
    == "an edition is cleared as it's released, and has its disclosures"
}
