// These tests break each rule on purpose. The mutations never do, so nothing else would notice if
// one were weakened.
import ./mediation { Issue, bakery, person, titled }

// Returns the rule that `user_id` would break by this edit, if `case` were saved as "1".
fn broken_rule(case: Case, user_id: Str, make_edit: fn(edit State)) -> Text? {
  var before = State {}
  for name in ["Mia", "Ann", "Bo", "Eve"] { before.people.insert(name, person(name)) }
  before.cases.insert("1", case)
  var after = copy before, tx = saved_state.fake_tx(user_id, Moment.epoch())
  make_edit(edit after)
  saved_state.run_rules(before, after, edit tx)
  tx.broken_rule.map(rule => "{rule.text()}")
}

fn draft() -> Case { Case { mediator: person("Mia"), details: bakery() } }
fn sent() -> Case { Case { ..draft(), list_status: :sent } }

test "an account keeps the address that it joined with" {
  rule = "an account keeps the address that it joined with"
  expect broken_rule(draft(), "Di", db => db.people.put("Di", person("Di"))) is none
  expect broken_rule(draft(), "Eve", db => db.people.put(each("Eve", "Di"), person("Ann"))) == rule
}

test "nobody opens a case in someone else's name" {
  rule = "nobody opens a case in someone else's name"
  expect broken_rule(draft(), "Mia", db => db.cases.put("2", draft())) is none
  expect broken_rule(draft(), "Eve", db => db.cases.put("2", draft())) == rule
}

// The same, for a change that replaces one case with another.
fn rule_against(user_id: Str, was: Case, now: Case) -> Text? {
  broken_rule(was, user_id, db => db.cases.put("1", now))
}

test "only the mediator writes and sends the list, or closes the case" {
  rule = "only the mediator writes and sends the list, or closes the case"
  longer = Case { ..draft(), issues: [Issue { id: "cat", wording: titled("The cat") }] }
  expect rule_against("Mia", draft(), longer) is none
  expect rule_against(each("Ann", "Eve"), draft(), longer) == rule
  expect broken_rule(draft(), "Ann", db => db.cases.remove("1")) == rule
  expect rule_against("Ann", draft(), sent()) == rule
  expect rule_against("Ann", sent(), Case { ..sent(), is_closed: true }) == rule
}

test "a case that's been sent stays, with the same people in it" {
  rule = "a case that's been sent stays, with the same people in it"
  revising = Case { ..sent(), list_status: :revising }
  expect rule_against("Mia", sent(), revising) is none
  expect rule_against("Mia", revising, Case { ..revising, details: bakery(second: "Eve") }) == rule
  expect rule_against("Mia", sent(), draft()) == rule
  expect broken_rule(sent(), "Mia", db => db.cases.remove("1")) == rule
}
