// Cases and States that are built by hand, for tests that run with no server. They can't be in
// helpers/, since only this module can fill a State's tables. Each account's id is its name.
import server/backend
import ../share/note { Note }
import ../share/progress { Progress }
import ../share/settlement { Points, bids_of }
import ../share/terms { BuyOut, Money, Terms, euros, turns }
import ./helpers/bakery { bakery, person, titled }
import ./mediation { Issue, Wording }

// ## A case about a van and an oven

fn draft() -> Case {
  issues = ["van", "oven"].map(id => Issue { id, wording: titled(id) })
  Case { mediator: person("Mia"), details: bakery(), issues }
}

fn sent() -> Case { Case { ..draft(), list_status: :sent } }

// A case whose sides have got this far, with the settlement that's due if both have submitted.
fn reached(first: Progress, second: Progress) -> Case {
  is_due = first is not :weighing and second is not :weighing
  settlement: Settlement? = if is_due { settle(bids_of([70, 30], [40, 60])) } else { none }
  Case { ..sent(), progress: Pair { first, second }, settlement }
}

fn closed(case: Case) -> Case { Case { ..case, is_closed: true } }

// Ann has 10/11 of the van, and Bo has 1/11.
fn turns_by(role: Role) -> Proposal {
  Proposal { terms: turns(11), parts: Pair { first: 10, second: 1 }, role, at: Moment.epoch() }
}

fn mias_step() -> Event {
  Event { at: Moment.epoch(), user_id: "Mia", role: :mediator, deed: :sent_list }
}

fn ballot(owner: Str, for_van: Points) -> Private<Ballot> {
  var points = Map<Text, Points>()
  points["van"] = for_van
  points["oven"] = 100 - for_van
  Private(owner, Ballot { points })
}

// ## States

// Saves `case` as "1".
fn with_case(case: Case) -> State {
  var db = State {}
  for name in ["Mia", "Ann", "Bo", "Eve"] { db.people.insert(name, person(name)) }
  db.cases.insert("1", case)
  db.ballots.insert(("1", "first"), ballot("Ann", 70))
  db.ballots.insert(("1", "second"), ballot("Bo", 40))
  db.events.insert(("1", "1"), mias_step())
  db
}

// Ann has been sent this many cases of about 150 KB each, whose ids count up from "0".
pub fn with_long_cases(count: Size) -> State {
  note = Note("🥖".repeat(600))
  wording = Wording {
    title: "A long one",
    wants: Pair { first: note, second: note },
    if_shared: note,
  }

  issues = List.filled_by(20, i => Issue { id: "{i}", wording })
  var db = State {}
  db.people.insert("Ann", person("Ann"))
  for id in 0..count { db.cases.insert("{id}", Case { ..sent(), issues }) }
  db
}

// Case "1" was declined, and "2" is a draft copy of it, as they were saved before points were
// carried over.
pub fn with_older_copy() -> State {
  var db = with_case(reached(:submitted, :declined("")))
  db.cases.insert("2", Case { ..draft(), earlier_id: "1" })
  db
}

// Case "1" is on offer, and "2" has been taken back for changes, as they were saved when titles,
// names and currencies could have any text.
pub fn with_older_text() -> State {
  var details = Details { ..bakery(), title: "The\nbakery" }
  details.sides.second.name = "Ann\u{202e}"
  issues = [
    Issue { id: "van", wording: titled("The  oven") },
    Issue { id: "oven", wording: titled("The oven") },
  ]
  terms: Terms =
    :buy_out(BuyOut { keeper: :first, value: Money { ..euros("1.10"), currency: "€ 1" }, note: "" })
  made = Proposal { ..turns_by(:mediator), terms, parts: Pair { first: 100, second: 10 } }
  var db = with_case(Case { ..reached(:submitted, :submitted), details, issues, proposals: [made] })
  db.cases.insert("2", Case { ..sent(), details, issues, list_status: :revising })
  db
}

// Makes a change for this user, which has to keep every rule.
pub fn change_as(user_id: Str, edit db: State, make_change: fn(User, edit State, edit Tx)) {
  now = Moment.epoch() + 1s * db.events.size()  // so that each step gets a new id
  var before = copy db, tx = saved_state.fake_tx(user_id, now)
  make_change(backend.fake_user(user_id), edit db, edit tx)
  saved_state.run_rules(before, db, edit tx)
  expect tx.broken_rule is none
}
