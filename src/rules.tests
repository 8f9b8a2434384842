// These tests break each rule and invariant on purpose. The mutations never do, so nothing else
// would notice if one were weakened. The cases that they start from are in state.tests.
import ../share/note { Note }
import ../share/progress { Progress }
import ../share/settlement { Award, Division, Points, bids_of }
import ../share/terms { Money, Split, Terms, buy_out, euros, split, turns }
import ./helpers/bakery { bakery, person, titled }
import ./mediation { Details, Issue, Name, Title, Wording }

// Returns the rule that `user_id` would break by this edit, if `case` were saved as "1".
fn broken_rule(case: Case, user_id: Str, make_edit: fn(edit State)) -> Text? {
  rule_broken_in(with_case(case), user_id, make_edit)
}

// The same, for a change that replaces one case with another.
fn rule_against(user_id: Str, was: Case, now: Case) -> Text? {
  broken_rule(was, user_id, db => db.cases.put("1", now))
}

fn rule_broken_in(before: State, user_id: Str, make_edit: fn(edit State)) -> Text? {
  var after = copy before, tx = saved_state.fake_tx(user_id, Moment.epoch())
  make_edit(edit after)
  saved_state.run_rules(before, after, edit tx)
  tx.broken_rule.map(rule => "{rule.text()}")
}

test "an account keeps the address that it joined with" {
  rule = "an account keeps the address that it joined with"
  expect broken_rule(draft(), "Di", db => db.people.put("Di", person("Di"))) is none
  expect broken_rule(draft(), "Eve", db => db.people.put(each("Eve", "Di"), person("Ann"))) == rule
}

test "nobody opens a case in someone else's name" {
  rule = "nobody opens a case in someone else's name"
  expect broken_rule(draft(), "Mia", db => db.cases.put("2", draft())) is none
  expect broken_rule(draft(), "Eve", db => db.cases.put("2", draft())) == rule
}

test "only the mediator writes and sends the list, or closes the case" {
  rule = "only the mediator writes and sends the list, or closes the case"
  longer = Case { ..draft(), issues: [Issue { id: "cat", wording: titled("The cat") }] }
  expect rule_against("Mia", draft(), longer) is none
  expect rule_against(each("Ann", "Eve"), draft(), longer) == rule
  expect broken_rule(draft(), "Ann", db => db.cases.remove("1")) == rule
  expect rule_against("Ann", draft(), sent()) == rule
  expect rule_against("Ann", sent(), Case { ..sent(), is_closed: true }) == rule
}

test "nobody takes over a draft, or hides that the list has changed or has been tried before" {
  rule = "only the mediator writes and sends the list, or closes the case"
  expect rule_against("Eve", draft(), Case { ..draft(), mediator: person("Eve") }) == rule
  expect rule_against(
    "Ann",
    each(Case { ..sent(), revision: 2 }, Case { ..sent(), earlier_id: "0" }),
    sent(),
  ) == rule
}

test "a case that's been sent stays, with the same people in it" {
  rule = "a case that's been sent stays, with the same people in it"
  revising = Case { ..sent(), list_status: :revising }
  expect rule_against("Mia", sent(), revising) is none
  expect rule_against("Mia", revising, Case { ..revising, details: bakery(second: "Eve") }) == rule
  expect rule_against("Mia", sent(), draft()) == rule
  expect broken_rule(sent(), "Mia", db => db.cases.remove("1")) == rule
}

// A draft between these two, who want these things for its one issue.
fn wanting(names: (Name, Name), wants: (Note, Note)) -> Case {
  wording = Wording { ..titled("van"), wants: Pair { first: wants.0, second: wants.1 } }
  Case { ..draft(), details: bakery(names.0, names.1), issues: [Issue { id: "van", wording }] }
}

test "editing the details never changes what someone who keeps their name wants" {
  rule = "editing the details never changes what someone who keeps their name wants"
  was = wanting(("Ann", "Bo"), ("Sell", "Keep"))
  for names in [("Bo", "Ann"), ("BO", "Eve"), ("Eve", "Ann")] {
    expect rule_against("Mia", was, wanting(names, ("Keep", "Sell"))) is none
    expect rule_against("Mia", was, wanting(names, ("Sell", "Keep"))) == rule
  }

  for names in [("Ann", "Eve"), ("Anna", "Bo")] {
    expect rule_against("Mia", was, wanting(names, ("Sell", "Keep"))) is none
    expect rule_against("Mia", was, wanting(names, ("Keep", "Sell"))) == rule
  }
}

// Each of these is `draft()` with this text in one place.
fn drafts_with(text: Name) -> List<Case> {
  var titled_so = draft(), first_named = draft(), second_named = draft(), listed = draft()
  titled_so.details.title = Title(text)
  first_named.details.sides.first.name = text
  second_named.details.sides.second.name = text
  listed.issues[1].wording.title = Title(text)
  [titled_so, first_named, second_named, listed]
}

test "a title or a side's name that's new has no control character" {
  rule = "a title or a side's name that's new has no control character"
  for case in drafts_with("Cy") { expect rule_against("Mia", draft(), case) is none }
  for case in drafts_with("C\ny") {
    expect rule_against("Mia", draft(), case) == rule
    expect broken_rule(draft(), "Mia", db => db.cases.put("2", case)) == rule

    // A case that has such text already can go on, and can be copied.
    expect rule_against("Mia", case, Case { ..case, list_status: :sent }) is none
    copy_of_it = Case { ..case, source_id: "1" }
    ended = closed(Case { ..case, list_status: :sent })
    expect broken_rule(ended, "Mia", db => db.cases.put("2", copy_of_it)) is none
    expect broken_rule(closed(sent()), "Mia", db => db.cases.put("2", copy_of_it)) == rule
  }
}

test "a new proposal's currency has no digit or control character" {
  rule = "a new proposal's currency has no digit or control character"
  sum = Money { ..euros("1.10"), currency: each("€ 1", "€\u{202e}") }
  expect rule_against_parts(:split(Split { sum, note: "" }), 100, 10) == rule
}

test "only a side changes its points, and not once they're submitted" {
  rule = "only a side changes its points, and not once they're submitted"
  (case, user) = (reached(:submitted, :weighing), each("Mia", "Ann", "Bo", "Eve"))
  side: Text = each("first", "second")
  broken = broken_rule(case, user, db => db.ballots.put(("1", side), ballot(user, 5)))
  expect if user == "Bo" and side == "second" { broken is none } else { broken == rule }
}

test "a side that has submitted has spread exactly 100 points" {
  // Points for an issue that isn't on the list don't count.
  (issue_id, rest) = each(("oven", 40), ("oven", 39), ("oven", 41), ("cat", 40))
  var points = Map<Text, Points>()
  points["van"] = 60
  points[issue_id] = Points(rest)
  broken = broken_rule(sent(), "Ann", db => {
    db.ballots.put(("1", "first"), Private("Ann", Ballot { points }))
    db.cases.put("1", reached(:submitted, :weighing))
  })

  if issue_id == "oven" and rest == 40 {
    expect broken is none
  } else {
    expect broken == "a side that has submitted has spread exactly 100 points"
  }
}

test "a side can't submit without a ballot" {
  broken = broken_rule(sent(), "Bo", db => {
    db.ballots.remove(("1", "second"))
    db.cases.put("1", reached(:weighing, :submitted))
  })

  expect broken == "a side that has submitted has spread exactly 100 points"
}

test "nobody acts for a side but that side" {
  rule = "nobody acts for a side but that side"
  expect rule_against("Ann", sent(), reached(:submitted, :weighing)) is none
  expect rule_against(each("Bo", "Mia"), sent(), reached(:submitted, :weighing)) == rule
  expect rule_against("Bo", reached(:submitted, :weighing), sent()) == rule
}

test "the list never changes under submitted points" {
  case = reached(:submitted, :weighing)
  retold = Details { ..bakery(), background: "The oven is broken." }
  expect rule_against(
    "Mia",
    case,
    each(Case { ..case, issues: [] }, Case { ..case, details: retold }),
  ) == "the list never changes under submitted points"
}

fn copied() -> Case { Case { ..draft(), source_id: "1" } }

test "a copy is of its mediator's own ended case, and always of the same one" {
  rule = "a copy is of its mediator's own ended case, and always of the same one"
  ended = each(closed(sent()), reached(:submitted, :declined("")))
  expect broken_rule(ended, "Mia", db => db.cases.put("2", copied())) is none
  expect broken_rule(sent(), "Mia", db => db.cases.put("2", copied())) == rule
  for (user, case) in [
    ("Mia", Case { ..copied(), source_id: "0" }),
    ("Eve", Case { ..copied(), mediator: person("Eve") }),
  ] {
    expect broken_rule(ended, user, db => db.cases.put("2", case)) == rule
  }

  expect rule_against("Mia", draft(), copied()) == rule
  expect rule_against("Mia", copied(), draft()) == rule
}

test "carried points only change when a list is first sent" {
  rule = "carried points only change when a list is first sent"
  var before = with_case(each(draft(), sent(), closed(sent())))
  before.carried.insert(("1", "first"), ballot("Ann", 70))
  user = each("Mia", "Ann")
  expect rule_broken_in(before, user, db => db.carried.remove(("1", "first"))) == rule
  for key in [("1", "first"), ("1", "second"), ("2", "first")] {
    expect rule_broken_in(before, user, db => db.carried.put(key, ballot("Ann", 5))) == rule
  }

  expect broken_rule(draft(), "Mia", db => {
    db.cases.put("1", sent())
    db.carried.put(("1", "third"), ballot("Ann", 70))
  }) == rule
}

// Returns the rule that Mia would break by sending `case` with these points carried to its sides.
// In the closed case "1", Ann and Bo have both saved over points that were carried there.
fn rule_against_carrying(case: Case, first: Private<Ballot>?, second: Private<Ballot>?) -> Text? {
  var before = with_case(closed(sent()))
  before.carried.insert(("1", "first"), ballot("Ann", 1))
  before.carried.insert(("1", "second"), ballot("Bo", 2))
  before.cases.insert("2", case)
  rule_broken_in(before, "Mia", db => {
    db.cases.put("2", Case { ..case, list_status: :sent })
    if first is some(stored) { db.carried.put(("2", "first"), stored) }
    if second is some(stored) { db.carried.put(("2", "second"), stored) }
  })
}

test "a side starts with just the points that the same person had in the copied case" {
  rule = "a side starts with just the points that the same person had in the copied case"
  (anns, bos) = (ballot("Ann", 70), ballot("Bo", 40))
  expect rule_against_carrying(copied(), anns, bos) is none
  expect rule_against_carrying(copied(), anns, none) == rule
  for wrong in [ballot("Ann", 69), ballot("Ann", 1), ballot("Mia", 70)] {
    expect rule_against_carrying(copied(), wrong, bos) == rule
  }

  recast = Case { ..copied(), details: bakery("Bo", "Eve") }
  expect rule_against_carrying(recast, bos, none) is none
  expect rule_against_carrying(recast, anns, none) == rule
  expect rule_against_carrying(recast, bos, bos) == rule
  expect rule_against_carrying(draft(), anns, bos) == rule
}

test "carried points don't count as submitted" {
  var before = with_case(sent())
  before.ballots.remove(("1", "first"))
  before.carried.insert(("1", "first"), ballot("Ann", 70))
  expect rule_broken_in(before, "Ann", db => db.cases.put("1", reached(:submitted, :weighing)))
    == "a side that has submitted has spread exactly 100 points"
}

test "there's a settlement as soon as both have submitted" {
  rule = "there's a settlement as soon as both have submitted"
  (waiting, on_offer) = (reached(:submitted, :weighing), reached(:submitted, :submitted))
  expect rule_against("Bo", waiting, on_offer) is none
  expect rule_against("Bo", waiting, Case { ..on_offer, settlement: none }) == rule
}

test "a settlement never changes" {
  expect rule_against("Bo", reached(:submitted, :submitted), reached(:submitted, :weighing))
    == "a settlement never changes"
}

test "a settlement is equal, and comes from what was submitted" {
  (waiting, on_offer) = (reached(:submitted, :weighing), reached(:submitted, :submitted))
  unequal = Settlement { ..settle(bids_of([70, 30], [40, 60])), division: none }
  expect rule_against("Bo", waiting, Case { ..on_offer, settlement: unequal })
    == "a settlement gives both sides equal points"
  other_bids = each(
    bids_of([40, 60], [70, 30]),
    bids_of([71, 29], [40, 60]),
    bids_of([70, 30], [41, 59]),
    bids_of([70], [40]),
  )
  expect rule_against("Bo", waiting, Case { ..on_offer, settlement: settle(other_bids) })
    == "a settlement comes from the 100 points that each side submitted"
}

test "a settlement is the one that the method gives for its points" {
  (waiting, on_offer) = (reached(:submitted, :weighing), reached(:submitted, :submitted))
  fair = settle(bids_of([70, 30], [40, 60]))

  // Each gets the issue that they valued less, and Bo gives up 1/11 of his, for 36.4 each.
  backward = Settlement {
    awards: fair.awards.map(award => Award { ..award, holder: award.winner.other() }),
    division: Division { position: 0, given: 10, parts: 110 },
  }

  wrong = each(backward, Settlement { ..fair, shifts: [1] })
  expect rule_against("Bo", waiting, Case { ..on_offer, settlement: wrong })
    == "a settlement is the one that the method gives for its points"
}

test "an answer is to a settlement that's on offer, and is final unless new terms follow" {
  rule = "an answer is to a settlement that's on offer, and is final unless new terms follow"
  (on_offer, accepted) = (reached(:submitted, :submitted), reached(:accepted, :submitted))
  expect rule_against("Ann", on_offer, accepted) is none
  expect rule_against("Bo", reached(:submitted, :weighing), reached(:submitted, :accepted)) == rule
  expect rule_against("Ann", accepted, each(on_offer, reached(:declined(""), :submitted))) == rule
  expect rule_against(each("Ann", "Bo", "Mia"), accepted, reached(:lapsed, :submitted)) == rule
  expect rule_against(
    "Ann",
    Case { ..on_offer, is_closed: true },
    Case { ..accepted, is_closed: true },
  ) == rule
}

fn with_terms(case: Case, proposals: List<Proposal>) -> Case { Case { ..case, proposals } }

test "proposals are only added, one at a time" {
  rule = "proposals are only added, one at a time"
  (open, mias, anns) =
    (reached(:submitted, :submitted), turns_by(:mediator), turns_by(:side(:first)))
  was = with_terms(open, [anns])
  expect rule_against("Mia", was, with_terms(open, [anns, mias])) is none
  rewritten: List<List<Proposal>> = [[], [mias], [mias, mias], [anns, mias, mias]]
  for now in rewritten {
    expect rule_against("Mia", was, with_terms(open, now)) == rule
  }

  expect broken_rule(was, "Mia", db => db.cases.put("2", with_terms(draft(), [mias]))) == rule
}

test "terms are the caller's own, and are for a divided issue that's on offer" {
  rule = "terms are the caller's own, and are for a divided issue that's on offer"
  (open, bos) = (reached(:submitted, :submitted), turns_by(:side(:second)))
  expect rule_against("Bo", open, with_terms(open, [bos])) is none
  expect rule_against(each("Mia", "Ann", "Eve"), open, with_terms(open, [bos])) == rule
  misdated = Proposal { ..bos, at: Moment.epoch() + 1h }
  expect rule_against("Bo", open, with_terms(open, [misdated])) == rule

  undivided = Case { ..open, settlement: settle(bids_of([70, 30], [30, 70])) }
  for case in [sent(), undivided, closed(open), reached(:declined(""), :submitted)] {
    expect rule_against("Bo", case, with_terms(case, [bos])) == rule
  }
}

test "the terms never change under an acceptance" {
  rule = "the terms never change under an acceptance"
  (accepted, bos) = (reached(:accepted, :submitted), turns_by(:side(:second)))
  expect rule_against("Bo", accepted, with_terms(reached(:lapsed, :submitted), [bos])) is none
  for case in [copy accepted, reached(:accepted, :accepted), reached(:lapsed, :accepted)] {
    expect rule_against("Bo", accepted, with_terms(case, [bos])) == rule
  }
}

test "no side undoes its own acceptance" {
  lapsed = with_terms(reached(:lapsed, :submitted), [turns_by(:side(:first))])
  expect rule_against("Ann", reached(:accepted, :submitted), lapsed)
    == "no side undoes its own acceptance"
}

fn rule_against_parts(terms: Terms, first: Int, second: Int) -> Text? {
  open = reached(:submitted, :submitted)
  made = Proposal { ..turns_by(:mediator), terms, parts: Pair { first, second } }
  rule_against("Mia", open, with_terms(open, [made]))
}

test "the parts add up to the whole, and each is near its share and more than nothing" {
  rule = "the parts add up to the whole, and each is near its share and more than nothing"
  hundred = each(turns(100), split("1"), buy_out("1"))
  expect rule_against_parts(hundred, 91, 9) is none
  for (first, second) in [(90, 9), (91, 10), (90, 10), (92, 8), (9, 91)] {
    expect rule_against_parts(hundred, first, second) == rule
  }

  expect rule_against_parts(turns(5), 5, 0) == rule
  expect rule_against_parts(:words("Share it."), 10, 1) == rule
}

const ending_rule = "a case that has ended never changes, and nor do its points"

test "a closed case stays closed, and nobody submits or saves points in it" {
  (waiting, on_offer) = (reached(:submitted, :weighing), reached(:submitted, :submitted))
  expect rule_against("Mia", waiting, closed(waiting)) is none
  expect rule_against("Mia", closed(waiting), waiting) == ending_rule
  expect rule_against("Bo", closed(waiting), closed(on_offer)) == ending_rule
  expect rule_against("Ann", closed(sent()), closed(waiting)) == ending_rule
  expect broken_rule(closed(waiting), "Bo", db => db.ballots.put(("1", "second"), ballot("Bo", 5)))
    == ending_rule
}

test "an agreement can't be closed, and nobody answers after a decline" {
  (agreed, no) = (reached(:accepted, :accepted), Progress.declined(""))
  expect rule_against("Bo", reached(:accepted, :submitted), agreed) is none
  expect rule_against("Mia", agreed, closed(agreed)) == ending_rule
  expect rule_against("Bo", reached(no, :submitted), reached(no, :accepted)) == ending_rule
  expect rule_against("Ann", reached(:submitted, no), reached(:accepted, no)) == ending_rule
}

test "the history is never rewritten" {
  expect broken_rule(sent(), "Mia", db => db.events.remove(("1", "1")))
    == "the history is never rewritten"
}

test "a new case is one of at most 50 drafts that its mediator has" {
  rule = "a new case is one of at most 50 drafts that its mediator has"
  count = each(50, 51)
  broken =
    broken_rule(sent(), "Mia", db => for i in 0..count { db.cases.put("draft {i}", draft()) })
  expect if count == 50 { broken is none } else { broken == rule }
  expect broken_rule(sent(), "Mia", db => db.cases.put("2", sent())) == rule
}

test "a new step is one of at most 200 that the caller has taken today" {
  rule = "a new step is one of at most 200 that the caller has taken today"
  total = each(200, 201)  // Mia has already taken one, in another case.
  broken =
    broken_rule(sent(), "Mia", db => for i in 1..total { db.events.put(("2", "{i}"), mias_step()) })
  expect if total == 200 { broken is none } else { broken == rule }

  // Otherwise it wouldn't be counted.
  misfiled =
    each(Event { ..mias_step(), user_id: "Ann" }, Event { ..mias_step(), at: Moment.epoch() + 24h })
  expect broken_rule(sent(), "Mia", db => db.events.put(("1", "2"), misfiled)) == rule
}

test "a new proposal is one of at most 10 that its maker has in the case" {
  (open, mias) = (reached(:submitted, :submitted), turns_by(:mediator))
  made_before = each(9, 10)
  earlier = List.filled(10, turns_by(:side(:first))) + List.filled(made_before, mias)
  broken = rule_against("Mia", with_terms(open, earlier), with_terms(open, earlier + [mias]))
  rule = "a new proposal is one of at most 10 that its maker has in the case"
  expect if made_before == 9 { broken is none } else { broken == rule }
}
