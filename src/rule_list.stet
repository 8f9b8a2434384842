// Every rule that the saved rows keep, in words, with the name of the function that tests it. Those
// functions are in rules.stet and invariants.stet.
part of state

pub State is saved_state.Stored {
  keeps_members = true
  keeps_jobs = true

  // A change that breaks a rule saves nothing. Each `proved require` shows that no mutation does.
  fn rules(before: State, after: State, edit tx: Tx) {
    // A new table won't compile until it's listed here, as a reminder to give it rules.
    State { people: _, cases: _, ballots: _, carried: _, events: _ } = after
    caller = before.people.get(tx.user_id)?.email

    var kept = tx.keeps_rule(
      "an account keeps the address that it joined with",
      only_adds_own_account(before, after, tx.user_id),
    )
    proved require kept

    kept = tx.keeps_rule(
      "nobody opens a case in someone else's name",
      opens_only_own_cases(before, after, caller),
    )
    proved require kept

    kept = tx.keeps_rule(
      "only the mediator writes and sends the list, or closes the case",
      leaves_list_to_mediator(before, after, caller),
    )
    proved require kept

    kept = tx.keeps_rule(
      "a case that's been sent stays, with the same people in it",
      keeps_sent_cases(before, after),
    )
    proved require kept

    kept = tx.keeps_rule(
      "editing the details never changes what someone who keeps their name wants",
      keeps_wants_by_name(before, after),
    )
    proved require kept

    kept = tx.keeps_rule(
      "a title or a side's name that's new has no control character",
      adds_only_plain_text(before, after),
    )
    proved require kept

    kept = tx.keeps_rule(
      "a new proposal's currency has no digit or control character",
      proposes_plain_currencies(before, after),
    )
    proved require kept

    kept = tx.keeps_rule(
      "only a side changes its points, and not once they're submitted",
      edits_only_own_open_ballot(before, after, caller),
    )
    proved require kept

    kept = tx.keeps_rule(
      "nobody acts for a side but that side",
      moves_only_own_side(before, after, caller),
    )
    proved require kept

    kept = tx.keeps_rule(
      "the list never changes under submitted points",
      keeps_list_under_points(before, after),
    )
    proved require kept

    kept = tx.keeps_rule(
      "a copy is of its mediator's own ended case, and always of the same one",
      copies_only_ended_cases(before, after, caller),
    )
    proved require kept

    kept = tx.keeps_rule(
      "carried points only change when a list is first sent",
      carries_only_at_first_sending(before, after),
    )
    proved require kept

    kept = tx.keeps_rule(
      "a side starts with just the points that the same person had in the copied case",
      carries_own_points(before, after),
    )
    proved require kept

    kept = tx.keeps_rule(
      "there's a settlement as soon as both have submitted",
      settles_at_once(before, after),
    )
    proved require kept

    kept = tx.keeps_rule("a settlement never changes", keeps_settlements(before, after))
    proved require kept

    kept =
      tx.keeps_rule("a settlement gives both sides equal points", settles_equally(before, after))
    proved require kept

    kept = tx.keeps_rule(
      "a settlement is the one that the method gives for its points",
      settles_by_method(before, after),
    )
    proved require kept

    kept = tx.keeps_rule(
      "an answer is to a settlement that's on offer, and is final unless new terms follow",
      answers_once(before, after),
    )
    proved require kept

    kept =
      tx.keeps_rule("proposals are only added, one at a time", only_adds_proposals(before, after))
    proved require kept

    kept = tx.keeps_rule(
      "terms are the caller's own, and are for a divided issue that's on offer",
      proposes_only_on_offer(before, after, caller, tx.now),
    )
    proved require kept

    kept = tx.keeps_rule(
      "the terms never change under an acceptance",
      keeps_terms_under_acceptances(before, after),
    )
    proved require kept

    kept = tx.keeps_rule("no side undoes its own acceptance", binds_own_acceptance(before, after))
    proved require kept

    kept = tx.keeps_rule(
      "the parts add up to the whole, and each is near its share and more than nothing",
      divides_by_shares(before, after),
    )
    proved require kept

    kept = tx.keeps_rule(
      "a case that has ended never changes, and nor do its points",
      keeps_ended_cases(before, after),
    )
    proved require kept

    kept = tx.keeps_rule("the history is never rewritten", keeps_history(before, after))
    proved require kept

    kept = tx.keeps_rule(
      "a new case is one of at most 50 drafts that its mediator has",
      adds_few_cases(before, after),
    )
    proved require kept

    kept = tx.keeps_rule(
      "a new step is one of at most 200 that the caller has taken today",
      adds_few_steps(before, after, tx.user_id, tx.now),
    )
    proved require kept

    kept = tx.keeps_rule(
      "a new proposal is one of at most 10 that its maker has in the case",
      adds_few_proposals(before, after),
    )
    proved require kept

    // A valid State stays valid, so no mutation trips a guard in `invariants`.
    if not tx.skips_proof {
      proved require if before.is_valid() { after.is_valid() }
    }
  }

  // A start also runs these on the rows that another release saved, so every State is valid.
  fn invariants(before: State, after: State, edit checks: saved_state.Checks) {
    are_full = all_touched_cases(before, after, (id, case) => after.has_full_submissions(id, case))
    checks.guard_rule("a side that has submitted has spread exactly 100 points", are_full)

    are_from_ballots =
      all_touched_cases(before, after, (id, case) => after.is_settled_from_ballots(id, case))
    checks.guard_rule(
      "a settlement comes from the 100 points that each side submitted",
      are_from_ballots,
    )

    // At a start, `before` is empty. This repeats those two tests in a way that a proof can follow.
    starts_valid = before.cases.size() > 0 or after.has_only_valid_cases()
    checks.guard_rule("every case fits its ballots", starts_valid)
    proved require if before.is_valid() and starts_valid and checks.have_passed() {
      after.is_valid()
    }
  }
}
