// What the server saves. Rows are held in memory, and each change is synced to a log on disk before
// the reply is sent. Only these parts can touch the tables.
part access      // who may see and do what
part ballots     // each side's points, and carrying them to a copy
part invariants  // how a case and its ballots agree
part rules       // how the rows may change
part specs       // what other modules' claims say about the rows
part writers     // saving people, cases and steps

import calls
import email { Email }
import time
import server/backend { User }
import server/members
import server/private_rows { Private }
import server/saved_state { Tx }
import server/store
import ../share/plain_text { has_digit, is_plain, key_of }
import ../share/settlement { Settlement, settle }
import ../share/sides { Pair, Side }
import ./actions { Action }
import ./limits { max_drafts, max_steps_a_day }
import ./mediation { Ballot, Case, Details, Event, Person, Proposal, Role }

pub data CaseIndexes { reader: store.Index<Text>, drafter: store.Index<Text> }

pub CaseIndexes is store.Indexes<Text, Case> {
  fn add_keys(edit self, _id: Text, case: Case) {
    @reader.add("{case.mediator.email}")
    if case.list_status is :draft {
      @drafter.add("{case.mediator.email}")
      return
    }

    @reader.add("{case.details.sides.first.email}")
    @reader.add("{case.details.sides.second.email}")
  }
}

pub data EventIndexes {
  list_sender: store.Index<Text>,
  doer_and_day: store.Index<(Text, time.Date)>,
}

pub EventIndexes is store.Indexes<(Text, Text), Event> {
  fn add_keys(edit self, _key: (Text, Text), event: Event) {
    @doer_and_day.add((event.user_id, time.date(event.at)))
    if event.deed is :sent_list { @list_sender.add(event.user_id) }
  }
}

// The tables are private, so other modules have to begin with a Seat from access.stet.
pub type State {
  people: store.Table<Text, Person> = store.Table(),  // by account id
  cases: store.Table<Text, Case, store.InMemory, CaseIndexes> = store.Table(),
  ballots: store.Table<(Text, Text), Private<Ballot>> = store.Table(),  // by case id and side

  // What a side of a copy starts with, by the same key. It stands in for their ballot until they
  // save one, and is kept apart so that nothing but a side's own ballot can count as submitted.
  carried: store.Table<(Text, Text), Private<Ballot>> = store.Table(),

  // The key is the case's id and then the event's, so a case's events are together and in order.
  events: store.Table<(Text, Text), Event, store.InMemory, EventIndexes> = store.Table(),
}

pub State is store.Tables

pub const database = saved_state.Database<State>.new()

// People sign in with an address that they've shown is theirs, which is what lets them into a case.
pub const store_options: saved_state.Options = saved_state.Options {
  members: members.Options { token_transport: :cookie, names: :confirmed_emails },
}

pub State is saved_state.Stored {
  keeps_members = true
  keeps_jobs = true

  // A change that breaks a rule saves nothing. Each `proved require` shows that no mutation does.
  fn rules(before: State, after: State, edit tx: Tx) {
    // A new table won't compile until it's listed here, as a reminder to give it rules.
    State { people: _, cases: _, ballots: _, carried: _, events: _ } = after
    caller = before.people.get(tx.user_id)?.email

    kept_addresses = tx.keeps_rule(
      "an account keeps the address that it joined with",
      only_adds_own_account(before, after, tx.user_id),
    )
    proved require kept_addresses

    kept_mediators = tx.keeps_rule(
      "nobody opens a case in someone else's name",
      opens_only_own_cases(before, after, caller),
    )
    proved require kept_mediators

    kept_lists = tx.keeps_rule(
      "only the mediator writes and sends the list, or closes the case",
      leaves_list_to_mediator(before, after, caller),
    )
    proved require kept_lists

    kept_people = tx.keeps_rule(
      "a case that's been sent stays, with the same people in it",
      keeps_sent_cases(before, after),
    )
    proved require kept_people

    kept_wants = tx.keeps_rule(
      "editing the details never changes what someone who keeps their name wants",
      keeps_wants_by_name(before, after),
    )
    proved require kept_wants

    kept_text = tx.keeps_rule(
      "a title or a side's name that's new has no control character",
      adds_only_plain_text(before, after),
    )
    proved require kept_text

    kept_currencies = tx.keeps_rule(
      "a new proposal's currency has no digit or control character",
      proposes_plain_currencies(before, after),
    )
    proved require kept_currencies

    kept_ballots = tx.keeps_rule(
      "only a side changes its points, and not once they're submitted",
      edits_only_own_open_ballot(before, after, caller),
    )
    proved require kept_ballots

    kept_moves = tx.keeps_rule(
      "nobody acts for a side but that side",
      moves_only_own_side(before, after, caller),
    )
    proved require kept_moves

    kept_submissions = tx.keeps_rule(
      "the list never changes under submitted points",
      keeps_list_under_points(before, after),
    )
    proved require kept_submissions

    kept_sources = tx.keeps_rule(
      "a copy is of its mediator's own ended case, and always of the same one",
      copies_only_ended_cases(before, after, caller),
    )
    proved require kept_sources

    kept_carrying = tx.keeps_rule(
      "carried points only change when a list is first sent",
      carries_only_at_first_sending(before, after),
    )
    proved require kept_carrying

    kept_owners = tx.keeps_rule(
      "a side starts with just the points that the same person had in the copied case",
      carries_own_points(before, after),
    )
    proved require kept_owners

    kept_timing = tx.keeps_rule(
      "there's a settlement as soon as both have submitted",
      settles_at_once(before, after),
    )
    proved require kept_timing

    kept_lock = tx.keeps_rule("a settlement never changes", keeps_settlements(before, after))
    proved require kept_lock

    kept_equality =
      tx.keeps_rule("a settlement gives both sides equal points", settles_equally(before, after))
    proved require kept_equality

    kept_method = tx.keeps_rule(
      "a settlement is the one that the method gives for its points",
      settles_by_method(before, after),
    )
    proved require kept_method

    kept_answers = tx.keeps_rule(
      "an answer is to a settlement that's on offer, and is final unless new terms follow",
      answers_once(before, after),
    )
    proved require kept_answers

    kept_proposals =
      tx.keeps_rule("proposals are only added, one at a time", only_adds_proposals(before, after))
    proved require kept_proposals

    kept_proposers = tx.keeps_rule(
      "terms are the caller's own, and are for a divided issue that's on offer",
      proposes_only_on_offer(before, after, caller, tx.now),
    )
    proved require kept_proposers

    kept_terms = tx.keeps_rule(
      "the terms never change under an acceptance",
      keeps_terms_under_acceptances(before, after),
    )
    proved require kept_terms

    kept_acceptances =
      tx.keeps_rule("no side undoes its own acceptance", binds_own_acceptance(before, after))
    proved require kept_acceptances

    kept_parts = tx.keeps_rule(
      "the parts add up to the whole, and each is near its share and more than nothing",
      divides_by_shares(before, after),
    )
    proved require kept_parts

    kept_ending = tx.keeps_rule(
      "a case that has ended never changes, and nor do its points",
      keeps_ended_cases(before, after),
    )
    proved require kept_ending

    kept_history = tx.keeps_rule(
      "the history is never rewritten",
      after.events.all_old_rows(before.events, _ => false),
    )
    proved require kept_history

    kept_draft_limit = tx.keeps_rule(
      "a new case is one of at most 50 drafts that its mediator has",
      adds_few_cases(before, after),
    )
    proved require kept_draft_limit

    kept_step_limit = tx.keeps_rule(
      "a new step is one of at most 200 that the caller has taken today",
      adds_few_steps(before, after, tx.user_id, tx.now),
    )
    proved require kept_step_limit

    kept_proposal_limit = tx.keeps_rule(
      "a new proposal is one of at most 10 that its maker has in the case",
      adds_few_proposals(before, after),
    )
    proved require kept_proposal_limit

    // No mutation trips the guards below.
    if not tx.skips_proof {
      proved require if before.is_valid() { after.is_valid() }
    }
  }

  // A start also runs these on the rows that another release saved, so every State is valid.
  fn invariants(before: State, after: State, edit checks: saved_state.Checks) {
    are_full = all_touched_cases(before, after, (id, case) => after.has_full_submissions(id, case))
    checks.guard_rule("a side that has submitted has spread exactly 100 points", are_full)

    are_from_ballots =
      all_touched_cases(before, after, (id, case) => after.is_settled_from_ballots(id, case))
    checks.guard_rule(
      "a settlement comes from the 100 points that each side submitted",
      are_from_ballots,
    )

    // At a start, `before` is empty. This repeats those two tests in a way that a proof can follow.
    starts_valid = before.cases.size() > 0 or after.has_only_valid_cases()
    checks.guard_rule("every case fits its ballots", starts_valid)
    proved require if before.is_valid() and starts_valid and checks.have_passed() {
      after.is_valid()
    }
  }
}
