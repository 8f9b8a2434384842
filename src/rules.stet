// The tests behind the rules in rule_list.stet. Each compares the State before a change with the
// one after it. In `all_changes`, `was` is none for a row that's added, and `now` for one that's
// removed.
part of state

// ## People

fn only_adds_own_account(before: State, after: State, user_id: Str) -> Bool {
  after.people.all_changes(before.people, (id, was, _) => id == user_id and was is none)
}

fn opens_only_own_cases(before: State, after: State, caller: Email?) -> Bool {
  after.cases.all_new_values(before.cases, case => case.mediator, person => caller == person.email)
}

fn leaves_list_to_mediator(before: State, after: State, caller: Email?) -> Bool {
  after.cases.all_changes(before.cases, (_, was, now) => {
    earlier = was else return true
    if caller == earlier.mediator.email { return true }
    later = now else return false
    has_same_list(earlier, later)
  })
}

// Compares all that isn't the sides' to change.
fn has_same_list(earlier: Case, later: Case) -> Bool {
  // A new field won't compile until it's listed here.
  Case {
    mediator,
    details,
    issues,
    revision,
    list_status,
    is_closed,
    earlier_id,
    source_id,
    progress: _,
    settlement: _,
    proposals: _,
  } = earlier

  later.mediator == mediator
    and later.details == details
    and later.issues == issues
    and later.revision == revision
    and later.list_status == list_status
    and later.is_closed == is_closed
    and later.earlier_id == earlier_id
    and later.source_id == source_id
}

fn keeps_sent_cases(before: State, after: State) -> Bool {
  after.cases.all_changes(before.cases, (_, was, now) => {
    earlier = was else return true
    if earlier.list_status is :draft { return true }
    later = now else return false
    later.list_status is not :draft
      and later.mediator == earlier.mediator
      and later.details.sides == earlier.details.sides
  })
}

// Names that were the same already can't say whose want is whose.
fn keeps_wants_by_name(before: State, after: State) -> Bool {
  after.cases.all_changes(before.cases, (_, was, now) => {
    (some(earlier), some(later)) = (was, now) else return true
    (had, has) = (earlier.details.sides, later.details.sides)
    if later.details == earlier.details or is_namesake(had.first, had.second) { return true }
    later.issues.size == earlier.issues.size and every i, issue in earlier.issues {
      (wanted, wants) = (issue.wording.wants, later.issues[i].wording.wants)
      (not is_namesake(had.first, has.first) or wants.first == wanted.first)
        and (not is_namesake(had.first, has.second) or wants.second == wanted.first)
        and (not is_namesake(had.second, has.first) or wants.first == wanted.second)
        and (not is_namesake(had.second, has.second) or wants.second == wanted.second)
    }
  })
}

fn is_namesake(one: Person, another: Person) -> Bool { key_of(one.name) == key_of(another.name) }

// ## Text

// An older case may have other text, which can stay in it, and in its copies.
fn adds_only_plain_text(before: State, after: State) -> Bool {
  after.cases.all_changes(before.cases, (_, was, now) => {
    later = now else return true
    if was is some(earlier) { return adds_plain_text_to(earlier, later) }
    if later.source_id is some(id) and before.cases.get(id) is some(source) {
      return adds_plain_text_to(source, later)
    }

    Details { title, sides, background: _ } = later.details
    is_plain(title)
      and is_plain(sides.first.name)
      and is_plain(sides.second.name)
      and later.issues.all(issue => is_plain(issue.wording.title))
  })
}

fn adds_plain_text_to(earlier: Case, later: Case) -> Bool {
  names = later.details.names()
  (later.details.title == earlier.details.title or is_plain(later.details.title))
    and (names == earlier.details.names() or (is_plain(names.first) and is_plain(names.second)))
    and later.issues.all(issue => {
      is_plain(issue.wording.title)
        or earlier.issues.any(kept => kept.wording.title == issue.wording.title)
    })
}

fn proposes_plain_currencies(before: State, after: State) -> Bool {
  all_new_proposals(before, after, (made, _, _) => {
    currency = made.terms.money()?.currency else return true
    is_plain(currency) and not has_digit(currency)
  })
}

// ## Points

fn edits_only_own_open_ballot(before: State, after: State, caller: Email?) -> Bool {
  after.ballots.all_changes(before.ballots, ((case_id, side_name), _, _) => {
    case = before.cases.get(case_id) else return false
    side: Side = if side_name == Side.first.name { :first } else { :second }
    caller == case.details.sides.of(side).email and case.progress.of(side) is :weighing
  })
}

// Taking the list back is the one way that the mediator can undo a submission. `answers_once` says
// when an acceptance may lapse.
fn moves_only_own_side(before: State, after: State, caller: Email?) -> Bool {
  after.cases.all_changes(before.cases, (_, was, now) => {
    case = now else return true
    if caller == case.mediator.email and case.list_status is :revising { return true }
    Side.all.all(side => {
      caller == case.details.sides.of(side).email
        or case.progress.of(side) == (was?.progress.of(side) else :weighing)
        or (was?.progress.of(side) == :accepted and case.progress.of(side) is :lapsed)
    })
  })
}

fn keeps_list_under_points(before: State, after: State) -> Bool {
  after.cases.all_changes(before.cases, (_, was, now) => {
    case = now else return true
    (was?.issues == case.issues and was?.details == case.details)
      or (case.progress.first is :weighing and case.progress.second is :weighing)
  })
}

// ## Copies

fn copies_only_ended_cases(before: State, after: State, caller: Email?) -> Bool {
  after.cases.all_changes(before.cases, (_, was, now) => {
    later = now else return true
    if was is some(earlier) { return later.source_id == earlier.source_id }
    source = before.cases.get(later.source_id else return true) else return false
    caller == source.mediator.email and has_ended(source)
  })
}

// This also limits the table to two rows for each list that's sent.
fn carries_only_at_first_sending(before: State, after: State) -> Bool {
  after.carried.all_changes(before.carried, ((case_id, side_name), _, _) => {
    before.cases.get(case_id)?.list_status == :draft
      and after.cases.get(case_id)?.list_status == :sent
      and (side_name == Side.first.name or side_name == Side.second.name)
  })
}

// Someone who had no points is given none, and by the rule above a draft has none already.
fn carries_own_points(before: State, after: State) -> Bool {
  after.cases.all_changes(before.cases, (id, was, now) => {
    (some(earlier), some(later)) = (was, now) else return true
    if earlier.list_status is not :draft or later.list_status is :draft { return true }
    Side.all.all(side => {
      key = (id, side.name)
      had = points_in(before, later.source_id, later.details.sides.of(side).email)
      after.carried.get(key) == (had else before.carried.get(key))
    })
  })
}

// This doesn't call `points_of`, or a mistake there would change the rule along with the code.
fn points_in(db: State, case_id: Text?, address: Email) -> Private<Ballot>? {
  id = try case_id
  sides = (try db.cases.get(id)).details.sides
  if address != sides.first.email and address != sides.second.email { return none }
  side: Side = if address == sides.first.email { :first } else { :second }
  if db.ballots.has((id, side.name)) { return db.ballots.get((id, side.name)) }
  db.carried.get((id, side.name))
}

// ## Settlements

fn settles_at_once(before: State, after: State) -> Bool {
  after.cases.all_new_values(
    before.cases,
    case => case.have_both_submitted() and case.settlement is none,
    is_overdue => not is_overdue,
  )
}

fn keeps_settlements(before: State, after: State) -> Bool {
  after.cases.all_changes(before.cases, (_, was, now) => {
    case = was else return true
    case.settlement is none or (now?.settlement == case.settlement and now?.details == case.details)
  })
}

fn settles_equally(before: State, after: State) -> Bool {
  after.cases.all_new_values(
    before.cases,
    case => case.settlement,
    saved => saved?.score(:first) == saved?.score(:second),
  )
}

// This only tests a new settlement, so an older one can still be answered if the method changes.
fn settles_by_method(before: State, after: State) -> Bool {
  after.cases.all_new_values(
    before.cases,
    case => case.settlement,
    saved => {
      settlement = saved else return true
      settlement == settle(settlement.awards.map(award => award.bid))
    },
  )
}

// ## Answers

fn answers_once(before: State, after: State) -> Bool {
  after.cases.all_changes(before.cases, (_, was, now) => {
    (some(earlier), some(later)) = (was, now) else return true
    is_on_offer = earlier.have_both_submitted() and not earlier.is_closed
    Side.all.all(side => match (earlier.progress.of(side), later.progress.of(side)) {
      (:weighing | :submitted, :weighing | :submitted) => true
      (:submitted | :lapsed, :accepted | :declined(_)) => is_on_offer
      (:accepted, :lapsed) => later.proposals.size > earlier.proposals.size
      (from, to) => from == to
    })
  })
}

// ## Terms

fn only_adds_proposals(before: State, after: State) -> Bool {
  after.cases.all_changes(before.cases, (_, was, now) => {
    later = now else return true
    earlier = was else return later.proposals.is_empty()
    count = earlier.proposals.size
    count <= later.proposals.size <= count + 1 and later.proposals[..count] == earlier.proposals
  })
}

// Tests each proposal that's been added, with its case as it was and as it is.
inline fn all_new_proposals(
  before: State,
  after: State,
  holds: fn(Proposal, Case, Case) -> Bool,
) -> Bool {
  after.cases.all_changes(before.cases, (_, was, now) => {
    (some(earlier), some(later)) = (was, now) else return true
    later.proposals.size <= earlier.proposals.size
      or holds(later.proposals[later.proposals.size - 1], earlier, later)
  })
}

fn proposes_only_on_offer(before: State, after: State, caller: Email?, now: Moment) -> Bool {
  all_new_proposals(before, after, (made, earlier, _) => {
    caller == earlier.person(made.role).email
      and made.at == now
      and earlier.settlement?.division is not none
      and not has_ended(earlier)
  })
}

// So whoever stands as having accepted did so with the case's latest terms already in it.
fn keeps_terms_under_acceptances(before: State, after: State) -> Bool {
  after.cases.all_changes(before.cases, (_, was, now) => {
    case = now else return true
    was?.proposals == case.proposals
      or (case.progress.first is not :accepted and case.progress.second is not :accepted)
  })
}

// `answers_once` lets nothing but a proposal undo an acceptance.
fn binds_own_acceptance(before: State, after: State) -> Bool {
  all_new_proposals(before, after, (made, earlier, _) => {
    :side(side) = made.role else return true
    earlier.progress.of(side) is not :accepted
  })
}

// This doesn't call `Terms.parts`, or a mistake there would change the rule along with the code.
fn divides_by_shares(before: State, after: State) -> Bool {
  all_new_proposals(before, after, (made, _, later) => {
    whole: Int = match made.terms {
      :buy_out(buy_out) => buy_out.value.amount.hundredths
      :split(split) => split.sum.amount.hundredths
      :turns(turns) => turns.days
      :words(_) => return made.parts is none
    }

    (some(parts), some(settled)) = (made.parts, later.settlement) else return false
    division = settled.division else return false
    holder = settled.awards.get(division.position)?.holder else return false

    // If they add up, the holder's part is just as far from its share as the other's is.
    given = parts.of(holder.other())
    0 < given < whole
      and parts.of(holder) == whole - given
      and 2 * (given * division.parts - whole * division.given).abs() <= division.parts
  })
}

// ## Endings

// If a closed case could be reopened or submitted to, that would reveal a lone side's points.
fn keeps_ended_cases(before: State, after: State) -> Bool {
  after.cases.all_old_rows(before.cases, case => not has_ended(case))
    and after.ballots.all_changes(before.ballots, ((case_id, _), _, _) => {
      before.cases.get(case_id) is some(case) and not has_ended(case)
    })
}

// This doesn't call `Case.stage`, or a mistake there would change the rule along with the code.
fn has_ended(case: Case) -> Bool {
  case.is_closed
    or (case.progress.first, case.progress.second) is (:accepted, :accepted)
      | (:declined(_), _)
      | (_, :declined(_))
}

// ## History

fn keeps_history(before: State, after: State) -> Bool {
  after.events.all_old_rows(before.events, _ => false)
}

// ## Room
// Anyone can join, so each table that one account can add to needs a limit.

// This only tests a new case, so a mediator who has more drafts from before can still work on them.
fn adds_few_cases(before: State, after: State) -> Bool {
  after.cases.all_changes(before.cases, (_, was, now) => {
    (none, some(case)) = (was, now) else return true
    case.list_status is :draft
      and after.cases.count_by(it => it.drafter, "{case.mediator.email}") <= 50
  })
}

fn adds_few_steps(before: State, after: State, user_id: Str, now: Moment) -> Bool {
  after.events.all_changes(before.events, (_, _, added) => {
    event = added else return true
    event.user_id == user_id
      and event.at == now
      and after.events.count_by(it => it.doer_and_day, (event.user_id, time.date(now))) <= 200
  })
}

fn adds_few_proposals(before: State, after: State) -> Bool {
  all_new_proposals(before, after, (made, _, later) => {
    later.proposals.count(other => other.role == made.role) <= 10
  })
}
