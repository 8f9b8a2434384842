// Opening a case, and reading one's own.
import calls { Edit, Seen }
import server/backend { Tx, User }
import ../share/actions { Action }
import ../share/plain_text { check_plain }
import ../share/progress { Progress }
import ../share/settlement { Points, Settlement }
import ../share/sides { Pair, Side, have_changed_sides }
import ./mediation { Case, Details, Issue, Person, Proposal, Role, Stage }
import ./refusals { proposal_refusal }
import ./state { Seat, State }

pub data Summary {
  key id: Text,
  title: Text,
  names: Pair<Text>,
  role: Role,
  stage: Stage,
  issue_count: Int,
  is_my_turn: Bool,
}

// What the mediator's decisions about a case depend on. The page passes it back in place of an id,
// so that a decision from a screen that's out of date is refused.
pub data Standing { id: Text, stage: Stage, revision: Int }

pub fn Standing.new(seat: Seat) -> Standing {
  Standing { id: seat.case_id, stage: seat.case.stage(), revision: seat.case.revision }
}

// What an answer or a proposal is a reply to. Proposals are only ever added, so their number says
// which terms the screen showed.
pub data Offer { id: Text, proposal_count: Int }

pub fn Offer.new(seat: Seat) -> Offer {
  Offer { id: seat.case_id, proposal_count: seat.case.proposals.size }
}

// Returns the user's seat if they may do `action` now, and have been shown the latest proposal.
pub fn replying(db: State, action: Action, user: User, seen: Seen<Offer>) -> Seat {
  seat = db.seat_to(action, user, seen.value.id)
  seen.check_unchanged(Offer(seat), message: "New terms have been proposed. Read them first.")
  seat
}

pub data CaseView {
  standing: Standing,
  offer: Offer,
  role: Role,
  mediator: Person,
  details: Details,
  names: Pair<Text>,
  name_keys: Pair<Text>,  // These spare the page from downloading Unicode's tables.
  issues: List<Issue>,
  progress: Pair<Progress>,
  my_points: List<Points>,   // These are in the list's order, and all 0 for the mediator.
  are_points_carried: Bool,  // They're from an earlier case, and haven't been changed or submitted.
  settlement: Settlement?,
  proposals: List<Proposal>,
  earlier_id: Text?,
  allowed: List<Action>,
  proposal_refusal: Text?,
}

export query one(user: User, db: State, id: Text) -> CaseView {
  seat = db.seat(user, id)
  Case { mediator, details, issues, progress, settlement, proposals, .. } = seat.case
  ballot = db.own_ballot(seat)
  my_points = issues.map(issue => ballot.points_for(issue))
  CaseView {
    standing: Standing(seat),
    offer: Offer(seat),
    role: seat.role,
    mediator,
    details,
    names: details.names(),
    name_keys: details.name_keys(),
    issues,
    progress,
    my_points,
    are_points_carried: my_points.sum() > 0 and not db.has_own_ballot(seat),
    settlement,
    proposals,
    earlier_id: db.earlier_seat(user, seat)?.case_id,
    allowed: seat.allowed(),
    proposal_refusal: proposal_refusal(seat.role, seat.case),
  }
}

export query mine(user: User, db: State) -> List<Summary> {
  db.map_seats(user, summarize).reversed()
}

fn summarize(seat: Seat) -> Summary {
  details = seat.case.details
  Summary {
    id: seat.case_id,
    title: details.title,
    names: details.names(),
    role: seat.role,
    stage: seat.case.stage(),
    issue_count: seat.case.issues.size,
    is_my_turn: seat.case.is_waiting_for(seat.role),
  }
}

// allow(mass-assignment): The mediator writes all of the details.
export mutation create(user: User, edit db: State, edit tx: Tx, details: Details) -> Text {
  mediator = db.person(user)
  check_plain("A title", details.title)
  check_addresses(mediator, details.sides)
  check_names(details)
  id = tx.new_id()
  db.add_case(id, Case { mediator, details })
  id
}

// allow(mass-assignment): The mediator writes all of the details.
export mutation describe(user: User, edit db: State, id: Text, change: Edit<Details>) -> Details {
  seat = db.seat_to(:write, user, id)
  details = change.over(seat.case.details)
  check_edit(seat.case, details)
  issues = with_wants_by_name(seat.case, details)
  db.save_case(seat, Case { ..seat.case, details, issues, revision: seat.case.revision + 1 })
  details
}

// Only text that's being changed is checked, so that an older case can still be finished.
fn check_edit(case: Case, edited: Details) {
  // No edit puts one name on both sides, where it would have both wants. The proof of
  // `keeps_wants_by_name` rests on this.
  claim if succeeds {
    keys = edited.name_keys()
    keys == case.details.name_keys() or keys.first != keys.second
  }

  if case.list_status is not :draft and edited.sides != case.details.sides {
    fail calls.invalid("The sides can't be changed once they've been sent the list.")
  }

  if edited.title != case.details.title { check_plain("A title", edited.title) }
  check_addresses(case.mediator, edited.sides)
  if edited.names() != case.details.names() { check_names(edited) }
}

// Wants are saved by side, but belong to a name, so they change places if the edit moves a name.
fn with_wants_by_name(case: Case, edited: Details) -> List<Issue> {
  (old_keys, keys) = (case.details.name_keys(), edited.name_keys())
  if not have_changed_sides(old_keys, keys) { return case.issues }
  case.issues.map(issue => issue.with_wants_swapped())
}

fn check_addresses(mediator: Person, people: Pair<Person>) {
  if Side.all.any(side => people.of(side).email == mediator.email) {
    fail calls.invalid("You're the mediator, so you can't be one of the sides too.")
  }

  if people.first.email == people.second.email {
    fail calls.invalid("Each side needs an email address of their own.")
  }
}

fn check_names(details: Details) {
  check_plain("A name", details.sides.first.name)
  check_plain("A name", details.sides.second.name)
  keys = details.name_keys()
  if keys.first == keys.second {
    fail calls.invalid("Give the sides different names, so that it's clear who gets what.")
  }
}
