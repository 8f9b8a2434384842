// The mediator's list of what the two sides disagree about.
import calls { Edit, Seen }
import server/backend { Tx, User }
import ../share/plain_text { check_plain, key_of }
import ./limits { max_issues }
import ./mediation { Case, Issue, Wording }
import ./state { Seat, State }

// allow(mass-assignment): The mediator writes all of the wording.
export mutation add(user: User, edit db: State, edit tx: Tx, id: Text, wording: Wording) {
  seat = db.seat_to(:write, user, id)
  if seat.case.issues.size >= max_issues {
    fail calls.invalid("A list can have up to {max_issues} issues. Try joining two small ones.")
  }

  check_title(wording.title, seat.case.issues)
  save_list(edit db, seat, seat.case.issues + [Issue { id: tx.new_id(), wording }])
}

// allow(mass-assignment): The mediator writes all of the wording.
export mutation reword(
  user: User,
  edit db: State,
  id: Text,
  issue_id: Text,
  change: Edit<Wording>,
) -> Wording {
  seat = db.seat_to(:write, user, id)
  var list = seat.case.issues
  position = position_of(list, issue_id)
  wording = change.over(list[position].wording)
  if wording.title != list[position].wording.title {
    check_title(wording.title, list.filter(issue => issue.id != issue_id))
  }

  list[position].wording = wording
  save_list(edit db, seat, list)
  wording
}

// allow(mass-assignment): The issue is only compared.
export mutation remove(user: User, edit db: State, id: Text, seen: Seen<Issue>) {
  seat = db.seat_to(:write, user, id)
  var list = seat.case.issues
  position = position_of(list, seen.value.id)
  seen.check_unchanged(list.remove(position))
  save_list(edit db, seat, list)
}

// Puts an issue just before another, or else last.
export mutation move(user: User, edit db: State, id: Text, issue_id: Text, before: Text?) {
  seat = db.seat_to(:write, user, id)
  var list = seat.case.issues
  moved = list.remove(position_of(list, issue_id))
  position = if before is some(next_id) { position_of(list, next_id) } else { list.size }
  list.insert(position, moved)
  save_list(edit db, seat, list)
}

fn position_of(list: [Issue], issue_id: Str) -> Size {
  list.find_where(issue => issue.id == issue_id)
    else fail calls.not_found("That issue is no longer on the list.")
}

// Only a new title is checked, so that an older list can still be edited and sent.
fn check_title(title: Str, others: [Issue]) {
  check_plain("A title", title)
  key = key_of(title)
  if others.any(issue => key_of(issue.wording.title) == key) {
    fail calls.invalid("The list already has an issue with that title.")
  }
}

fn save_list(edit db: State, seat: Seat, take list: List<Issue>) {
  db.save_case(seat, Case { ..seat.case, issues: list, revision: seat.case.revision + 1 })
}
