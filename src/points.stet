// A side's 100 points: spreading them, submitting them, and taking them back.
import calls { Seen }
import server/backend { Tx, User }
import ../share/settlement { Bid, Points, points_each, settle }
import ../share/sides { Side }
import ./cases { Standing }
import ./history
import ./mediation { Ballot, Issue }
import ./state { State }

pub data Line { issue_id: Text, points: Points }

// Saves some unfinished points. The issues that have no line keep theirs.
export mutation save(user: User, edit db: State, id: Text, lines: List<Line>) {
  claim if succeeds {
    any side: Side {
      (old db).is_side(user, id, side) and db.differs_only_in_ballot(old db, id, side)
    }
  }

  seat = db.seat_to(:weigh, user, id)
  seat.check_not_repeating(:weigh)
  saved = db.own_ballot(seat)
  var ballot = filled_in(saved, seat.case.issues, lines)

  // Carried points stay marked as such until a number changes, and clearing a 0 doesn't count.
  if seat.case.issues.all(issue => ballot.points_for(issue) == saved.points_for(issue)) { return }

  // Otherwise the points for removed issues would pile up from one copy to the next.
  ballot.points.retain((issue_id, _) => seat.case.issues.any(issue => issue.id == issue_id))
  db.save_ballot(seat, ballot)
}

// The page sends all of the points that it shows, since another device may have saved different
// ones.
export mutation submit(
  user: User,
  edit db: State,
  edit tx: Tx,
  seen: Seen<Standing>,
  lines: List<Line>,
) {
  claim if succeeds and (old db).is_valid() { db.is_valid() }

  // A refusal saves nothing, so one that came after a look at the other side's points could give
  // them away without locking the caller's.
  claim if fails { State.revealed_ballots never called }

  seat = db.seat_to(:weigh, user, seen.value.id)
  seen.check_unchanged(Standing(seat), message: "The list has changed. Read it, and submit again.")
  seat.check_not_repeating(:weigh)
  ballot = filled_in(Ballot {}, seat.case.issues, lines)
  total = seat.case.issues.sum(issue => ballot.points_for(issue))
  if total != points_each {
    fail calls.invalid("Your points add up to {total}, and have to add up to {points_each}.")
  }

  db.save_ballot(seat, ballot)
  var case = seat.case
  case.progress.set(seat.side(), :submitted)
  prove if (old db).is_valid() { db.is_valid() }
  prove if (old db).is_valid() { db.fits_ballots(seat.case_id, case) }
  history.advance(edit db, edit tx, seat, :submitted, case)

  // The second submission makes the settlement, in the same transaction.
  if not case.have_both_submitted() { return }
  ballots = db.revealed_ballots(seat.case_id) else panic("submitting saves a ballot")
  case.settlement = settle(case.issues.map(issue => Bid {
    first: ballots.first.points_for(issue),
    second: ballots.second.points_for(issue),
  }))

  prove if (old db).is_valid() { db.is_valid() }
  prove if (old db).is_valid() { db.fits_ballots(seat.case_id, case) }
  db.save_case(seat, case)
}

export mutation take_back(user: User, edit db: State, edit tx: Tx, id: Text) {
  seat = db.seat_to(:weigh, user, id)
  var case = seat.case
  if case.progress.of(seat.side()) is :weighing { return }
  case.progress.set(seat.side(), :weighing)
  history.advance(edit db, edit tx, seat, :took_points_back, case)
}

fn filled_in(take ballot: Ballot, issues: [Issue], lines: [Line]) -> Ballot {
  for line in lines {
    if not issues.any(issue => issue.id == line.issue_id) {
      fail calls.invalid("That issue is no longer on the list.")
    }

    ballot.points[line.issue_id] = line.points
  }

  ballot
}
