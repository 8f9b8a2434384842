// A side's answer to the settlement. That never changes, so an answer can't be to an old one.
import calls
import server/backend { Tx, User }
import ./history
import ./mediation { Deed, Note, Progress }
import ./state { State }

export mutation accept(user: User, edit db: State, edit tx: Tx, id: Text) {
  answer(edit db, edit tx, user, id, :accepted)
}

export mutation decline(user: User, edit db: State, edit tx: Tx, id: Text, reason: Note) {
  answer(edit db, edit tx, user, id, :declined(reason))
}

fn answer(edit db: State, edit tx: Tx, user: User, id: Str, take progress: Progress) {
  seat = db.seat_to(:answer, user, id)
  var case = seat.case
  if case.progress.of(seat.side()) is :accepted {
    fail calls.invalid("You've already accepted, and an answer is final.")
  }

  deed: Deed = if progress is :accepted { :accepted } else { :declined }
  case.progress.set(seat.side(), progress)
  history.advance(edit db, edit tx, seat, deed, case)
}
