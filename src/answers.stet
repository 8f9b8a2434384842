// A side's answer to the settlement. That never changes, so an answer can't be to an old one.
import calls
import server/backend { User }
import ./mediation { Note, Progress }
import ./state { State }

export mutation accept(user: User, edit db: State, id: Text) {
  answer(edit db, user, id, :accepted)
}

export mutation decline(user: User, edit db: State, id: Text, reason: Note) {
  answer(edit db, user, id, :declined(reason))
}

fn answer(edit db: State, user: User, id: Str, take progress: Progress) {
  seat = db.seat_to(:answer, user, id)
  var case = seat.case
  if case.progress.of(seat.side()) is :accepted {
    fail calls.invalid("You've already accepted, and an answer is final.")
  }

  case.progress.set(seat.side(), progress)
  db.save_case(seat, case)
}
