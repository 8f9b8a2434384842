// A side's answer to the settlement, together with the latest terms.
import calls { Seen }
import server/backend { Tx, User }
import ../share/note { Note }
import ../share/progress { Progress }
import ./cases { Offer }
import ./history
import ./mediation { Deed }
import ./state { State }

export mutation accept(user: User, edit db: State, edit tx: Tx, seen: Seen<Offer>) {
  // The case is left with just the proposals that the side's screen showed.
  claim if succeeds {
    db.has_proposal_count(seen.value.id, seen.value.proposal_count)
  }

  answer(edit db, edit tx, user, seen, :accepted)
}

export mutation decline(user: User, edit db: State, edit tx: Tx, seen: Seen<Offer>, reason: Note) {
  claim if succeeds {
    db.has_proposal_count(seen.value.id, seen.value.proposal_count)
  }

  answer(edit db, edit tx, user, seen, :declined(reason))
}

fn answer(edit db: State, edit tx: Tx, user: User, seen: Seen<Offer>, take progress: Progress) {
  seat = cases.replying(db, :answer, user, seen)
  seat.check_not_repeating(:answer)
  var case = seat.case
  deed: Deed = if progress is :accepted { :accepted } else { :declined }
  case.progress.set(seat.side(), progress)
  history.advance(edit db, edit tx, seat, deed, case)
}
