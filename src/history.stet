// Who has done what in a case, and when. Saving unfinished points is private, so it isn't here.
import server/backend { Tx, User }
import ./case_mail
import ./mediation { Case, Deed, Event }
import ./state { Seat, State }

pub data Entry { at: Moment, name: Text, deed: Deed }

const entries_shown = 20

// Gives the newest first.
export query recent(user: User, db: State, id: Text) -> List<Entry> {
  seat = db.seat(user, id)
  db.latest_events(seat, entries_shown)
    .map(event => Entry { at: event.at, name: seat.case.person(event.role).name, deed: event.deed })
}

// Saves a case that the person in `seat` has moved on, records what they did, and tells the others.
pub fn advance(edit db: State, edit tx: Tx, seat: Seat, deed: Deed, take case: Case) {
  claim if succeeds and (old db).is_valid() and (old db).fits_ballots(seat.case_id, old case) {
    db.is_valid()
  }

  db.add_event(seat, tx.new_id(), Event { at: tx.now, user_id: tx.user_id, role: seat.role, deed })
  if case.stage() != seat.case.stage() or deed is :proposed_terms {
    case_mail.announce(edit tx, seat, deed, case.stage())
  }

  db.save_case(seat, case)
}
