// The mediator's decisions about a case.
import calls { Seen }
import server/backend { Tx, User }
import ../share/actions { Action }
import ../share/progress { Progress }
import ../share/sides { Pair }
import ./cases { Standing }
import ./history
import ./limits { max_sendings_a_day }
import ./mediation { Case }
import ./state { Seat, State }

export mutation send(user: User, edit db: State, edit tx: Tx, seen: Seen<Standing>) {
  // So a refusal can't tell the mediator whether a side had any points.
  claim if fails { State.carry_points never called }

  seat = deciding(db, :send, user, seen)
  if seat.case.issues.size < 2 {
    fail calls.invalid("Write down at least two issues, so that there's something to trade.")
  }

  if db.lists_sent_since(user, tx.now - 24h) >= max_sendings_a_day {
    fail calls.invalid("You can send lists {max_sendings_a_day} times a day. Try again tomorrow.")
  }

  history.advance(edit db, edit tx, seat, :sent_list, Case { ..seat.case, list_status: :sent })

  // Until now, the mediator could still change who the sides are.
  if seat.case.list_status is :draft { db.carry_points(seat) }
}

export mutation revise(user: User, edit db: State, edit tx: Tx, seen: Seen<Standing>) {
  seat = deciding(db, :revise, user, seen)
  progress = Pair<Progress> { first: :weighing, second: :weighing }
  history.advance(edit db, edit tx, seat, :took_list_back, Case {
    ..seat.case,
    list_status: :revising,
    progress,
  })
}

export mutation close(user: User, edit db: State, edit tx: Tx, seen: Seen<Standing>) {
  seat = deciding(db, :close, user, seen)
  history.advance(edit db, edit tx, seat, :closed, Case { ..seat.case, is_closed: true })
}

export mutation delete(user: User, edit db: State, seen: Seen<Standing>) {
  db.remove_case(deciding(db, :delete, user, seen))
}

// An ended case stays as it is, so a second try is a new draft with a copy of its list. Returns the
// draft's id.
export mutation start_again(user: User, edit db: State, edit tx: Tx, id: Text) -> Text {
  ended = db.seat_to(:start_again, user, id).case
  earlier_id: Text? = if ended.settlement is none { ended.earlier_id } else { id }
  new_id = tx.new_id()
  db.add_case(new_id, Case {
    mediator: ended.mediator,
    details: ended.details,
    issues: ended.issues,
    proposals: [],
    earlier_id,
    source_id: id,
  })

  new_id
}

fn deciding(db: State, action: Action, user: User, seen: Seen<Standing>) -> Seat {
  seat = db.seat_to(action, user, seen.value.id)
  seen.check_unchanged(Standing(seat))
  seat
}
