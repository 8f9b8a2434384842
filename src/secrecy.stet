// Proves who can see a case, and that one side's points make no difference to what anyone else is
// sent until both have submitted. Nothing calls these functions.
import calls { Seen }
import server/backend { Tx, User }
import ../share/sides { Side }
import ./cases { Standing }
import ./decisions
import ./history
import ./points { Line }
import ./state { State }

// A case and its history are shown to everyone who is in it, and to nobody else.
pub fn only_its_people_see_a_case(db: State, reader: User, id: Text) -> ProofOnly<Bool>
    fails nothing {
  claim result

  sees_case = outcome(() => cases.one(reader, db, id)) is :replied(_)
  sees_history = outcome(() => history.recent(reader, db, id)) is :replied(_)
  listed = cases.mine(reader, db) catch _ { return proof_only(false) }
  proof_only(
    sees_case == db.may_see(reader, id)
      and sees_history == sees_case
      and every summary in listed { db.may_see(reader, summary.id) }
  )
}

// The first side to submit leaves its points nowhere but in its ballot. `points.save` claims the
// same of unfinished points. A refused call saves nothing.
// allow(lost-edit): The copies are only compared.
pub fn submitted_points_stay_in_ballot(
  db: State,
  tx: Tx,
  owner: User,
  seen: Seen<Standing>,
  lines: (List<Line>, List<Line>),
) -> ProofOnly<Bool> fails nothing {
  claim result

  seat = db.seat(owner, seen.value.id) catch _ { return proof_only(true) }
  :side(side) = seat.role else return proof_only(true)
  if seat.case.progress.of(side.other()) is not :weighing { return proof_only(true) }

  var one = copy db, another = copy db, one_tx = copy tx, another_tx = copy tx
  points.submit(owner, edit one, edit one_tx, seen, lines.0) catch _ { return proof_only(true) }
  points.submit(owner, edit another, edit another_tx, seen, lines.1) catch _ {
    return proof_only(true)
  }

  proof_only(one.differs_only_in_ballot(another, seen.value.id, side))
}

// This starts from any two States at all, so it covers points that were saved, submitted, taken
// back, kept through a revised list, carried over, or left in a case that was closed or started
// again. Add each new query about cases to it.
pub fn ballot_changes_no_reply(
  one: State,
  another: State,
  id: Text,
  side: Side,
  reader: User,
  asked_id: Text,
  lines: List<Line>,
) -> ProofOnly<Bool> fails nothing {
  claim result

  same_case = replies_alike(one, another, db => cases.one(reader, db, asked_id))
  same_list = replies_alike(one, another, db => cases.mine(reader, db))
  same_history = replies_alike(one, another, db => history.recent(reader, db, asked_id))
  same_after_saving = replies_alike(one, another, db => {
    var saved = copy db

    // allow(lost-edit): The copy is only read back.
    points.save(reader, edit saved, asked_id, lines)
    cases.one(reader, saved, asked_id)
  })

  proof_only(
    if one.differs_only_in_points(another, id, side) and not one.is_side(reader, id, side) {
      same_case and same_list and same_history and same_after_saving
    }
  )
}

// Whoever the mediator makes the sides of a copy, sending it shows one person's points to nobody
// else, or even whether there were any. `decisions.send` claims that a refusal can't tell either.
// allow(lost-edit): The copies are only read back.
pub fn sending_shows_no_points(
  one: State,
  another: State,
  id: Text,
  side: Side,
  tx: Tx,
  mediator: User,
  seen: Seen<Standing>,
  reader: User,
) -> ProofOnly<Bool> fails nothing {
  claim result

  var sent = copy one, other_sent = copy another, one_tx = copy tx, other_tx = copy tx
  decisions.send(mediator, edit sent, edit one_tx, seen) catch _ { return proof_only(true) }
  decisions.send(mediator, edit other_sent, edit other_tx, seen) catch _ { return proof_only(true) }

  spec is_hidden =
    one.differs_only_in_points(another, id, side) and not one.is_side(reader, id, side)
  prove if is_hidden { sent.has_same_points_for(other_sent, reader, seen.value.id) }
  same_case = replies_alike(sent, other_sent, db => cases.one(reader, db, seen.value.id))
  proof_only(if is_hidden { same_case })
}

inline fn replies_alike<T, E>(
  one: State,
  another: State,
  call: fn(State) -> T fails E,
) -> ProofOnly<Bool> {
  (reply, other_reply) = (outcome(() => call(one)), outcome(() => call(another)))
  proof_only(identical(reply, other_reply))
}

// A refusal could give something away too.
type Outcome<T, E> = replied(T) | refused(E)

fn outcome<T, E>(call: fn() -> T fails E) -> Outcome<T, E> {
  :replied(call() catch failure { return :refused(failure) })
}
