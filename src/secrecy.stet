// Proves that one side's points make no difference to what anyone else is shown of a case, until
// both have submitted. Nothing calls these functions.
import calls { Seen }
import server/backend { Tx, User }
import ./cases { CaseView, Standing }
import ./points { Line }
import ./state { State }

pub fn saving_shows_nothing(
  edit db: State,
  owner: User,
  id: Text,
  lines: List<Line>,
  reader: User,
  asked_id: Text,
) -> Bool fails nothing {
  claim result

  if db.person(reader).email == db.person(owner).email { return true }
  before = reply_to(reader, db, asked_id)
  points.save(owner, edit db, id, lines) catch _ { return true }
  before == reply_to(reader, db, asked_id)
}

// This submits different points to two copies of the State. A refused call saves nothing.
pub fn submitting_shows_no_points(
  db: State,
  edit tx: Tx,
  owner: User,
  seen: Seen<Standing>,
  lines: (List<Line>, List<Line>),
  reader: User,
  asked_id: Text,
) -> Bool fails nothing {
  claim result

  if db.person(reader).email == db.person(owner).email { return true }
  seat = db.seat(owner, seen.value.id) catch _ { return true }
  if seat.role is :side(side) and seat.case.progress.of(side.other()) is not :weighing {
    return true
  }

  one = after_submitting(copy db, edit tx, owner, seen, lines.0) else return true
  another = after_submitting(copy db, edit tx, owner, seen, lines.1) else return true
  prove identical(one.person(reader), another.person(reader))
  prove one.has_same_case(another, asked_id)
  reply_to(reader, one, asked_id) == reply_to(reader, another, asked_id)
}

fn after_submitting(
  take db: State,
  edit tx: Tx,
  owner: User,
  seen: Seen<Standing>,
  lines: List<Line>,
) -> State? {
  points.submit(owner, edit db, edit tx, seen, lines) catch _ { return none }
  db
}

type Reply = shown(CaseView) | refused(Text) | failed

fn reply_to(reader: User, db: State, id: Text) -> Reply {
  case = cases.one(reader, db, id) catch failure {
    return match failure {
      calls.CallError(refusal) => :refused(refusal.message)
      else => :failed
    }
  }

  :shown(case)
}
