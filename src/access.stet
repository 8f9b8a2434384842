// Who may see and do what. Queries and mutations get their rows from these functions, and don't
// test the caller themselves.
part of state

// A person's place at the table in one case. Only this module can make one, so holding one shows
// that the caller may see that case.
pub check Seat {
  pub readonly case_id: Text,
  pub readonly case: Case,
  pub readonly role: Role,
  user_id: Text,
}

pub fn State.person(self, user: User) -> Person {
  @people.get(user.id) else panic("joining saves a person")
}

fn State.find_seat(self, user: User, case_id: Str) -> Seat? {
  claim if result is some(found) {
    @cases.get(case_id) == found.case
      and @people.get(user.id)?.email == match found.role {
        :mediator => found.case.mediator.email
        :side(side) => found.case.details.sides.of(side).email
      }
  }

  claim if result is some(found) and found.case.list_status is :draft { found.role is :mediator }

  case = try @cases.get(case_id)
  role = try case.role_of(@person(user).email)
  if role is not :mediator and case.list_status is :draft { return none }
  Seat { case_id, case, role, user_id: user.id }
}

// A seat holds a whole case, and a person may be in any number, so `keep` is given one at a time.
pub inline fn State.map_seats<T: Owned>(self, user: User, keep: fn(Seat) -> T) -> List<T> {
  ids = @cases.all_with_key(it => it.reader, "{@person(user).email}").keys()
  ids.filter_map(id => some(keep(try @find_seat(user, id))))
}

// A stranger gets the same answer as they would if there were no such case.
pub fn State.seat(self, user: User, case_id: Str) -> Seat {
  @find_seat(user, case_id)
    else fail calls.not_found("That case isn't one of yours, or it has been deleted.")
}

// Returns the user's seat if they may do `action` now. Otherwise the page shows why they may not.
pub fn State.seat_to(self, action: Action, user: User, case_id: Str) -> Seat {
  seat = @seat(user, case_id)
  if refusal(action, seat.role, seat.case) is some(error) { fail error }
  seat
}

// Refuses a side that has already submitted or accepted. This comes after `seat_to` and any check
// for a screen that's behind, and taking points back does without it.
pub fn Seat.check_not_repeating(self, action: Action) {
  :side(side) = @role else return
  if repeat_refusal(action, @case.progress.of(side)) is some(reason) { fail calls.invalid(reason) }
}

// What `seat_to` lets through. The page offers these, less any that `repeat_refusal` turns down, so
// it can't disagree with the server.
pub fn Seat.allowed(self) -> List<Action> {
  Action.all.filter(action => refusal(action, @role, @case) is none)
}

pub fn Seat.side(self) -> Side {
  :side(side) = @role else fail calls.forbidden("A mediator has no points.")
  side
}

// The sides of a copy can be changed, so this is none for someone who wasn't in the earlier case.
pub fn State.earlier_seat(self, user: User, seat: Seat) -> Seat? {
  @find_seat(user, try seat.case.earlier_id)
}

pub fn State.latest_events(self, seat: Seat, count: Size) -> List<Event> {
  claim every event in result {
    any key: (Text, Text) { key.0 == seat.case_id and @events.row(key) == event }
  }

  @events.all().under(seat.case_id).reversed().limit(count).values()
}

pub fn State.lists_sent_since(self, user: User, start: Moment) -> Int {
  @events.all_with_key(it => it.list_sender, user.id).values().count(event => event.at > start)
}
