// Who may see and do what. Queries and mutations get their rows from these functions, and don't
// test the caller themselves.
part of state

// A person's place at the table in one case. Only this module can make one, so holding one shows
// that the caller may see that case.
pub check Seat { pub readonly case_id: Text, pub readonly case: Case, pub readonly role: Role }

pub fn State.person(self, user: User) -> Person {
  @people.get(user.id) else panic("joining saves a person")
}

fn State.find_seat(self, user: User, case_id: Str) -> Seat? {
  case = try @cases.get(case_id)
  role = try case.role_of(@person(user).email)
  if role is not :mediator { return none }
  Seat { case_id, case, role }
}

pub fn State.seats(self, user: User) -> List<Seat> {
  ids = @cases.all_with_key(it => it.reader, "{@person(user).email}").keys()
  ids.filter_map(id => @find_seat(user, id))
}

// A stranger gets the same answer as they would if there were no such case.
pub fn State.seat(self, user: User, case_id: Str) -> Seat {
  @find_seat(user, case_id)
    else fail calls.not_found("That case isn't one of yours, or it has been deleted.")
}
