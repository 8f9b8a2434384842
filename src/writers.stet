// How other modules save people, cases and steps. ballots.stet saves the points.
part of state

pub fn State.add_person(edit self, id: Str, take person: Person) { @people.insert(id, person) }

pub fn State.add_case(edit self, id: Str, take case: Case) {
  if @cases.count_by(it => it.drafter, "{case.mediator.email}") >= max_drafts {
    fail calls.invalid("You can have up to {max_drafts} drafts. Send or delete one first.")
  }

  @cases.insert(id, case)
}

pub fn State.remove_case(edit self, seat: Seat) { @cases.remove(seat.case_id) }

pub fn State.save_case(edit self, seat: Seat, take case: Case) {
  claim if (old self).is_valid() and (old self).fits_ballots(seat.case_id, old case) { @is_valid() }

  @cases.put(seat.case_id, case)
}

pub fn State.add_event(edit self, seat: Seat, id: Str, take event: Event) {
  taken = @events.count_by(it => it.doer_and_day, (event.user_id, time.date(event.at)))
  if taken >= max_steps_a_day {
    fail calls.invalid(
      "You can take up to {max_steps_a_day} steps a day in your cases. Try again tomorrow."
    )
  }

  @events.insert((seat.case_id, id), event)
}
