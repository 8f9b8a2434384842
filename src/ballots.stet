// Where each side's points are kept. They're in `ballots` once the side has saved or submitted any
// in that case. Until then, a side of a copy has whatever `carry_points` put in `carried`.
part of state

// The points that a side has in a case just now, unopened.
fn State.stored_points(self, case_id: Str, side: Side) -> Private<Ballot>? {
  @ballots.get((case_id, side.name)) else @carried.get((case_id, side.name))
}

// ## Saving and carrying

pub fn State.save_ballot(edit self, seat: Seat, take ballot: Ballot) {
  @ballots.put((seat.case_id, seat.side().name), Private(seat.user_id, ballot))
}

// Gives each side of a copy the points that they had in the ended case, without opening them.
pub fn State.carry_points(edit self, seat: Seat) {
  source_id = seat.case.source_id else return
  sides = seat.case.details.sides
  (first, second) = (@points_of(sides.first, source_id), @points_of(sides.second, source_id))
  if first is some(stored) { @carried.put((seat.case_id, Side.first.name), stored) }
  if second is some(stored) { @carried.put((seat.case_id, Side.second.name), stored) }
}

// The mediator may have renamed, swapped or replaced a copy's sides, so this goes by the address.
fn State.points_of(self, person: Person, ended_id: Str) -> Private<Ballot>? {
  sides = (@cases.get(ended_id) else panic("a case that has ended stays")).details.sides
  if person.email == sides.first.email { return @stored_points(ended_id, :first) }
  if person.email == sides.second.email { return @stored_points(ended_id, :second) }
  none
}

// ## Reading
// `own_ballot` and `revealed_ballots` are the only ways for a call to look inside a ballot, as
// main.stet claims.

pub fn State.own_ballot(self, seat: Seat) -> Ballot {
  :side(side) = seat.role else return Ballot {}
  stored = @stored_points(seat.case_id, side) else return Ballot {}
  stored.read(private_rows.read_as(seat.user_id)) else panic("a side is always the same person")
}

pub fn State.has_own_ballot(self, seat: Seat) -> Bool {
  seat.role is :side(side) and @ballots.has((seat.case_id, side.name))
}

pub fn State.revealed_ballots(self, case_id: Str) -> Pair<Ballot>? {
  claim if result is not none {
    @cases.get(case_id) is some(saved)
      and every side: Side { saved.progress.of(side) is not :weighing }
  }

  if not (try @cases.get(case_id)).have_both_submitted() { return none }
  first = try @ballots.get((case_id, Side.first.name))
  second = try @ballots.get((case_id, Side.second.name))
  Pair {
    first: try first.read(private_rows.read_as(first.owner)),
    second: try second.read(private_rows.read_as(second.owner)),
  }
}
