// What the claims in secrecy.stet and in the mutations say about a State, since they can't name its
// tables. None of it runs, and it repeats the code on purpose, so that it can catch a slip there.
part of state

pub spec fn State.has_proposal_count(self, id: Text, count: Int) -> Bool {
  @cases.row(id)?.proposals.size == count
}

// The two States may hold any points, or none, for this side of this case. All else is the same.
pub spec fn State.differs_only_in_ballot(self, other: State, id: Text, side: Side) -> Bool {
  State { people, cases, ballots, carried, events } = self  // A new table has to be listed here.
  identical(
    (people, cases, carried, events),
    (other.people, other.cases, other.carried, other.events),
  )
    and every key: (Text, Text) {
      key == (id, side.name) or identical(ballots.row(key), other.ballots.row(key))
    }
}

// The same, but the points that were carried over for this side may differ too.
pub spec fn State.differs_only_in_points(self, other: State, id: Text, side: Side) -> Bool {
  State { people, cases, ballots, carried, events } = self  // A new table has to be listed here.
  identical((people, cases, events), (other.people, other.cases, other.events))
    and every key: (Text, Text) {
      key == (id, side.name)
        or (identical(ballots.row(key), other.ballots.row(key))
          and identical(carried.row(key), other.carried.row(key)))
    }
}

// The two States have the same people and cases, and the same points for this user in this case.
pub spec fn State.has_same_points_for(self, other: State, user: User, id: Text) -> Bool {
  identical((@people, @cases), (other.people, other.cases)) and every side: Side {
    key = (id, side.name)
    not @is_side(user, id, side)
      or (identical(@ballots.row(key), other.ballots.row(key))
        and identical(@carried.row(key), other.carried.row(key)))
  }
}

pub spec fn State.is_side(self, user: User, id: Text, side: Side) -> Bool {
  @cases.row(id) is some(case) and @people.row(user.id)?.email == case.details.sides.of(side).email
}

pub spec fn State.may_see(self, user: User, id: Text) -> Bool {
  case = @cases.row(id) else return false
  @people.row(user.id)?.email == case.mediator.email
    or (case.list_status is not :draft and any side: Side { @is_side(user, id, side) })
}
