// The tests behind `State.invariants`, which say how a case and its ballots agree.
part of state

// This is proved of a new State, of every change, and of any rows that a start lets through.
pub spec fn State.is_valid(self) -> Bool {
  opaque

  every id: Text {
    if @cases.row(id) is some(case) { @fits_ballots(id, case) }
  }
}

pub spec fn State.fits_ballots(self, id: Text, case: Case) -> Bool {
  @has_full_submissions(id, case) and @is_settled_from_ballots(id, case)
}

pub proof fn new_state_is_valid() { claim State {}.is_valid() }

fn State.has_only_valid_cases(self) -> Bool {
  claim result == @is_valid()

  @cases.all()
    .to_list()
    .all(((id, case)) => @has_full_submissions(id, case) and @is_settled_from_ballots(id, case))
}

// Tests each case that has changed, or whose ballots have.
inline fn all_touched_cases(before: State, after: State, holds: fn(Text, Case) -> Bool) -> Bool {
  after.cases.all_changes(before.cases, (id, _, now) => holds(id, now else return true))
    and after.ballots.all_changes(
      before.ballots,
      ((id, _), _, _) => holds(id, after.cases.get(id) else return true),
    )
}

fn State.has_full_submissions(self, id: Text, case: Case) -> Bool {
  is_full_if_submitted(case, :first, @any_ballot(id, :first))
    and is_full_if_submitted(case, :second, @any_ballot(id, :second))
}

fn is_full_if_submitted(case: Case, side: Side, saved: Ballot?) -> Bool {
  if case.progress.of(side) is :weighing { return true }
  ballot = saved else return false
  case.issues.sum(issue => ballot.points_for(issue)) == 100
}

fn State.is_settled_from_ballots(self, id: Text, case: Case) -> Bool {
  is_settled_from(case, :first, @any_ballot(id, :first))
    and is_settled_from(case, :second, @any_ballot(id, :second))
}

fn is_settled_from(case: Case, side: Side, saved: Ballot?) -> Bool {
  settlement = case.settlement else return true
  ballot = saved else return false
  settlement.awards.size == case.issues.size and every i, issue in case.issues {
    settlement.awards[i].bid.of(side) == ballot.points_for(issue)
  }
}

// main.stet claims that no query or mutation calls this.
fn State.any_ballot(self, id: Text, side: Side) -> Ballot? {
  stored = try @ballots.get((id, side.name))
  stored.read(private_rows.read_as(stored.owner))
}

// `settle` only promises 50 each if both sides spread 100, and in a saved case they have.
pub proof fn saved_settlement_gives_half(db: State, id: Text, settlement: Settlement, side: Side) {
  require db.is_valid() and db.cases.row(id)?.settlement == settlement

  spec bids = settlement.awards.map(award => award.bid)
  claim if settlement == settle(bids) { settlement.score(side) >= 50 * settlement.parts() }
}
