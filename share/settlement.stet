// The adjusted winner procedure of Brams and Taylor, which turns two sides' points into a
// settlement.
part fairness
part method

import json { Json }
import ./sides { Pair, Side }

pub const points_each = 100

pub type Points = Int where 0 <= it <= points_each, "Give a whole number from 0 to 100."

// The points that the two sides gave to one issue.
pub type Bid = Pair<Points>

// What becomes of one issue. It's first awarded to `winner`, and ends up with `holder`.
pub data Award { bid: Bid, winner: Side, holder: Side }
pub Award is Json

// The holder of the issue at this position hands `given` out of `parts` of it to the other side.
pub data Division { position: Size, given: Int, parts: Int }
  where 0 < given < parts <= 2 * points_each

pub Division is Json

// There's an award for each issue, in the list's order. `shifts` has the positions of those that
// changed hands whole, in the order that they did. There's only room for one division.
pub data Settlement { awards: List<Award>, shifts: List<Size> = [], division: Division? = none }
pub Settlement is Json

pub fn settle(bids: [Bid]) -> Settlement {
  claim result.awards.size == bids.size
  claim every i, award in result.awards { award.bid == bids[i] and award.went_to_higher_bid() }
  claim gives_ties_to_side_behind(bids, result.awards.map(award => award.winner))

  // Issues shift from the side that's ahead, most alike first, and the next in line is divided.
  claim result.lists_what_changed_hands()
  claim shifts_in_order(result.awards, result.shifts)
  claim if result.division is some(divided) {
    is_next_to_shift(result.awards, divided.position) and not result.shifts.has(divided.position)
  }

  claim result.score(:first) == result.score(:second)
  claim result.has_no_better_trade()

  // Nobody does worse than they would by cutting every issue in half.
  claim if every side: Side { bids.sum(bid => bid.of(side)) == 100 } {
    result.score(:first) >= 50 * result.parts()
  }

  claim terminates
  claim never panics

  var awards = first_awards(bids), shifts = List<Size>(), division: Division? = none
  leader = side_behind(awards).other()
  spec start = awards
  loop {
    invariant awards.size == bids.size
    invariant every i, award in awards { award.bid == bids[i] and award.went_to_higher_bid() }
    invariant points_held(awards, leader) >= points_held(awards, leader.other())
    invariant gives_ties_to_side_behind(bids, awards.map(award => award.winner))
    invariant keeps_its_best(awards, leader)
    invariant every position in shifts {
      position < start.size and start[position].winner == leader
    }

    invariant every step, position in shifts { not shifts[..step].has(position) }
    invariant awards == after_shifts(start, shifts)
    invariant shifts_in_order(start, shifts)

    gap = points_held(awards, leader) - points_held(awards, leader.other())
    if gap == 0 { break }

    // Shifting an issue closes the gap from both ends, so it counts for both sides' points.
    position = most_alike(awards, leader) else panic("a side that's ahead holds something of value")
    prove is_next_to_shift(awards, position)
    swing = awards[position].bid.first + awards[position].bid.second
    if swing > gap {
      division = Division { position, given: gap, parts: swing }
      break
    }

    prove is_due_whole(awards, position)
    awards[position].holder = leader.other()
    shifts.push(position)
  }

  prove every step, position in shifts {
    is_due_whole(after_shifts(awards, shifts[..step]), position)
  } by {
    replays_alike(start, shifts, shifts[..step])
  }

  settlement = Settlement { awards, shifts, division }
  proof scores_cover_the_list(bids, settlement, leader)
  settlement
}

// Gives each issue to whoever valued it more. Ties then go, in turn, to whoever is behind.
fn first_awards(bids: [Bid]) -> List<Award> {
  claim result.size == bids.size
  claim every i, award in result {
    award.bid == bids[i] and award.went_to_higher_bid() and award.holder == award.winner
  }

  claim gives_ties_to_side_behind(bids, result.map(award => award.winner))

  var first_lead = bids.sum(outright_lead), awards = List<Award>()
  for at, bid in bids {
    spec winners = awards.map(award => award.winner)

    invariant awards.size == at
    invariant gives_ties_to_side_behind(bids, winners)
    invariant first_lead
      == won_outright(bids, :first)
        + won_in_ties(bids, winners, :first)
        - won_outright(bids, :second)
        - won_in_ties(bids, winners, :second)

    var winner: Side = if bid.first > bid.second { :first } else { :second }
    if bid.first == bid.second {
      winner = if first_lead <= 0 { :first } else { :second }
      first_lead += if winner is :first { bid.first } else { -bid.second }
    }

    awards.push(Award { bid, winner, holder: winner })
  }

  awards
}

// How far an issue puts the first side ahead, unless it's a tie.
fn outright_lead(bid: Bid) -> Int {
  if bid.first > bid.second { bid.first } else if bid.first < bid.second { -bid.second } else { 0 }
}

fn side_behind(awards: [Award]) -> Side {
  if points_held(awards, :first) < points_held(awards, :second) { :first } else { :second }
}

// Finds the issue of the leader's that's worth most to the other side for each point that it costs
// the leader. One that neither values would close no gap, so it's passed over.
fn most_alike(awards: [Award], leader: Side) -> Size? {
  claim if result is some(best) {
    best < awards.size
      and awards[best].holder == leader
      and awards[best].bid.of(leader) > 0
      and every i, award in awards {
        if award.holder == leader and award.bid.of(leader) > 0 {
          leans_as_far(award.bid, awards[best].bid, leader)
            and (best <= i or not leans_as_far(awards[best].bid, award.bid, leader))
        }
      }
  } else {
    points_held(awards, leader) == 0
  }

  var found: Size? = none
  for position, award in awards {
    if award.holder != leader or award.bid.of(leader) == 0 { continue }
    if found is some(best) and leans_as_far(award.bid, awards[best].bid, leader) { continue }
    found = position
  }

  found
}

// Whether the ratio of `side`'s points to the other side's is at least as high in `bid` as in
// `than`.
fn leans_as_far(bid: Bid, than: Bid, side: Side) -> Bool {
  bid.of(side) * than.of(side.other()) >= than.of(side) * bid.of(side.other())
}

pub fn points_held(awards: [Award], side: Side) -> Int {
  awards.sum(award => if award.holder == side { award.bid.of(side) } else { 0 })
}

// Who held what after the first `count` shifts. "Step by step" is retold from this.
pub fn Settlement.awards_after(self, count: Size) -> List<Award> {
  require count <= @shifts.size

  claim result == after_shifts(@awards, @shifts[..count])
  claim if count == @shifts.size and @lists_what_changed_hands() { result == @awards }

  List.filled_by(@awards.size, position => {
    winner = @awards[position].winner
    has_shifted = @shifts[..count].has(position)
    Award { ..@awards[position], holder: if has_shifted { winner.other() } else { winner } }
  })
}

// Shares and scores are counted in this many parts, so that they're exact.
pub fn Settlement.parts(self) -> Int { @division?.parts else 1 }

// How many parts of the issue at this position go to `side`.
pub fn Settlement.share(self, position: Int, side: Side) -> Int {
  claim 0 <= result <= @parts()

  given = if @division is some(division) and division.position == position {
    division.given
  } else {
    0
  }

  if @awards[position].holder == side { @parts() - given } else { given }
}

// What `side` gets by its own points, in parts of a point.
pub fn Settlement.score(self, side: Side) -> Int {
  claim result == points_held(@awards, side) * @parts() + @gain_from_division(side, @awards.size)

  var total = 0
  for position, award in @awards {
    invariant total
      == points_held(@awards[..position], side) * @parts() + @gain_from_division(side, position)

    total += award.bid.of(side) * @share(position, side)
  }

  total
}
