// What the claims in settlement.stet mean by fair, and the lemmas that prove them. None of it runs.
part of settlement

pub spec fn Award.went_to_higher_bid(self) -> Bool { @bid.of(@winner) >= @bid.of(@winner.other()) }

// Whatever the first side gets any of leans its way at least as far as whatever the second does. So
// no swap of some of one issue for some of another would leave both better off.
pub spec fn Settlement.has_no_better_trade(self) -> Bool {
  every i, mine in @awards {
    every j, theirs in @awards {
      if @share(i, :first) > 0 and @share(j, :second) > 0 {
        mine.bid.first * theirs.bid.second >= theirs.bid.first * mine.bid.second
      }
    }
  }
}

// The leader holds only what it won, and all of that leans its way as far as anything that it
// doesn't hold.
spec fn keeps_its_best(awards: [Award], leader: Side) -> Bool {
  every kept in awards {
    if kept.holder == leader {
      kept.winner == leader and every lost in awards {
        if lost.holder != leader { leans_as_far(kept.bid, lost.bid, leader) }
      }
    }
  }
}

// What the division adds to a side's score, if it's among the first `count` issues.
pub spec fn Settlement.gain_from_division(self, side: Side, count: Int) -> Int {
  division = @division else return 0
  if division.position >= min(count, @awards.size) { return 0 }
  award = @awards[division.position]
  if award.holder == side {
    -award.bid.of(side) * division.given
  } else {
    award.bid.of(side) * division.given
  }
}

spec fn holds_only_wins(bids: [Bid], awards: [Award], leader: Side) -> Bool {
  awards.size == bids.size and every i, award in awards {
    award.bid == bids[i]
      and (award.holder != leader or award.bid.of(leader) >= award.bid.of(leader.other()))
  }
}

// The leader values what it holds at least as much as the other side does. So between them, they
// hold at least as many points as the other side spread.
proof fn holdings_cover_the_list(bids: [Bid], awards: [Award], leader: Side) {
  require holds_only_wins(bids, awards, leader)

  claim points_held(awards, leader) + points_held(awards, leader.other())
    >= bids.sum(bid => bid.of(leader.other()))

  if bids.size > 0 {
    holdings_cover_the_list(bids[..bids.size - 1], awards[..bids.size - 1], leader)
  }
}

// The same is true after a division, which lies between two ways of holding every issue whole.
proof fn scores_cover_the_list(bids: [Bid], settlement: Settlement, leader: Side) {
  require holds_only_wins(bids, settlement.awards, leader)
  require if settlement.division is some(division) {
    settlement.awards.get(division.position)?.holder == leader
  }

  claim if bids.sum(bid => bid.of(leader.other())) == 100 {
    settlement.score(leader) + settlement.score(leader.other()) >= 100 * settlement.parts()
  }

  awards = settlement.awards
  holdings_cover_the_list(bids, awards, leader)
  if settlement.division is some(division) {
    divided = awards[division.position]
    holdings_cover_the_list(
      bids,
      awards.with_item_at(division.position, Award { ..divided, holder: leader.other() }),
      leader,
    )
    surplus = divided.bid.of(leader) - divided.bid.of(leader.other())
    held = points_held(awards, leader) + points_held(awards, leader.other())
    mul_monotonic(division.given, division.parts, surplus)
    mul_monotonic(bids.sum(bid => bid.of(leader.other())) + surplus, held, division.parts)
  }
}

// All of every issue is handed out, and of any two issues, at least one goes whole to one side.
pub proof fn divides_at_most_one(settlement: Settlement, i: Size, j: Size) {
  require i < settlement.awards.size and j < settlement.awards.size
  claim settlement.share(i, :first) + settlement.share(i, :second) == settlement.parts()
  claim i == j or any side: Side {
    settlement.share(i, side) == 0 or settlement.share(j, side) == 0
  }
}
