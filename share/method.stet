// The steps of the method as NOTES.md gives them, for the claims in settlement.stet. None of it
// runs, and it shares no helper with the code that picks the winners and the shifts.
part of settlement

// ## Ties

// Once the other issues are awarded, each tie goes in turn to the side that's behind just then, or
// to the first side if they're level.
pub spec fn gives_ties_to_side_behind(bids: [Bid], winners: [Side]) -> Bool {
  winners.size <= bids.size and every i, winner in winners {
    if bids[i].first == bids[i].second {
      first = won_outright(bids, :first) + won_in_ties(bids, winners[..i], :first)
      second = won_outright(bids, :second) + won_in_ties(bids, winners[..i], :second)
      (winner is :first) == (first <= second)
    }
  }
}

spec fn won_outright(bids: [Bid], side: Side) -> Int {
  bids.sum(bid => if bid.of(side) > bid.of(side.other()) { bid.of(side) } else { 0 })
}

// What `side` gets from the ties among the issues that have winners so far.
spec fn won_in_ties(bids: [Bid], winners: [Side], side: Side) -> Int {
  winner = winners.last() else return 0
  bid = bids.get(winners.size - 1) else return 0
  earlier = won_in_ties(bids, winners[..winners.size - 1], side)
  if winner == side and bid.first == bid.second { earlier + bid.first } else { earlier }
}
