// The steps of the method as NOTES.md gives them, for the claims in settlement.stet. None of it
// runs. It compares bids in its own words, so that it can catch a slip in how the code does.
part of settlement

// ## Ties

// Once the other issues are awarded, each tie goes in turn to the side that's behind just then, or
// to the first side if they're level.
pub spec fn gives_ties_to_side_behind(bids: [Bid], winners: [Side]) -> Bool {
  winners.size <= bids.size and every i, winner in winners {
    if bids[i].first == bids[i].second {
      first = won_outright(bids, :first) + won_in_ties(bids, winners[..i], :first)
      second = won_outright(bids, :second) + won_in_ties(bids, winners[..i], :second)
      (winner is :first) == (first <= second)
    }
  }
}

spec fn won_outright(bids: [Bid], side: Side) -> Int {
  bids.sum(bid => if bid.of(side) > bid.of(side.other()) { bid.of(side) } else { 0 })
}

// What `side` gets from the ties among the issues that have winners so far.
spec fn won_in_ties(bids: [Bid], winners: [Side], side: Side) -> Int {
  winner = winners.last() else return 0
  bid = bids.get(winners.size - 1) else return 0
  earlier = won_in_ties(bids, winners[..winners.size - 1], side)
  if winner == side and bid.first == bid.second { earlier + bid.first } else { earlier }
}

// ## Shifts

// The side that holds this issue is ahead, and of all that it holds and values, this is valued most
// alike, or is the earliest of those that are.
spec fn is_next_to_shift(awards: [Award], position: Int) -> Bool {
  chosen = awards.get(position) else return false
  (giver, taker) = (chosen.holder, chosen.holder.other())
  points_held(awards, giver) > points_held(awards, taker)
    and chosen.bid.of(giver) > 0
    and every i, rival in awards {
      if rival.holder == giver and rival.bid.of(giver) > 0 {
        // These compare the two ratios, with each multiplied by both of the taker's points.
        chosen_ratio = chosen.bid.of(giver) * rival.bid.of(taker)
        rival_ratio = rival.bid.of(giver) * chosen.bid.of(taker)
        chosen_ratio < rival_ratio or (chosen_ratio == rival_ratio and position <= i)
      }
    }
}

// An issue has changed hands exactly if it's in `shifts`, which has none twice.
pub spec fn Settlement.lists_what_changed_hands(self) -> Bool {
  (every i, award in @awards { @shifts.has(i) == (award.holder != award.winner) })
    and every step, position in @shifts {
      position < @awards.size and not @shifts[..step].has(position)
    }
}

// Each shift is the one that was due after those before it.
spec fn shifts_in_order(awards: [Award], shifts: [Size]) -> Bool {
  every step, position in shifts { is_due_whole(after_shifts(awards, shifts[..step]), position) }
}

// It's next to shift, and giving up all of it doesn't leave its holder behind.
spec fn is_due_whole(awards: [Award], position: Int) -> Bool {
  opaque

  Award { bid, holder, .. } = awards.get(position) else return false
  is_next_to_shift(awards, position)
    and points_held(awards, holder) - bid.of(holder)
      >= points_held(awards, holder.other()) + bid.of(holder.other())
}

// Who holds what, if just the issues at these positions have left their winners.
spec fn after_shifts(awards: [Award], positions: [Size]) -> [Award] {
  range_list(0, awards.size).map(i => Award {
    ..awards[i],
    holder: if positions.has(i) { awards[i].winner.other() } else { awards[i].winner },
  })
}

// Replaying the shifts doesn't depend on who holds what now.
proof fn replays_alike(start: [Award], shifts: [Size], positions: [Size]) {
  claim after_shifts(after_shifts(start, shifts), positions) == after_shifts(start, positions)
}
