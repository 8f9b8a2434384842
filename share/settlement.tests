pub fn bids_of(first: [Points], second: [Points]) -> List<Bid> {
  List.filled_by(first.size, i => Bid { first: first[i], second: second[i] })
}

fn holders(settlement: Settlement) -> List<Side> { settlement.awards.map(award => award.holder) }

test "Brams and Taylor's example of the Panama Canal treaty" {
  united_states: List<Points> = [22, 22, 15, 14, 11, 6, 4, 2, 2, 2]
  panama: List<Points> = [9, 15, 15, 3, 15, 5, 11, 7, 7, 13]
  treaty = settle(bids_of(united_states, panama))

  // The United States gets 2/15 of the third issue, and each country ends with 66 points.
  expect treaty.share(2, :first) * 15 == treaty.parts() * 2
  expect treaty.score(each(:first, :second)) == 66 * treaty.parts()
}

test "nothing shifts if the first award is level" {
  settlement = settle(bids_of([70, 30], [30, 70]))
  expect holders(settlement) == [:first, :second]
  expect settlement.shifts.is_empty() and settlement.division is none
}

test "issues shift by the ratio of their points, and not by the difference" {
  settlement = settle(bids_of([4, 30, 56, 10], [2, 25, 13, 60]))
  expect settlement.shifts.is_empty()
  expect settlement.division == Division { position: 1, given: 30, parts: 55 }
}

test "whole issues shift until the next would overshoot, and the earlier of equals goes first" {
  // The second side starts ahead, by 95 to 45.
  settlement = settle(bids_of([8, 9, 8, 30, 45], [10, 10, 10, 65, 5]))
  expect settlement.shifts == [1, 0]
  expect settlement.division == Division { position: 2, given: 13, parts: 18 }
}

test "nothing is divided if a whole issue closes the gap exactly" {
  settlement = settle(bids_of([60, 20, 20], [40, 15, 45]))
  expect settlement.shifts == [1] and settlement.division is none
  expect settlement.score(each(:first, :second)) == 60
}

test "ties go in turn to whoever is behind, and to the first side when they're level" {
  expect holders(settle(bids_of([50, 30, 20, 0], [50, 30, 20, 0])))
    == [:first, :second, :second, :first]
  expect settle(bids_of([10, 70, 20], [10, 40, 50])).awards[0].winner is :second
}

test "if both care about only the same issue, they get half of it each" {
  settlement = settle(bids_of([0, 100], [0, 100]))
  expect settlement.shifts.is_empty()
  expect settlement.division == Division { position: 1, given: 100, parts: 200 }
}

// Cuts 100 points into runs, at multiples of `step`. A large step makes ties and zeros common.
fn spread(cuts: [u8], step: Int) -> List<Points> {
  edges = ([0, 100] + cuts.map(cut => Int(cut) % 101 / step * step)).sorted()
  List.filled_by(edges.size - 1, i => Points(edges[i + 1] - edges[i]))
}

test "any points give equal scores of at least 50" (cuts: List<(u8, u8)>) {
  step = each(1, 10)
  settlement =
    settle(bids_of(spread(cuts.map(cut => cut.0), step), spread(cuts.map(cut => cut.1), step)))
  expect settlement.score(:first) == settlement.score(:second)
  expect settlement.score(:first) >= 50 * settlement.parts()
}

// The method as someone would do it on paper. It calls nothing in settlement.stet, so it also
// checks the helpers that the claims share with the code.
pub fn settle_on_paper(first: [Points], second: [Points]) -> Settlement {
  (given, positions) = ([first, second], List.filled_by(first.size, i => Size(i)))
  var winners = List.filled(first.size, 0), totals = [0, 0]
  for i in positions.sorted_by(i => first[i] == second[i]) {
    is_firsts = first[i] > second[i] or (first[i] == second[i] and totals[0] <= totals[1])
    winners[i] = if is_firsts { 0 } else { 1 }
    totals[winners[i]] += given[winners[i]][i]
  }

  var worked = Settlement {
    awards: positions.map(i => Award {
      bid: Bid { first: first[i], second: second[i] },
      winner: Side.all[winners[i]],
      holder: Side.all[winners[i]],
    }),
  }

  (ahead, behind) = if totals[0] > totals[1] { (0, 1) } else { (1, 0) }
  movable = positions.filter(i => winners[i] == ahead and given[ahead][i] > 0)
  for i in movable.sorted_by(i => -(1_000_000 * given[behind][i] / given[ahead][i])) {
    gap = totals[ahead] - totals[behind]
    if gap <= 0 { break }
    totals[ahead] -= given[ahead][i]
    totals[behind] += given[behind][i]
    if totals[ahead] < totals[behind] {
      worked.division = Division { position: i, given: gap, parts: first[i] + second[i] }
    } else {
      worked.awards[i].holder = Side.all[behind]
      worked.shifts.push(i)
    }
  }

  worked
}

test "any points are settled as they would be on paper" (cuts: List<(u8, u8)>) {
  step = each(1, 5, 20)
  (first, second) = (spread(cuts.map(cut => cut.0), step), spread(cuts.map(cut => cut.1), step))
  expect settle(bids_of(first, second)) == settle_on_paper(first, second)
}
