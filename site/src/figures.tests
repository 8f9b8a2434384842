import ../../share/settlement { Award, Bid, Division }

expect decimal(200, 3) == "66.7" and decimal(100, 3) == "33.3" and decimal(1999, 100) == "20"
expect lowest_terms(16, 50) == "8/25" and lowest_terms(7, 9) == "7/9"

test "two shares that would both round up still add up to 100%" {
  award = Award { bid: Bid { first: 9, second: 7 }, winner: :first, holder: :first }
  settlement = Settlement {
    awards: [award],
    division: Division { position: 0, given: 1, parts: 16 },
  }

  expect percent(settlement, 0, :first) == "93.8%" and percent(settlement, 0, :second) == "6.2%"
}
