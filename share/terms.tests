import ./settlement { Points, bids_of, settle }

pub fn euros(typed: Str) -> Money {
  Money { currency: "€", amount: Amount.read(typed) else panic("not an amount") }
}

pub fn buy_out(value: Str, keeper: Side = :first, note: Note = "Paid by 1 March") -> Terms {
  :buy_out(BuyOut { keeper, value: euros(value), note })
}

pub fn split(sum: Str) -> Terms { :split(Split { sum: euros(sum), note: "" }) }

pub fn turns(days: Period) -> Terms { :turns(Turns { days, note: "" }) }

fn parts_of(terms: Terms, first: [Points], second: [Points]) -> (Int, Int)? {
  parts = try terms.parts(settle(bids_of(first, second)))
  (parts.first, parts.second)
}

// Ann has 17/25 of the oven, and Bo has 8/25.
fn in_bakery(terms: Terms) -> (Int, Int)? { parts_of(terms, [50, 10, 30, 10], [16, 9, 20, 55]) }

test "each part is its share, to the nearest hundredth or day" {
  expect in_bakery(buy_out("5000", keeper: each(Side.first, Side.second)))
    == some((3400_00, 1600_00))
  expect in_bakery(split("100.01")) == some((68_01, 32_00))
  expect in_bakery(split("999999999.99")) == some((679_999_999_99, 320_000_000_00))
  expect in_bakery(split("0.01")) == some((1, 0))
  expect in_bakery(turns(7)) == some((5, 2))
}

test "at exactly half, the smaller share rounds up, or the first of equal ones" {
  expect parts_of(turns(12), [90, 10], [70, 30]) == some((7, 5))
  expect parts_of(turns(12), [70, 30], [90, 10]) == some((5, 7))
  expect parts_of(turns(7), [100, 0], [100, 0]) == some((4, 3))
  expect parts_of(split("0.03"), [100, 0], [100, 0]) == some((2, 1))
}

test "words have no parts, and nor has a settlement that divides nothing" {
  expect in_bakery(:words("Ann bakes in the mornings")) is none
  expect parts_of(turns(7), [70, 30], [30, 70]) is none
}

test "an amount is digits, with an optional point and two decimals at most" {
  (typed, hundredths) = each(
    ("5000", 5000_00),
    ("0.01", 1),
    ("1.5", 1_50),
    ("1.05", 1_05),
    ("5.", 5_00),
    (".5", 50),
    ("000000000000000000000007", 7_00),
    ("999999999.99", 999_999_999_99),
  )
  expect Amount.read(typed)?.hundredths == hundredths
}

test "anything else isn't an amount" {
  out_of_range = ["0", "0.00", "1000000000", "99999999999999999999999"]
  misspelled = [
    "", ".", "-5", "+5", "1.005", "1.000", "1,200", "1 200", "1e3", "1..", "1.-5", "٥", "1.é",
  ]
  for typed in out_of_range[..] + misspelled { expect Amount.read(typed) is none }
}

test "an amount is read back from its text" (amount: Amount) {
  expect Amount.read("{amount}") == amount
}
