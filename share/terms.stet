// Terms for the issue that a settlement divides, and each side's part under them. A form shows the
// message that follows each `where`.
import json { Json }
import ./note { Note }
import ./settlement { Settlement }
import ./sides { Pair, Side }

pub type Currency = Text
  where not it.is_blank() and it.char_count() <= 5,
    "Enter a currency of 1 to 5 characters, such as € or USD."

pub type Hundredths = Int where 1 <= it <= 99_999_999_999

// This is typed, sent and saved as text, so the server reads it just as the form does.
pub data Amount { hundredths: Hundredths }

pub Amount is Shown {
  fn text(self) -> Text { "{@hundredths / 100}.{(@hundredths % 100).zero_pad(2)}" }
}

pub Amount is FromText {
  misfit = "must be from 0.01 to 999999999.99, in digits with no commas and two decimals at most"

  fn read(text: Str) -> Amount? {
    (units, after_point) = text.cut('.')
    decimals = after_point else ""
    if decimals.size > 2 { return none }
    hundredths = try "{units}{decimals.pad_end(2, fill: '0')}".parse_digits(10)
    Amount { hundredths: try Hundredths.of(hundredths) }
  }
}

pub data Money { currency: Currency, amount: Amount }
pub Money is Json

pub type Period = Int where 2 <= it <= 366, "Enter a whole number of days from 2 to 366."

pub type Words = Text
  where not it.is_blank() and it.char_count() <= 600, "Write the terms, in up to 600 characters."

// The keeper pays the other side its part of the value.
pub data BuyOut { keeper: Side, value: Money, note: Note }
pub BuyOut is Json

pub data Split { sum: Money, note: Note }
pub Split is Json

pub data Turns { days: Period, note: Note }
pub Turns is Json

pub type Terms = buy_out(BuyOut) | split(Split) | turns(Turns) | words(Words)
pub Terms is Json

pub fn Terms.money(self) -> read Money? {
  match self {
    :buy_out(buy_out) => buy_out.value
    :split(split) => split.sum
    :turns(_) | :words(_) => none
  }
}

// What there is to divide, in hundredths or in days.
pub fn Terms.whole(self) -> Hundredths? {
  if self is :turns(turns) { return turns.days }
  @money()?.amount.hundredths
}

// Each side's part under these terms. Words have none, and nor does an issue that isn't divided.
pub fn Terms.parts(self, settlement: Settlement) -> Pair<Int>? {
  claim (result is none) == (settlement.division is none or self is :words(_))
  claim if (result, @whole(), settlement.division) is (some(parts), some(whole), some(division)) {
    holder = settlement.awards[division.position].holder
    given = parts.of(holder.other())
    0 <= given <= whole
      and parts.of(holder) == whole - given
      and -division.parts <= 2 * (given * division.parts - whole * division.given) <= division.parts
  }

  position = try settlement.division?.position
  divide(try @whole(), Pair {
    first: settlement.share(position, :first),
    second: settlement.share(position, :second),
  })
}

// Divides `whole` in the ratio of the two shares, to the nearest whole number.
pub fn divide(whole: Hundredths, shares: Pair<Int>) -> Pair<Int> {
  require shares.first > 0 and shares.second > 0

  claim result.first + result.second == whole
  claim every side: Side {
    total = shares.first + shares.second
    excess = result.of(side) * total - whole * shares.of(side)
    rounds_half_up = shares.of(side) < shares.of(side.other())
      or (shares.first == shares.second and side is :first)
    -total <= 2 * excess <= total
      and if 2 * excess.abs() == total { (excess > 0) == rounds_half_up }
  }

  // Rounding never leaves the side with the larger share behind, or makes a part negative.
  claim every side: Side {
    0 <= result.of(side)
      and if shares.of(side) > shares.of(side.other()) {
        result.of(side) >= result.of(side.other())
      }
  }

  total = shares.first + shares.second
  is_first_smaller = shares.first <= shares.second
  smaller = (2 * whole * min(shares.first, shares.second) + total) / (2 * total)
  first = if is_first_smaller { smaller } else { whole - smaller }
  Pair { first, second: whole - first }
}
