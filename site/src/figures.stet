// Writes a settlement's exact fractions for people to read.
import ../../share/settlement { Settlement }
import ../../share/sides { Side }

// Rounds to a tenth, which is left off if it's 0.
pub fn decimal(top: Int, bottom: Int) -> Text { write_tenths(tenths(top, bottom)) }

// The second side's percentage is what's left of the first's, so the two always add up to 100.
pub fn percent(settlement: Settlement, position: Int, side: Side) -> Text {
  first = tenths(100 * settlement.share(position, :first), settlement.parts())
  "{write_tenths(if side is :first { first } else { 1000 - first })}%"
}

pub fn lowest_terms(top: Int, bottom: Int) -> Text {
  var divisor = bottom
  while top % divisor != 0 or bottom % divisor != 0 { divisor -= 1 }
  "{top / divisor}/{bottom / divisor}"
}

fn tenths(top: Int, bottom: Int) -> Int { (20 * top + bottom) / (2 * bottom) }

fn write_tenths(count: Int) -> Text {
  if count % 10 == 0 { "{count / 10}" } else { "{count / 10}.{count % 10}" }
}
