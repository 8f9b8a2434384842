// The two sides of a case.
import json { Json }

pub type Side = first | second

pub fn Side.other(self) -> Side {
  claim result != self

  if self is :first { :second } else { :first }
}

// One value for each side.
pub data Pair<T> { first: T, second: T }
pub Pair<T: Json> is Json

pub fn Pair.of<T>(self, side: Side) -> read T {
  if side is :first { @first } else { @second }
}

pub fn Pair.set<T>(edit self, side: Side, take value: T) {
  if side is :first { @first = value } else { @second = value }
}

pub fn Pair.swapped<T: Copy>(self) -> Pair<T> { Pair { first: @second, second: @first } }

// Whether an edit has put either side's name on the other side, given the names' keys. In an older
// case they may have had the same key, and then there's no telling.
pub fn have_changed_sides(was: Pair<Text>, now: Pair<Text>) -> Bool {
  was.first != was.second and (was.first == now.second or was.second == now.first)
}
