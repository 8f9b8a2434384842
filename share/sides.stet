// The two sides of a case.
import json { Json }

pub type Side = first | second

pub fn Side.other(self) -> Side {
  claim result != self

  if self is :first { :second } else { :first }
}

// One value for each side.
pub data Pair<T> { first: T, second: T }
pub Pair<T: Json> is Json

pub fn Pair.of<T>(self, side: Side) -> read T {
  if side is :first { @first } else { @second }
}

pub fn Pair.set<T>(edit self, side: Side, take value: T) {
  if side is :first { @first = value } else { @second = value }
}
