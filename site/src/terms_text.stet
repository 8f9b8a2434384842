// Puts terms into a plain sentence.
import ../../share/sides { Pair }
import ../../share/terms { Money, Terms }
import ../../src/cases { CaseView }

// The title of the issue that the settlement divides, if it divides one.
pub fn shared_title(case: CaseView) -> Text? {
  case.issues[try case.settlement?.division?.position].wording.title
}

// This is the app's own account of the terms, so there's none for words.
pub fn sentence(terms: Terms, parts: Pair<Int>?, title: Str, names: Pair<Text>) -> Text? {
  match (terms, parts) {
    (:words(_), _) => none
    (:buy_out(buy_out), some(part)) => {
      (value, seller) = (buy_out.value, buy_out.keeper.other())
      "{names.of(buy_out.keeper)} keeps “{title}”, valued at {in_full(value)}, and pays {names.of(seller)} {part_of(value, part.of(seller))}."
    }
    (:split(split), some(part)) => "{names.first} gets {part_of(split.sum, part.first)} and {names.second} gets {part_of(split.sum, part.second)} of the {in_full(split.sum)} for “{title}”."
    (:turns(turns), some(part)) => "In every {turns.days} days, {names.first} has “{title}” for {part.first.with_noun("day", "days")} and {names.second} for {part.second.with_noun("day", "days")}."
    (_, none) => panic("a sum or a period has parts")
  }
}

pub fn no_terms(title: Str) -> Text { "No terms are set for “{title}”." }

// The note, or the terms themselves if they're in words.
pub fn own_words(terms: Terms) -> Text? {
  typed: Text = match terms {
    :buy_out(buy_out) => buy_out.note
    :split(split) => split.note
    :turns(turns) => turns.note
    :words(words) => words
  }

  if typed.is_blank() { none } else { typed }
}

fn in_full(money: Money) -> Text { part_of(money, money.amount.hundredths) }

// Everyone is shown the same figures, whatever their language, since they're agreeing to them.
pub fn part_of(money: Money, hundredths: Int) -> Text {
  "{money.currency} {(hundredths / 100).with_commas()}.{(hundredths % 100).zero_pad(2)}"
}
