// Proposing terms for the issue that a settlement divides.
import calls { Seen }
import unicode
import server/backend { Tx, User }
import ../share/plain_text { check_plain, has_digit }
import ../share/sides { Side }
import ../share/terms { Currency, Money, Terms, Words }
import ./cases { Offer }
import ./history
import ./mediation { Proposal }
import ./state { State }

// allow(mass-assignment): The proposer writes all of the terms.
export mutation add(user: User, edit db: State, edit tx: Tx, seen: Seen<Offer>, typed: Terms) {
  // It comes straight after the proposals that the proposer's screen showed.
  claim if succeeds {
    db.has_proposal_count(seen.value.id, seen.value.proposal_count + 1)
  }

  seat = cases.replying(db, :propose, user, seen)
  var case = seat.case
  terms = trimmed(typed)
  if terms.money() is some(money) { check_currency(money.currency) }
  if case.proposals.last()?.terms == terms {
    fail calls.invalid("Those are the current terms already.")
  }

  parts = terms.parts(case.settlement else panic("a case that's on offer has a settlement"))
  for side in Side.all {
    if parts?.of(side) == 0 {
      fail calls.invalid("{case.details.sides.of(side).name}'s part would round to nothing.")
    }
  }

  case.proposals.push(Proposal { terms, parts, role: seat.role, at: tx.now })
  if case.progress.first is :accepted { case.progress.first = :lapsed }
  if case.progress.second is :accepted { case.progress.second = :lapsed }
  history.advance(edit db, edit tx, seat, :proposed_terms, case)
}

fn check_currency(currency: Str) {
  check_plain("A currency", currency)
  if has_digit(currency) {
    fail calls.invalid(
      "A currency can't have a digit in it, since that would read as part of the amount."
    )
  }
}

// Otherwise a stray space would make new terms of the current ones, and an acceptance would lapse.
fn trimmed(take terms: Terms) -> Terms {
  match edit terms {
    :buy_out(buy_out) => {
      buy_out.value.currency = unicode.trim(buy_out.value.currency)
      buy_out.note = unicode.trim(buy_out.note)
    }
    :split(split) => {
      split.sum.currency = unicode.trim(split.sum.currency)
      split.note = unicode.trim(split.note)
    }
    :turns(turns) => turns.note = unicode.trim(turns.note)
    :words(words) => words = unicode.trim(words)
  }

  terms
}
