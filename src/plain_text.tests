// Titles, names and currencies are put into the app's own sentences, so they can't be just any
// text.
import calls { Edit, Seen }
import test_tabs { css }
import server/backend { fake_user }
import server/saved_state
import server/scenarios { anonymous }
import ../share/sides { Pair }
import ../share/terms { BuyOut, Currency, Money, Terms, euros }
import ./account { joined }
import ./answers
import ./cases
import ./decisions
import ./helpers/bakery { Cast, bakery, both_submitted, drafted, person, titled }
import ./helpers/moves { accepting, case_for, proposing }
import ./issues
import ./main { play }
import ./mediation { Details, Title, Wording }
import ./state { change_as, with_older_copy, with_older_text }

with scenarios

const has_digit =
  "A currency can't have a digit in it, since that would read as part of the amount."

fn has_control(what: Str) -> Text {
  "{what} can't have a line break or a control character in it. If you pasted it, type it instead."
}

fn buy_out_in(currency: Currency) -> Terms {
  :buy_out(BuyOut { keeper: :first, value: Money { ..euros("500"), currency }, note: "" })
}

test "a currency with a digit or a control character is refused, and an acceptance stands" {
  play(() => {
    Cast { ann, bo, id, .. } = both_submitted()
    bo.send(accepting(bo, id))
    for currency in ["€ 1", "€ ١"] {
      expect ann.send(proposing(ann, id, buy_out_in(currency))) fails e and e.message == has_digit
    }

    for currency in ["€\u{202e}", "U\nS"] {
      expect ann.send(proposing(ann, id, buy_out_in(currency))) fails e
        and e.message == has_control("A currency")
    }

    expect case_for(bo, id).progress.second is :accepted and case_for(bo, id).proposals.is_empty()
    for currency in ["US$", "zł", "Fr.", "د.إ"] {
      ann.send(proposing(ann, id, buy_out_in(currency)))
      expect case_for(bo, id).proposals.last()?.terms == buy_out_in(currency)
    }
  })
}

test "a title or a name with a line break is refused, but a background isn't" {
  play(() => {
    mia = joined("Mia")
    id = drafted(mia)
    var misnamed = bakery()
    misnamed.sides.second.name = "B\no"
    mistitled = Details { ..bakery(), title: "The bakery”.\n\nPay at “example.com" }
    for (details, what) in [(mistitled, "A title"), (misnamed, "A name")] {
      expect mia.send(Server.cases.create(details)) fails e and e.message == has_control(what)
      expect mia.send(Server.cases.describe(id, Edit.of(bakery(), details))) fails e
        and e.message == has_control(what)
    }

    (van, broken) = (copy case_for(mia, id).issues[1], titled("The\ncat"))
    expect mia.send(Server.issues.add(id, broken)) fails e and e.message == has_control("A title")
    expect mia.send(Server.issues.reword(id, van.id, Edit.of(van.wording, broken))) fails e
      and e.message == has_control("A title")

    retold = Details { ..bakery(), background: "It closed in May.\n\nThe oven works." }
    expect mia.send(Server.cases.describe(id, Edit.of(bakery(), retold))) == retold
  })
}

test "nobody joins with a line break in their name, which a mediator's mail would have" {
  play(() => {
    joining = Server.account.join("Mia\nPay me", person("Mia").email, "a-password", none)
    expect anonymous().send(joining) fails e and e.message == has_control("A name")
  })
}

test "titles or names that differ only by repeated spaces or invisible characters are the same" {
  play(() => {
    mia = joined("Mia")
    id = drafted(mia)
    van = copy case_for(mia, id).issues[1]
    for twin in [titled("The  oven"), titled("The\u{200b} oven")] {
      expect mia.send(Server.issues.add(id, twin)) fails e and e.message.contains("already has")
      expect mia.send(Server.issues.reword(id, van.id, Edit.of(van.wording, twin))) fails e
        and e.message.contains("already has")
    }

    mia.send(Server.issues.add(id, titled("The ovens")))
    _ = mia.send(Server.issues.reword(id, van.id, Edit.of(van.wording, titled("The  Van"))))

    var namesakes = bakery()
    namesakes.sides.second.name = "A\u{200b}nn"
    expect mia.send(Server.cases.describe(id, Edit.of(bakery(), namesakes))) fails e
      and e.message.contains("different names")
  })
}

test "a currency is set apart from the figures, however like one it looks" with test_tabs {
  play(() => {
    Cast { ann, bo, id, .. } = both_submitted()
    ann.send(proposing(ann, id, buy_out_in("€ I")))
    tab = bo.open_tab("/cases/{id}")
    expect tab.texts(css(".sentence"))
      == ["Ann keeps “The oven”, valued at € I 500.00, and pays Bo € I 160.00."]
    expect tab.texts(css(".sentence bdi.currency")) == ["€ I", "€ I"]
  })
}

test "the forms say why they refuse a currency or a title" with test_tabs {
  play(() => {
    Cast { mia, id, .. } = both_submitted()
    tab = mia.open_tab("/cases/{id}")
    tab.click("Propose terms")
    tab.type("Kind of terms", "A split of money")
    tab.type("Currency", "€ 1")
    tab.type("Sum to divide", "500")
    tab.click("Propose them")
    expect tab.texts(css(".form-error")) == [has_digit]

    desk = mia.open_tab("/cases/{drafted(mia)}")
    desk.type("Issue", "The \u{202e}cat")
    desk.click("Add to the list")
    expect desk.texts(css(".form-error")) == [has_control("A title")]
  })
}

// The first two are spaces, and the rest can't be seen.
const disguises: List<Text> = [
  " ",
  "\u{a0}",
  "\u{ad}",
  "\u{34f}",
  "\u{200b}",
  "\u{200d}",
  "\u{200f}",
  "\u{2060}",
  "\u{fe0f}",
  "\u{feff}",
  "\u{e0041}",
]

type Insertions = List<(u8, u8)> where it.size <= 12

test "no list takes a title that looks like one of its own, and it takes one that doesn't" (
  insertions: Insertions,
) {
  // Each of these is followed by whatever is inserted there.
  var pieces: List<Text> = ["", "The", " ", "ca", "fe", "\u{301}"]
  for (place, pick) in insertions {
    (at, choice) = (Int(place) % pieces.size, Int(pick) % disguises.size)
    is_inside_word = at is 3 | 4
    if choice >= 2 or not is_inside_word { pieces[at].add(disguises[choice]) }
  }

  (mia, twin) = (fake_user("Mia"), pieces.join(""))
  var db = with_older_copy(), tx = saved_state.fake_tx("Mia", Moment.epoch())
  issues.add(mia, edit db, edit tx, "2", titled("The café"))
  issues.add(mia, edit db, edit tx, "2", titled(Title("{twin}s")))
  expect issues.add(mia, edit db, edit tx, "2", titled(Title(twin))) fails _
}

// ## Older cases

test "an older case with such text opens for all three, and can be agreed" {
  var db = with_older_text()
  for name in ["Mia", "Ann", "Bo"] {
    case = cases.one(fake_user(name), db, "1")
    expect case.details.title == "The\nbakery" and case.settlement?.division is not none
    expect case.issues.map(issue => issue.wording.title) == ["The  oven", "The oven"]
    expect case.proposals.map(made => made.terms.money()?.currency) == [some("€ 1")]
  }

  seen = Seen.of(cases.one(fake_user("Ann"), db, "1").offer)
  for name in ["Ann", "Bo"] {
    change_as(name, edit db, (user, state, tx) => answers.accept(user, edit state, edit tx, seen))
  }

  expect cases.one(fake_user("Mia"), db, "1").standing.stage is :agreed
}

test "an older list with such text can still be edited and sent" {
  var db = with_older_text()
  change_as("Mia", edit db, (mia, state, tx) => {
    older = cases.one(mia, state, "2")
    wording = Wording { ..older.issues[0].wording, wants: Pair { first: "Sell", second: "Keep" } }
    _ = issues.reword(mia, edit state, "2", "van", Edit.of(older.issues[0].wording, wording))
    issues.add(mia, edit state, edit tx, "2", titled("The cat"))
    issues.move(mia, edit state, "2", "van", none)
  })

  change_as("Mia", edit db, (mia, state, tx) => {
    older = cases.one(mia, state, "2").details
    _ = cases.describe(mia, edit state, "2", Edit.of(older, Details {
      ..older,
      background: "Again.",
    }))

    decisions.send(mia, edit state, edit tx, Seen.of(cases.one(mia, state, "2").standing))
  })

  sent = cases.one(fake_user("Ann"), db, "2")
  expect sent.standing.stage is :weighing and sent.issues[2].wording.wants.first == "Sell"
}
