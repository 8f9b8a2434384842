// The terms as the page shows them, as a side confirms them, and as they're printed.
import calls { Edit }
import test_tabs { css }
import server/scenarios { becomes_true, kill, start, wait }
import ../../share/terms { Terms, Turns, buy_out, split, turns }
import ../helpers/bakery {
  Cast, anns_points, bos_points, both_submitted, buy_out_proposed, list_sent,
}
import ../helpers/moves {
  accepting, case_for, close_case, declining, proposing, send_list, submission, take_list_back,
}
import ../helpers/pages { at_5000, at_6000, printout, terms_on, with_note }
import ../issues
import ../main { play }
import ../mediation { Wording }

with scenarios, test_tabs

const none_set = "No terms are set for “The oven”."

test "all three read a buy-out, the sides confirm it, and it's printed" {
  play(() => {
    Cast { mia, ann, bo, id } = buy_out_proposed()
    desk = mia.open_tab("/cases/{id}")
    expect terms_on(desk) == ["Proposed terms", at_5000, with_note]
    expect desk.texts(css(".history p"))[0] == "Mia proposed terms"
    for side in [ann, bo] {
      tab = side.open_tab("/cases/{id}")
      tab.click("Step by step")
      expect terms_on(tab) == ["Proposed terms", at_5000, with_note]
      tab.click("Accept")
      expect tab.has_text(css("dialog"), at_5000) and tab.has_text(css("dialog"), with_note)
      tab.click("Accept it")
    }

    expect becomes_true(15s, () => desk.is_visible("Ann and Bo have agreed"))
    expect not printout(desk).contains("The list doesn't say")
    expect terms_on(desk) == ["Agreed terms", at_5000, with_note]
    expect desk.texts(css(".total strong")) == ["70.4", "70.4"]
  })
}

test "each kind of terms is a plain sentence" {
  play(() => {
    Cast { mia, id, .. } = both_submitted()
    tab = mia.open_tab("/cases/{id}")
    sentences: List<(Terms, Text)> = [
      (
        buy_out("5000", keeper: :second, note: ""),
        "Bo keeps “The oven”, valued at € 5,000.00, and pays Ann € 3,400.00.",
      ),
      (split("100.01"), "Ann gets € 68.01 and Bo gets € 32.00 of the € 100.01 for “The oven”."),
      (
        split("999999999.99"),
        "Ann gets € 679,999,999.99 and Bo gets € 320,000,000.00 of the € 999,999,999.99 for “The oven”.",
      ),
      (turns(7), "In every 7 days, Ann has “The oven” for 5 days and Bo for 2 days."),
      (turns(2), "In every 2 days, Ann has “The oven” for 1 day and Bo for 1 day."),
      (:words("Ann bakes <b>first</b>"), "Ann bakes <b>first</b>"),
    ]
    for (terms, sentence) in sentences {
      mia.send(proposing(mia, id, terms))
      expect becomes_true(15s, () => terms_on(tab) == ["Proposed terms", sentence])
    }

    tab.click("Earlier proposals")
    expect tab.texts(css(".earlier p")) == sentences[..5].reversed().map(pair => pair.1)
  })
}

test "a side is told that its acceptance has lapsed, and only the agreed terms are printed" {
  play(() => {
    Cast { mia, ann, bo, id } = buy_out_proposed()
    ann.send(accepting(ann, id))
    wait(24h)
    tab = ann.open_tab("/cases/{id}")
    bo.send(proposing(bo, id, buy_out("6000")))
    expect becomes_true(15s, () => tab.is_visible("Your acceptance has lapsed"))
    expect ann.open_tab("/").texts(css("main h2, .badge")) == ["Your turn", "Accept or decline"]
    desk = mia.open_tab("/cases/{id}")
    expect desk.is_visible("Waiting for Ann and Bo to answer")
    expect desk.texts(css(".people .badge")) == ["Acceptance lapsed", "Submitted", "Mediator"]

    bo.send(accepting(bo, id))
    wait(2s)
    tab.click("Accept")
    tab.click("Accept it")
    expect terms_on(tab) == ["Agreed terms", at_6000, with_note]

    kill()
    start([])
    tab.reload()
    tab.click("Earlier proposals")
    expect tab.texts(css(".earlier p")) == [at_5000, with_note]
    makers = tab.texts(css(".terms-card small"))
    expect makers[0].starts_with("Proposed by Bo on Mar 2, 2027")
    expect makers[1].starts_with("Proposed by Mia on Mar 1, 2027")
    printed = printout(tab)
    expect printed.contains(at_6000) and not printed.contains("5,000")
  })
}

test "terms that arrive while an answer is being confirmed stop it, and are shown" {
  play(() => {
    Cast { ann, bo, id, .. } = buy_out_proposed()
    (tab, answer) = (ann.open_tab("/cases/{id}"), each("Accept", "Decline"))
    tab.click(answer)

    // The page either hears of them first, or finds out from the refusal.
    has_heard = each(true, false)
    if not has_heard {
      tab.set_network(:late_request(2s))
      tab.click("{answer} it")
    }

    bo.send(proposing(bo, id, buy_out("6000")))
    wait(5s)
    if has_heard { tab.click("{answer} it") }
    expect case_for(ann, id).progress.first is :submitted
    expect tab.count(css(".form-error, #notices p")) == 1
    expect tab.has_text(css(if answer == "Accept" { ".terms-card" } else { "dialog" }), at_6000)

    tab.set_network(:ok)
    if answer == "Accept" { tab.click(answer) }
    tab.click("{answer} it")
    expect case_for(ann, id).progress.first
      == if answer == "Accept" { :accepted } else { :declined("") }
  })
}

test "with no terms, the page, the confirmation and the printout say so" {
  play(() => {
    Cast { ann, bo, id, .. } = both_submitted()
    ann.send(accepting(ann, id))
    tab = bo.open_tab("/cases/{id}")
    expect terms_on(tab) == ["Terms", none_set]
    tab.click("Accept")
    expect tab.has_text(css("dialog"), none_set)
    tab.click("Accept it")
    expect tab.is_visible("Ann and Bo have agreed") and printout(tab).contains(none_set)
  })
}

test "a settlement that divides nothing says nothing of terms" {
  play(() => {
    Cast { ann, id, .. } = both_submitted(anns: [70, 30], bos: [30, 70])
    tab = ann.open_tab("/cases/{id}")
    tab.click("Accept")
    expect tab.has_text(css("dialog"), "Your answer is final. It's an agreement once you and Bo")
    expect not tab.screen().lower_ascii().contains("terms")
  })
}

test "the terms of a case that was declined or closed aren't shown as agreed" {
  play(() => {
    Cast { mia, ann, bo, id } = buy_out_proposed()
    ann.send(accepting(ann, id))
    if each(true, false) { bo.send(declining(bo, id, "")) } else { close_case(mia, id) }

    expect terms_on(ann.open_tab("/cases/{id}"))
      == ["Terms that weren't agreed", at_5000, with_note]
  })
}

test "the list's way of sharing isn't printed beside terms that replace it" {
  play(() => {
    Cast { mia, ann, bo, id } = list_sent()
    take_list_back(mia, id)
    oven = copy case_for(mia, id).issues[2]
    reworded = Wording { ..oven.wording, if_shared: "Alternate weeks" }
    _ = mia.send(Server.issues.reword(id, oven.id, Edit.of(oven.wording, reworded)))
    send_list(mia, id)
    ann.send(submission(ann, id, anns_points))
    bo.send(submission(bo, id, bos_points))
    mia.send(proposing(mia, id, buy_out("5000")))

    tab = ann.open_tab("/cases/{id}")
    expect tab.is_visible("The list suggested: Alternate weeks")
    expect not printout(tab).contains("Alternate weeks")
  })
}

test "a printout from the table of points has who gets what, then that table, and then the terms" {
  play(() => {
    Cast { mia, ann, bo, id } = both_submitted()
    mia.send(proposing(mia, id, :turns(Turns { days: 7, note: "From Monday" })))
    for side in [copy ann, bo] { side.send(accepting(side, id)) }
    tab = ann.open_tab("/cases/{id}")
    tab.click("All the points")

    var rest = printout(tab)
    for piece in [
      "Going Ann's way",
      "Out of their own 100 points 70.4",
      "Going Bo's way",
      "Out of their own 100 points 70.4",
      "The name 50 16 Ann The van 10 9 Bo The oven 30 20 Shared The lease 10 55 Bo",
      "Agreed terms",
      "In every 7 days, Ann has “The oven” for 5 days and Bo for 2 days.",
      "Note, in Mia's own words:",
      "From Monday",
    ] {
      expect rest.contains(piece)
      rest = Text(rest.cut_text(piece).1 else never)
    }
  })
}
