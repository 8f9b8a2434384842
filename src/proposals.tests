import calls { Edit }
import tasks
import test_tabs { BrowserTab, css }
import server/scenarios { TestClient, becomes_true, kill, start, wait }
import ../share/sides { Pair }
import ../share/terms { Split, buy_out, euros, split, turns }
import ./account { joined }
import ./cases
import ./decisions
import ./helpers/bakery {
  Cast, ann_submitted, anns_points, bos_points, both_submitted, buy_out_proposed, list_sent,
}
import ./helpers/moves {
  accepting, case_for, close_case, declining, proposing, race, send_list, submission,
  take_list_back,
}
import ./history
import ./issues
import ./main { play }
import ./mediation { Wording }

with scenarios

test "any of the three proposes terms, which all three see, and which change nothing else" {
  play(() => {
    Cast { mia, ann, bo, id } = both_submitted()
    (proposer, before) = (each(copy mia, copy ann, copy bo), case_for(mia, id))
    proposer.send(proposing(proposer, id, buy_out("5000")))
    for person in [mia, ann, bo] {
      case = case_for(person, id)
      expect case.proposals.map(made => made.terms) == [buy_out("5000")]
      expect case.proposals[0].parts == Pair { first: 3400_00, second: 1600_00 }
      expect case.proposals[0].role == case_for(proposer, id).role
      expect case.settlement == before.settlement and case.progress == before.progress
    }
  })
}

test "terms that leave a side's part at nothing are refused" {
  play(() => {
    Cast { mia, id, .. } = both_submitted()
    for terms in [split("0.01"), buy_out("0.01"), buy_out("0.01", keeper: :second)] {
      expect mia.send(proposing(mia, id, terms)) fails e
        and e.message == "Bo's part would round to nothing."
    }
  })
}

test "a small share of a short period can be nothing for the first side too" {
  play(() => {
    // Ann has 1/11 of the lease.
    Cast { mia, id, .. } = both_submitted(anns: [50, 10, 30, 10], bos: [0, 0, 0, 100])
    expect mia.send(proposing(mia, id, turns(5))) fails e
      and e.message == "Ann's part would round to nothing."
    mia.send(proposing(mia, id, turns(6)))
  })
}

test "new terms make an acceptance lapse, and it then takes both acceptances to agree" {
  play(() => {
    Cast { mia, ann, bo, id } = buy_out_proposed()
    ann.send(accepting(ann, id))
    expect ann.send(proposing(ann, id, turns(7))) fails e
      and e.message == "A side that has accepted can't propose other terms."
    expect ann.send(declining(ann, id, "")) fails e and e.message.contains("an answer is final")

    for same in [buy_out("5000"), buy_out("5000.00", note: " Paid by 1 March\n")] {
      expect bo.send(proposing(bo, id, same)) fails e
        and e.message == "Those are the current terms already."
    }

    expect case_for(ann, id).progress.first is :accepted

    bo.send(proposing(bo, id, buy_out("6000")))
    expect case_for(ann, id).progress.first is :lapsed
    expect ann.send(Server.cases.mine())[0].is_my_turn
    bo.send(accepting(bo, id))
    expect case_for(mia, id).standing.stage is :proposed
    ann.send(accepting(ann, id))

    kill()
    start([])
    agreed = case_for(mia, id)
    expect agreed.standing.stage is :agreed
    expect agreed.proposals.map(made => made.parts?.second) == [some(1600_00), some(1920_00)]
  })
}

test "an answer or a proposal from a screen that's behind is refused, and changes nothing" {
  play(() => {
    Cast { mia, ann, bo, id } = if each(true, false) {
      buy_out_proposed()
    } else {
      both_submitted()
    }

    stale = [accepting(ann, id), declining(ann, id, ""), proposing(ann, id, turns(7))]

    // The screen is still behind once the terms have come back to the ones that it shows.
    for value in ["6000", "5000"] {
      bo.send(proposing(bo, id, buy_out(value)))
      bo.send(accepting(bo, id))
      before = (case_for(mia, id), mia.send(Server.history.recent(id)))
      for call in stale {
        expect ann.send(call) fails e and e.message.starts_with("New terms have been proposed.")
      }

      expect (case_for(mia, id), mia.send(Server.history.recent(id))) == before
      mia.send(proposing(mia, id, turns(7)))
    }
  })
}

test "if the second acceptance and new terms arrive together, just one of them counts" {
  play(() => {
    Cast { mia, ann, bo, id } = buy_out_proposed()
    ann.send(accepting(ann, id))
    worked =
      race([bo.new_call(accepting(bo, id)), mia.new_call(proposing(mia, id, buy_out("6000")))])
    expect worked[0] != worked[1]

    case = case_for(ann, id)
    if worked[0] {
      expect case.standing.stage is :agreed and case.proposals.last()?.terms == buy_out("5000")
    } else {
      expect case.proposals.last()?.terms == buy_out("6000")
      expect (case.progress.first, case.progress.second) is (:lapsed, :submitted)
    }
  })
}

test "of three proposals that arrive together, one is saved" {
  play(() => {
    Cast { mia, ann, bo, id } = both_submitted()
    worked = race([
      mia.new_call(proposing(mia, id, turns(7))),
      ann.new_call(proposing(ann, id, turns(8))),
      bo.new_call(proposing(bo, id, turns(9))),
    ])
    expect worked.count(did => did) == 1 and case_for(mia, id).proposals.size == 1
  })
}

test "a proposal and its lapse are saved once, even if the server crashes or its disk fails" {
  play(() => {
    Cast { ann, bo, id, .. } = buy_out_proposed()
    ann.send(accepting(ann, id))
    (same_call, proposal) = (bo.with_header("idempotency-key", "k1"), proposing(bo, id, turns(7)))
    _ = simulate(() => same_call.post_call(proposal))
    same_call.send(proposal)
    expect case_for(ann, id).proposals.size == 2 and case_for(ann, id).progress.first is :lapsed
  })
}

test "spaces around what's typed are dropped from each kind of terms" {
  padded = Money { ..euros("5"), currency: " €\u{a0}" }
  expect trimmed(:split(Split { sum: padded, note: "\n" })) == split("5")
  expect trimmed(:buy_out(terms.BuyOut { keeper: :first, value: padded, note: " By May " }))
    == buy_out("5", note: "By May")
  expect trimmed(:turns(terms.Turns { days: 7, note: " " })) == turns(7)
  expect trimmed(:words(" Ann bakes.\nBo sells. ")) == :words("Ann bakes.\nBo sells.")
}

test "whatever trimming would leave empty is refused as blank" {
  for code in 0..=0xffff {
    text = "{Char.of(code) else continue}"
    expect text.is_blank() or not unicode.trim(text).is_empty()
  }
}

test "there are no terms before both have submitted, or from a stranger" {
  play(() => {
    Cast { mia, ann, bo, id } = ann_submitted()
    early = proposing(mia, id, turns(7))
    for person in [copy mia, ann, copy bo] {
      expect person.send(early) fails e and e.message.contains("still spreading their points")
    }

    bo.send(submission(bo, id, bos_points))
    expect joined("Eve").send(early) fails e and e.kind is :not_found
  })
}

test "there are no terms where nothing is divided" {
  play(() => {
    Cast { mia, id, .. } = both_submitted(anns: [70, 30], bos: [30, 70])
    expect mia.send(proposing(mia, id, each(turns(7), Terms.words("Be kind.")))) fails e
      and e.message == "This settlement divides no issue, so it needs no terms."
  })
}

test "an ended case keeps its proposals and takes no more, and a copy of it has none" {
  play(() => {
    Cast { mia, ann, bo, id } = buy_out_proposed()
    ending = each("settled", "declined", "closed")
    match ending {
      "settled" => for side in [copy ann, copy bo] { side.send(accepting(side, id)) }
      "declined" => bo.send(declining(bo, id, ""))
      else => close_case(mia, id)
    }

    for person in [copy mia, ann, bo] {
      expect person.send(proposing(person, id, turns(7))) fails e and e.message.contains(ending)
      expect case_for(person, id).proposals.map(made => made.terms) == [buy_out("5000")]
    }

    if ending != "settled" {
      expect case_for(mia, mia.send(Server.decisions.start_again(id))).proposals.is_empty()
    }
  })
}

test "each person makes up to ten proposals in a case, and can then still answer" {
  play(() => {
    Cast { mia, ann, bo, id } = both_submitted()
    for days in 2..12 { bo.send(proposing(bo, id, turns(days))) }
    expect bo.send(proposing(bo, id, turns(12))) fails e
      and e.message == "You've made all 10 of your proposals in this case."
    ann.send(proposing(ann, id, turns(12)))
    mia.send(proposing(mia, id, turns(2)))  // Only the current terms can't be repeated.
    bo.send(each(accepting(bo, id), declining(bo, id, "")))
  })
}

// ## Through the page

const at_5000 = "Ann keeps “The oven”, valued at € 5,000.00, and pays Bo € 1,600.00."
const at_6000 = "Ann keeps “The oven”, valued at € 6,000.00, and pays Bo € 1,920.00."
const with_note = "Paid by 1 March"
const none_set = "No terms are set for “The oven”."

fn terms_on(tab: BrowserTab) -> List<Text> {
  tab.texts(css(".terms-card h3, .terms-card .current-terms p"))
}

fn printout(tab: BrowserTab) -> Text {
  tab.set_printing(true)
  tab.texts(css("main"))[0]
}

test "all three read a buy-out, the sides confirm it, and it's printed" with test_tabs {
  play(() => {
    Cast { mia, ann, bo, id } = buy_out_proposed()
    desk = mia.open_tab("/cases/{id}")
    expect terms_on(desk) == ["Proposed terms", at_5000, with_note]
    expect desk.texts(css(".history p"))[0] == "Mia proposed terms"
    for side in [ann, bo] {
      tab = side.open_tab("/cases/{id}")
      tab.click("Step by step")
      expect terms_on(tab) == ["Proposed terms", at_5000, with_note]
      tab.click("Accept")
      expect tab.has_text(css("dialog"), at_5000) and tab.has_text(css("dialog"), with_note)
      tab.click("Accept it")
    }

    expect becomes_true(15s, () => desk.is_visible("Ann and Bo have agreed"))
    expect not printout(desk).contains("The list doesn't say")
    expect terms_on(desk) == ["Agreed terms", at_5000, with_note]
    expect desk.texts(css(".total strong")) == ["70.4", "70.4"]
  })
}

test "each kind of terms is a plain sentence" with test_tabs {
  play(() => {
    Cast { mia, id, .. } = both_submitted()
    tab = mia.open_tab("/cases/{id}")
    sentences: List<(Terms, Text)> = [
      (
        buy_out("5000", keeper: :second, note: ""),
        "Bo keeps “The oven”, valued at € 5,000.00, and pays Ann € 3,400.00.",
      ),
      (split("100.01"), "Ann gets € 68.01 and Bo gets € 32.00 of the € 100.01 for “The oven”."),
      (
        split("999999999.99"),
        "Ann gets € 679,999,999.99 and Bo gets € 320,000,000.00 of the € 999,999,999.99 for “The oven”.",
      ),
      (turns(7), "In every 7 days, Ann has “The oven” for 5 days and Bo for 2 days."),
      (turns(2), "In every 2 days, Ann has “The oven” for 1 day and Bo for 1 day."),
      (:words("Ann bakes <b>first</b>"), "Ann bakes <b>first</b>"),
    ]
    for (terms, sentence) in sentences {
      mia.send(proposing(mia, id, terms))
      expect becomes_true(15s, () => terms_on(tab) == ["Proposed terms", sentence])
    }

    tab.click("Earlier proposals")
    expect tab.texts(css(".earlier p")) == sentences[..5].reversed().map(pair => pair.1)
  })
}

test "a side is told that its acceptance has lapsed, and only the agreed terms are printed"
    with test_tabs {
  play(() => {
    Cast { mia, ann, bo, id } = buy_out_proposed()
    ann.send(accepting(ann, id))
    wait(24h)
    tab = ann.open_tab("/cases/{id}")
    bo.send(proposing(bo, id, buy_out("6000")))
    expect becomes_true(15s, () => tab.is_visible("Your acceptance has lapsed"))
    expect ann.open_tab("/").texts(css("main h2, .badge")) == ["Your turn", "Accept or decline"]
    desk = mia.open_tab("/cases/{id}")
    expect desk.is_visible("Waiting for Ann and Bo to answer")
    expect desk.texts(css(".people .badge")) == ["Acceptance lapsed", "Submitted", "Mediator"]

    bo.send(accepting(bo, id))
    wait(2s)
    tab.click("Accept")
    tab.click("Accept it")
    expect terms_on(tab) == ["Agreed terms", at_6000, with_note]

    kill()
    start([])
    tab.reload()
    tab.click("Earlier proposals")
    expect tab.texts(css(".earlier p")) == [at_5000, with_note]
    makers = tab.texts(css(".terms-card small"))
    expect makers[0].starts_with("Proposed by Bo on Mar 2, 2027")
    expect makers[1].starts_with("Proposed by Mia on Mar 1, 2027")
    printed = printout(tab)
    expect printed.contains(at_6000) and not printed.contains("5,000")
  })
}

test "terms that arrive while an answer is being confirmed stop it, and are shown" with test_tabs {
  play(() => {
    Cast { ann, bo, id, .. } = buy_out_proposed()
    (tab, answer) = (ann.open_tab("/cases/{id}"), each("Accept", "Decline"))
    tab.click(answer)

    // The page either hears of them first, or finds out from the refusal.
    has_heard = each(true, false)
    if not has_heard {
      tab.set_network(:late_request(2s))
      tab.click("{answer} it")
    }

    bo.send(proposing(bo, id, buy_out("6000")))
    wait(5s)
    if has_heard { tab.click("{answer} it") }
    expect case_for(ann, id).progress.first is :submitted
    expect tab.count(css(".form-error, #notices p")) == 1
    expect tab.has_text(css(if answer == "Accept" { ".terms-card" } else { "dialog" }), at_6000)

    tab.set_network(:ok)
    if answer == "Accept" { tab.click(answer) }
    tab.click("{answer} it")
    expect case_for(ann, id).progress.first
      == if answer == "Accept" { :accepted } else { :declined("") }
  })
}

test "with no terms, the page, the confirmation and the printout say so" with test_tabs {
  play(() => {
    Cast { ann, bo, id, .. } = both_submitted()
    ann.send(accepting(ann, id))
    tab = bo.open_tab("/cases/{id}")
    expect terms_on(tab) == ["Terms", none_set]
    tab.click("Accept")
    expect tab.has_text(css("dialog"), none_set)
    tab.click("Accept it")
    expect tab.is_visible("Ann and Bo have agreed") and printout(tab).contains(none_set)
  })
}

test "a settlement that divides nothing says nothing of terms" with test_tabs {
  play(() => {
    Cast { ann, id, .. } = both_submitted(anns: [70, 30], bos: [30, 70])
    tab = ann.open_tab("/cases/{id}")
    tab.click("Accept")
    expect tab.has_text(css("dialog"), "Your answer is final. It's an agreement once you and Bo")
    expect not tab.screen().lower_ascii().contains("terms")
  })
}

test "the terms of a case that was declined or closed aren't shown as agreed" with test_tabs {
  play(() => {
    Cast { mia, ann, bo, id } = buy_out_proposed()
    ann.send(accepting(ann, id))
    if each(true, false) { bo.send(declining(bo, id, "")) } else { close_case(mia, id) }

    expect terms_on(ann.open_tab("/cases/{id}"))
      == ["Terms that weren't agreed", at_5000, with_note]
  })
}

test "the list's way of sharing isn't printed beside terms that replace it" with test_tabs {
  play(() => {
    Cast { mia, ann, bo, id } = list_sent()
    take_list_back(mia, id)
    oven = copy case_for(mia, id).issues[2]
    reworded = Wording { ..oven.wording, if_shared: "Alternate weeks" }
    _ = mia.send(Server.issues.reword(id, oven.id, Edit.of(oven.wording, reworded)))
    send_list(mia, id)
    ann.send(submission(ann, id, anns_points))
    bo.send(submission(bo, id, bos_points))
    mia.send(proposing(mia, id, buy_out("5000")))

    tab = ann.open_tab("/cases/{id}")
    expect tab.is_visible("The list suggested: Alternate weeks")
    expect not printout(tab).contains("Alternate weeks")
  })
}

// ## The form

fn open_form(person: TestClient, id: Str) -> BrowserTab {
  tab = person.open_tab("/cases/{id}")
  tab.click("Propose terms")
  tab
}

fn parts_on(tab: BrowserTab) -> List<Text> { tab.texts(css(".parts p")) }

test "the form shows both parts of each kind of terms, and sends what it shows" with test_tabs {
  play(() => {
    Cast { mia, id, .. } = both_submitted()
    tab = open_form(mia, id)
    expect tab.has_text(css("dialog"), "Any earlier acceptance will lapse")
    tab.type("Kind of terms", "A buy-out")
    tab.type("Who keeps it", "Bo")
    tab.type("Currency", "€")
    expect parts_on(tab).is_empty()
    tab.type("Value of all of it", "5000")
    expect parts_on(tab) == ["Ann's part: € 3,400.00, paid by Bo", "Bo's part: € 1,600.00"]
    tab.type("Who keeps it", "Ann")
    expect parts_on(tab) == ["Ann's part: € 3,400.00", "Bo's part: € 1,600.00, paid by Ann"]
    tab.type("Note (optional)", "Paid by 1 March")
    tab.click("Propose them")
    expect terms_on(tab) == ["Proposed terms", at_5000, with_note]

    tab.click("Propose terms")
    tab.type("Kind of terms", "A split of money")
    tab.type("Currency", "€")
    tab.type("Sum to divide", "100.01")
    expect parts_on(tab) == ["Ann's part: € 68.01", "Bo's part: € 32.00"]
    tab.click("Propose them")

    tab.click("Propose terms")
    tab.type("Kind of terms", "Turns")
    tab.type("Days in each period", "7")
    expect parts_on(tab) == ["Ann's part: 5 days", "Bo's part: 2 days"]
    tab.click("Propose them")

    tab.click("Propose terms")
    tab.type("Kind of terms", "Words")
    tab.type("The terms", "Ann bakes first")
    expect parts_on(tab).is_empty()
    tab.click("Propose them")
    expect case_for(mia, id).proposals.map(made => made.terms)
      == [buy_out("5000"), split("100.01"), turns(7), :words("Ann bakes first")]
  })
}

// Sends the form, and returns what it says is wrong.
fn complaints(tab: BrowserTab) -> Text {
  tab.click("Propose them")
  tab.texts(css(".field-error, .form-error")).join(" | ")
}

test "the form says why it refuses what's typed" with test_tabs {
  play(() => {
    Cast { mia, id, .. } = both_submitted()
    tab = open_form(mia, id)
    tab.type("Kind of terms", "A split of money")
    tab.type("Currency", "€")
    for amount in ["0", "-5", "1.005", "1,200", "1000000000"] {
      tab.type("Sum to divide", amount)
      expect complaints(tab).contains("from 0.01 to 999999999.99, in digits with no commas")
    }

    tab.type("Sum to divide", "0.01")
    expect complaints(tab) == "Bo's part would round to nothing."
    tab.type("Sum to divide", "5")
    for currency in ["", " ", "dollar"] {
      tab.type("Currency", currency)
      expect complaints(tab) == "Enter a currency of 1 to 5 characters, such as € or USD."
    }

    tab.type("Kind of terms", "Turns")
    for days in ["1", "367"] {
      tab.type("Days in each period", days)
      expect complaints(tab) == "Enter a whole number of days from 2 to 366."
    }

    tab.type("Kind of terms", "Words")
    for words in ["", " "] {
      tab.type("The terms", words)
      expect complaints(tab) == "Write the terms, in up to 600 characters."
    }

    expect case_for(mia, id).proposals.is_empty()
  })
}

test "the form starts from the current terms, and warns whose acceptance will lapse"
    with test_tabs {
  play(() => {
    Cast { ann, bo, id, .. } = buy_out_proposed()
    ann.send(accepting(ann, id))
    anns = ann.open_tab("/cases/{id}")
    expect not anns.is_visible("Propose terms") and not anns.is_visible("Decline")

    tab = open_form(bo, id)
    expect tab.has_text(css("dialog"), "Ann has accepted. That acceptance will lapse")
    expect complaints(tab) == "Those are the current terms already."
    tab.type("Value of all of it", "6000")
    tab.click("Propose them")
    expect terms_on(tab) == ["Proposed terms", at_6000, with_note] and tab.is_visible("Accept")
    expect becomes_true(15s, () => anns.is_visible("Propose terms") and anns.is_visible("Decline"))
  })
}

test "terms that arrive while the form is open stop it once, and what was typed stays"
    with test_tabs {
  play(() => {
    Cast { ann, bo, id, .. } = buy_out_proposed()
    (tab, has_heard) = (open_form(ann, id), each(true, false))
    tab.type("Value of all of it", "4000")
    if not has_heard {
      tab.set_network(:late_request(2s))
      tab.click("Propose them")
    }

    bo.send(proposing(bo, id, buy_out("6000", note: "In cash")))
    wait(5s)
    if has_heard { tab.click("Propose them") }
    expect case_for(ann, id).proposals.size == 2 and tab.count(css(".form-error")) == 1
    expect tab.has_text(css("dialog"), at_6000)

    tab.set_network(:ok)
    tab.click("Propose them")
    expect case_for(ann, id).proposals.last()?.terms == buy_out("4000")
  })
}

test "words that are proposed after an acceptance of no terms take both acceptances"
    with test_tabs {
  play(() => {
    Cast { ann, bo, id, .. } = both_submitted()
    ann.send(accepting(ann, id))
    (tab, words) = (open_form(bo, id), "Ann bakes in the mornings, Bo after two")
    tab.type("Kind of terms", "Words")
    tab.type("The terms", words)
    tab.click("Propose them")
    bo.send(accepting(bo, id))
    expect becomes_true(15s, () => tab.is_visible("Waiting for Ann to answer"))
    ann.send(accepting(ann, id))
    expect becomes_true(15s, () => terms_on(tab) == ["Agreed terms", words])
    expect tab.has_text(css(".current-terms"), "Proposed by Bo, in their own words, on Mar 1")
    expect not tab.is_visible("Propose terms")
  })
}

test "someone who has made ten proposals is told why they can't make more" with test_tabs {
  play(() => {
    Cast { bo, id, .. } = both_submitted()
    for days in 2..12 { bo.send(proposing(bo, id, turns(days))) }
    tab = bo.open_tab("/cases/{id}")
    expect tab.is_visible("You've made all 10 of your proposals in this case.")
    expect not tab.is_visible("Propose terms") and tab.is_visible("Accept")
  })
}

test "the server refuses terms that no form would send" {
  play(() => {
    Cast { mia, id, .. } = both_submitted()
    long = "x".repeat(601)
    refused: List<Text> = [
      `{"split":{"sum":{"currency":"€","amount":"1.005"},"note":""}}`,
      `{"split":{"sum":{"currency":"€","amount":"1000000000"},"note":""}}`,
      `{"split":{"sum":{"currency":" ","amount":"5"},"note":""}}`,
      `{"turns":{"days":367,"note":""}}`,
      `{"turns":{"days":7,"note":"` + long + `"}}`,
      `{"words":"` + long + `"}`,
      `{"words":" "}`,
    ]
    for terms in refused { expect post_terms(mia, id, terms) == 400 }
    expect post_terms(mia, id, `{"split":{"sum":{"currency":"€€€€€","amount":"5"},"note":""}}`)
      == 200
  })
}

fn post_terms(person: TestClient, id: Str, terms: Str) -> Int {
  seen = "\{\"id\":\"{id}\",\"proposal_count\":0}"
  person.post("/_calls/proposals/add", "\{\"seen\":{seen},\"typed\":{terms}}").status()
}
