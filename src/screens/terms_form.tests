// The form that proposes terms.
import test_tabs { BrowserTab, css }
import server/scenarios { TestClient, becomes_true, wait }
import ../../share/terms { buy_out, split, turns }
import ../helpers/bakery { Cast, both_submitted, buy_out_proposed }
import ../helpers/moves { accepting, case_for, proposing }
import ../helpers/pages { at_5000, at_6000, terms_on, with_note }
import ../history
import ../main { play }

with scenarios, test_tabs

fn open_form(person: TestClient, id: Str) -> BrowserTab {
  tab = person.open_tab("/cases/{id}")
  tab.click("Propose terms")
  tab
}

fn parts_on(tab: BrowserTab) -> List<Text> { tab.texts(css(".parts p")) }

test "the form shows both parts of each kind of terms, and sends what it shows" {
  play(() => {
    Cast { mia, id, .. } = both_submitted()
    tab = open_form(mia, id)
    expect tab.has_text(css("dialog"), "Any earlier acceptance will lapse")
    tab.type("Kind of terms", "A buy-out")
    tab.type("Who keeps it", "Bo")
    tab.type("Currency", "€")
    expect parts_on(tab).is_empty()
    tab.type("Value of all of it", "5000")
    expect parts_on(tab) == ["Ann's part: € 3,400.00, paid by Bo", "Bo's part: € 1,600.00"]
    tab.type("Who keeps it", "Ann")
    expect parts_on(tab) == ["Ann's part: € 3,400.00", "Bo's part: € 1,600.00, paid by Ann"]
    tab.type("Note (optional)", "Paid by 1 March")
    tab.click("Propose them")
    expect terms_on(tab) == ["Proposed terms", at_5000, with_note]

    tab.click("Propose terms")
    tab.type("Kind of terms", "A split of money")
    tab.type("Currency", "€")
    tab.type("Sum to divide", "100.01")
    expect parts_on(tab) == ["Ann's part: € 68.01", "Bo's part: € 32.00"]
    tab.click("Propose them")

    tab.click("Propose terms")
    tab.type("Kind of terms", "Turns")
    tab.type("Days in each period", "7")
    expect parts_on(tab) == ["Ann's part: 5 days", "Bo's part: 2 days"]
    tab.click("Propose them")

    tab.click("Propose terms")
    tab.type("Kind of terms", "Words")
    tab.type("The terms", "Ann bakes first")
    expect parts_on(tab).is_empty()
    tab.click("Propose them")
    expect case_for(mia, id).proposals.map(made => made.terms)
      == [buy_out("5000"), split("100.01"), turns(7), :words("Ann bakes first")]
  })
}

// Sends the form, and returns what it says is wrong.
fn complaints(tab: BrowserTab) -> Text {
  tab.click("Propose them")
  tab.texts(css(".field-error, .form-error")).join(" | ")
}

test "the form says why it refuses what's typed" {
  play(() => {
    Cast { mia, id, .. } = both_submitted()
    tab = open_form(mia, id)
    tab.type("Kind of terms", "A split of money")
    tab.type("Currency", "€")
    for amount in ["0", "-5", "1.005", "1,200", "1000000000"] {
      tab.type("Sum to divide", amount)
      expect complaints(tab).contains("from 0.01 to 999999999.99, in digits with no commas")
    }

    tab.type("Sum to divide", "0.01")
    expect complaints(tab) == "Bo's part would round to nothing."
    tab.type("Sum to divide", "5")
    for currency in ["", " ", "dollar"] {
      tab.type("Currency", currency)
      expect complaints(tab) == "Enter a currency of 1 to 5 characters, such as € or USD."
    }

    tab.type("Kind of terms", "Turns")
    for days in ["1", "367"] {
      tab.type("Days in each period", days)
      expect complaints(tab) == "Enter a whole number of days from 2 to 366."
    }

    tab.type("Kind of terms", "Words")
    for words in ["", " "] {
      tab.type("The terms", words)
      expect complaints(tab) == "Write the terms, in up to 600 characters."
    }

    expect case_for(mia, id).proposals.is_empty()
  })
}

test "the form starts from the current terms, and warns whose acceptance will lapse" {
  play(() => {
    Cast { ann, bo, id, .. } = buy_out_proposed()
    ann.send(accepting(ann, id))
    anns = ann.open_tab("/cases/{id}")
    expect not anns.is_visible("Propose terms") and not anns.is_visible("Decline")

    tab = open_form(bo, id)
    expect tab.has_text(css("dialog"), "Ann has accepted. That acceptance will lapse")
    expect complaints(tab) == "Those are the current terms already."
    tab.type("Value of all of it", "6000")
    tab.click("Propose them")
    expect terms_on(tab) == ["Proposed terms", at_6000, with_note] and tab.is_visible("Accept")
    expect becomes_true(15s, () => anns.is_visible("Propose terms") and anns.is_visible("Decline"))
  })
}

test "canceling an answer or a proposal changes nothing, and the form starts afresh" {
  play(() => {
    Cast { bo, id, .. } = buy_out_proposed()
    before = (case_for(bo, id), bo.send(Server.history.recent(id)))
    tab = bo.open_tab("/cases/{id}")
    for answer in ["Accept", "Decline"] {
      tab.click(answer)
      tab.click("Cancel")
    }

    tab.click("Propose terms")
    tab.type("Value of all of it", "6000")
    expect parts_on(tab)[1] == "Bo's part: € 1,920.00, paid by Ann"
    tab.click("Cancel")
    expect (case_for(bo, id), bo.send(Server.history.recent(id))) == before
    tab.click("Propose terms")
    expect tab.value("Value of all of it") == "5000.00"
  })
}

test "terms that arrive while the form is open stop it once, and what was typed stays" {
  play(() => {
    Cast { ann, bo, id, .. } = buy_out_proposed()
    (tab, has_heard) = (open_form(ann, id), each(true, false))
    tab.type("Value of all of it", "4000")
    if not has_heard {
      tab.set_network(:late_request(2s))
      tab.click("Propose them")
    }

    bo.send(proposing(bo, id, buy_out("6000", note: "In cash")))
    wait(5s)
    if has_heard { tab.click("Propose them") }
    expect case_for(ann, id).proposals.size == 2 and tab.count(css(".form-error")) == 1
    expect tab.has_text(css("dialog"), at_6000)

    tab.set_network(:ok)
    tab.click("Propose them")
    expect case_for(ann, id).proposals.last()?.terms == buy_out("4000")
  })
}

test "words that are proposed after an acceptance of no terms take both acceptances" {
  play(() => {
    Cast { ann, bo, id, .. } = both_submitted()
    ann.send(accepting(ann, id))
    (tab, words) = (open_form(bo, id), "Ann bakes in the mornings, Bo after two")
    tab.type("Kind of terms", "Words")
    tab.type("The terms", words)
    tab.click("Propose them")
    bo.send(accepting(bo, id))
    expect becomes_true(15s, () => tab.is_visible("Waiting for Ann to answer"))
    ann.send(accepting(ann, id))
    expect becomes_true(15s, () => terms_on(tab) == ["Agreed terms", words])
    expect tab.has_text(css(".current-terms"), "Proposed by Bo, in their own words, on Mar 1")
    expect not tab.is_visible("Propose terms")
  })
}

test "someone who has made ten proposals is told why they can't make more" {
  play(() => {
    Cast { bo, id, .. } = both_submitted()
    for days in 2..12 { bo.send(proposing(bo, id, turns(days))) }
    tab = bo.open_tab("/cases/{id}")
    expect tab.is_visible("You've made all 10 of your proposals in this case.")
    expect not tab.is_visible("Propose terms") and tab.is_visible("Accept")
  })
}
