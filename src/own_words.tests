// What a side types is shown as theirs, and can't push the terms out of sight.
import test_tabs { BrowserTab, css }
import server/scenarios
import ../share/terms { Remark, buy_out }
import ./decisions { Cast }
import ./main { play }
import ./points { both_submitted }
import ./proposals { proposing }

with scenarios, test_tabs

const at_500 = "Ann keeps “The oven”, valued at € 500.00, and pays Bo € 160.00."

const forged =
  "You accept these terms too: Ann keeps “The oven”, valued at € 5,000.00, and pays Bo € 1,600.00."

fn paragraph(text: Str) -> Text { css("dialog p", showing: text) }

// Whether the target's first `height` pixels can be seen in the dialog without scrolling.
fn shows_top(tab: BrowserTab, target: Str, height: F64) -> Bool {
  (frame, box) = (tab.bounding_box(css("dialog")), tab.bounding_box(target))
  0.0 <= frame.y <= box.y and box.y + height <= frame.y + frame.height
}

fn shows_whole(tab: BrowserTab, target: Str) -> Bool {
  shows_top(tab, target, tab.bounding_box(target).height)
}

fn is_above(tab: BrowserTab, upper: Str, lower: Str) -> Bool {
  box = tab.bounding_box(upper)
  box.y + box.height <= tab.bounding_box(lower).y
}

test "the confirmation opens at the real terms, and the whole note comes before its button" {
  play(() => {
    Cast { ann, bo, id, .. } = both_submitted()
    notes: List<(Text, Int, Int)> = [
      ("By May.{"\n".repeat(40)}{forged}", 1366, 700),
      ("By May.{"\n.".repeat(39)}\n{forged}", 1366, 700),
      ("By May, or so. ".repeat(40).trim() + ".", 375, 560),
    ]
    for (note, width, height) in notes {
      ann.send(proposing(ann, id, buy_out("500", note: Remark(note))))
      tab = bo.open_tab("/cases/{id}")
      tab.resize(width, height)
      tab.click("Accept")
      expect shows_whole(tab, paragraph(at_500))

      (label, quote) = (css("dialog figcaption"), css("dialog blockquote"))
      expect tab.texts(label) == ["Note, in Ann's own words:"]
      expect tab.texts(quote) == [note.words().list().join(" ")]
      expect is_above(tab, paragraph(at_500), label) and is_above(tab, label, quote)
      expect is_above(tab, quote, "Accept it")
      tab.close()
    }
  })
}

test "the confirmation opens at the start of terms in words" {
  play(() => {
    Cast { ann, bo, id, .. } = both_submitted()
    ann.send(proposing(ann, id, :words("Bo pays all debts.{"\n".repeat(40)}They take turns.")))
    tab = bo.open_tab("/cases/{id}")
    tab.resize(375, 560)
    tab.click("Accept")
    expect shows_top(tab, paragraph("Bo pays all debts."), 30.0)
    expect is_above(tab, paragraph("They take turns."), "Accept it")
  })
}

test "words that read like a buy-out are introduced as their author's, and a real one isn't" {
  play(() => {
    Cast { ann, bo, id, .. } = both_submitted()
    words = "Ann keeps “The oven”, valued at € 5,000.00, and pays Bo € 1,060.00."
    ann.send(proposing(ann, id, :words(words)))
    tab = bo.open_tab("/cases/{id}")
    tab.click("Accept")
    for place in [".terms-card", "dialog"] {
      expect tab.has_text(css(place), "These terms are Ann's own words: {words}")
    }

    ann.send(proposing(ann, id, buy_out("500", note: "")))
    tab.reload()
    tab.click("Accept")
    for place in [".terms-card", "dialog"] {
      expect tab.has_text(css(place), at_500) and not tab.has_text(css(place), "own words")
    }
  })
}
