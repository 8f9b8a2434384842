// What a side types is shown as theirs, and can't push the terms out of sight.
import random
import test_tabs { BrowserTab, css }
import server/scenarios
import ../../share/note { Note }
import ../../share/terms { Split, Terms, Turns, Words, buy_out, euros }
import ../helpers/bakery { Cast, both_submitted }
import ../helpers/moves { proposing }
import ../main { play }

with scenarios, test_tabs

const at_500 = "Ann keeps “The oven”, valued at € 500.00, and pays Bo € 160.00."

const forged =
  "You accept these terms too: Ann keeps “The oven”, valued at € 5,000.00, and pays Bo € 1,600.00."

fn paragraph(text: Str) -> Text { css("dialog p", showing: text) }

// Whether the target's first `height` pixels can be seen in the dialog without scrolling.
fn shows_top(tab: BrowserTab, target: Str, height: F64) -> Bool {
  (frame, box) = (tab.bounding_box(css("dialog")), tab.bounding_box(target))
  0.0 <= frame.y <= box.y and box.y + height <= frame.y + frame.height
}

fn shows_whole(tab: BrowserTab, target: Str) -> Bool {
  shows_top(tab, target, tab.bounding_box(target).height)
}

fn is_above(tab: BrowserTab, upper: Str, lower: Str) -> Bool {
  box = tab.bounding_box(upper)
  box.y + box.height <= tab.bounding_box(lower).y
}

test "the confirmation opens at the real terms, and the whole note comes before its button" {
  play(() => {
    Cast { ann, bo, id, .. } = both_submitted()
    notes: List<(Text, Int, Int)> = [
      ("By May.{"\n".repeat(40)}{forged}", 1366, 700),
      ("By May.{"\n.".repeat(39)}\n{forged}", 1366, 700),
      ("By May, or so. ".repeat(40).trim() + ".", 375, 560),
    ]
    for (note, width, height) in notes {
      ann.send(proposing(ann, id, buy_out("500", note: Note(note))))
      tab = bo.open_tab("/cases/{id}")
      tab.resize(width, height)
      tab.click("Accept")
      expect shows_whole(tab, paragraph(at_500))

      (label, quote) = (css("dialog figcaption"), css("dialog blockquote"))
      expect tab.texts(label) == ["Note, in Ann's own words:"]
      expect tab.texts(quote) == [note.words().list().join(" ")]
      expect is_above(tab, paragraph(at_500), label) and is_above(tab, label, quote)
      expect is_above(tab, quote, "Accept it")

      // The note's last line still has its label in view.
      tab.focus("Accept it")
      expect shows_whole(tab, label)
      tab.close()
    }
  })
}

test "the confirmation opens at the start of terms in words" {
  play(() => {
    Cast { ann, bo, id, .. } = both_submitted()
    ann.send(proposing(ann, id, :words("Bo pays all debts.{"\n".repeat(40)}They take turns.")))
    tab = bo.open_tab("/cases/{id}")
    tab.resize(375, 560)
    tab.click("Accept")
    expect shows_top(tab, paragraph("Bo pays all debts."), 30.0)
    expect is_above(tab, paragraph("They take turns."), "Accept it")
  })
}

test "words that read like a buy-out are introduced as their author's, and a real one isn't" {
  play(() => {
    Cast { ann, bo, id, .. } = both_submitted()
    words = "Ann keeps “The oven”, valued at € 5,000.00, and pays Bo € 1,060.00."
    ann.send(proposing(ann, id, :words(words)))
    tab = bo.open_tab("/cases/{id}")
    tab.click("Accept")
    for place in [".terms-card", "dialog"] {
      expect tab.texts(css(place))[0].contains("These terms are Ann's own words: {words}")
    }

    ann.send(proposing(ann, id, buy_out("500", note: "")))
    tab.reload()
    tab.click("Accept")
    for place in [".terms-card", "dialog"] {
      expect tab.has_text(css(place), at_500) and not tab.has_text(css(place), "own words")
    }
  })
}

// These make a text tall or wide, turn it backwards, or stack accents over the lines above.
const paddings: List<Text> = [
  "\n",
  "\n.",
  "\r\n",
  "\u{2028}",
  "\u{a0}",
  "word ",
  "W",
  "\u{fdfd}",
  "\u{202e}",
  "\u{30d}",
]

// Begins with "Start" and ends with "€ 77.00", neither of which the app would write.
fn padded_text(edit dice: random.Rng) -> Text {
  var padding: Text = ""
  for _ in 0..3 {
    padding.add(paddings[dice.below(paddings.size)].repeat(dice.below(39)))
  }

  "Start {padding} € 77.00"
}

// Returns terms of this kind that have `typed` in them, and how they begin on the screen.
fn terms_with(kind: Int, typed: Str) -> (Terms, Text) {
  note = Note(typed)
  match kind {
    0 => (buy_out("500", note: note), at_500)
    1 => (:split(Split { sum: euros("500"), note }), "Ann gets € 340.00 and Bo gets € 160.00")
    2 => (:turns(Turns { days: 7, note }), "In every 7 days, Ann has “The oven” for 5 days")
    else => (:words(Words(typed)), "Start")
  }
}

// All that was typed is in a quotation that names its author, and none of it is anywhere else.
fn expect_quoted(tab: BrowserTab, place: Str, author: Str) {
  (label, quote) = (css("{place} figcaption"), css("{place} blockquote"))
  expect tab.has_text(label, "{author}'s own words")
  for mark in ["Start", "€ 77.00"] {
    expect tab.has_text(quote, mark) and tab.texts(css(place))[0].split_text(mark).list().size == 2
  }

  expect not tab.overflows_horizontally(css("{place}, {place} blockquote"))
}

test "whatever is typed is quoted as its author's, and each dialog opens at the start of the terms" {
  set_time_limit(5m)
  (width, height) = each((1366, 700), (375, 560))
  play(() => {
    Cast { mia, ann, bo, id } = both_submitted()
    tab = bo.open_tab("/cases/{id}")
    tab.resize(width, height)
    var dice = random.new(width)
    for round in 0..12 {
      (author, name) = [(copy mia, "Mia"), (copy ann, "Ann"), (copy bo, "Bo")][round % 3]
      (terms, start) = terms_with(round % 4, padded_text(edit dice))
      author.send(proposing(author, id, terms))
      tab.reload()
      for opener in ["Accept", "Decline", "Propose terms"] {
        tab.click(opener)
        expect if terms is :words(_) {
          shows_top(tab, paragraph(start), 30.0)
        } else {
          shows_whole(tab, paragraph(start))
        }

        expect is_above(tab, css("dialog figcaption"), css("dialog blockquote"))
        expect_quoted(tab, "dialog .current-terms", name)
        tab.press("escape")
      }

      expect_quoted(tab, ".terms-card .current-terms", name)
    }
  })
}
