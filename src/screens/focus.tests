// Nobody sets points that they can't see.
import random
import test_tabs { BrowserTab, css, open_blank_tab }
import server/scenarios
import ../../share/note { Note }
import ../account { joined, sign_in_by_form }
import ../helpers/bakery { disputed, drafted, list_sent }
import ../main { play }
import ../mediation { Title }

with scenarios, test_tabs

// Opens Ann's form for a list that has an issue for each want, which both sides have.
fn form_for(wants: [Text], has_touch: Bool = false) -> BrowserTab {
  list =
    List.filled_by(wants.size, i => disputed(Title("Issue {i}"), Note(wants[i]), Note(wants[i])))
  (id, tab) = (list_sent(list: list).id, open_blank_tab())
  if has_touch { tab.add_touch_screen() }  // which makes the controls taller
  tab.visit("/cases/{id}")
  sign_in_by_form(tab, "Ann", "a-password")
  tab
}

// Whether all of the target is in the window, with no bar over it.
fn is_clear(tab: BrowserTab, target: Str, window_height: Int) -> Bool {
  box = tab.bounding_box(target)
  bars = tab.bounding_boxes(css(".shell > header, .shell nav, .total-bar"))
  box.y >= 0.0
    and box.y + box.height <= F64(window_height)
    and not bars.any(bar => bar.overlaps(box))
}

// Goes through every slider and box with Tab, and back. Each stop has a control and its title.
fn tab_through(tab: BrowserTab, issue_count: Size, check_stop: fn(Str, Str)) {
  stops = List.filled_by(2 * issue_count, stop => {
    title: Text = "Issue {stop / 2}"
    control: Text = if stop % 2 == 0 { "How much {title} matters" } else { "Points for {title}" }
    (control, css("h3", text: title))
  })

  tab.focus(css(".shell > header button"))
  for (key, route) in [("tab", copy stops), ("shift+tab", stops.reversed()[1..].list())] {
    for (control, title) in route {
      tab.press(key)
      expect tab.is_focused(control)
      check_stop(control, title)
    }
  }
}

test "each of 20 issues' controls is in view with its title when Tab reaches it" {
  set_time_limit(5m)
  (width, height) = each((1366, 700), (390, 800))
  play(() => {
    tab = form_for(List.filled(20, "To keep it"))
    tab.resize(width, height)
    tab_through(tab, 20, (control, title) => {
      expect is_clear(tab, control, height) and is_clear(tab, title, height)
    })
  })
}

// The bars and their margins never take more of the window than this.
const most_for_bars = 320.0

test "whatever the window and the wants, the focus is in view, with its title if there's room" {
  set_time_limit(5m)
  (width, height) =
    each((1366, 700), (980, 500), (800, 360), (660, 360), (390, 800), (320, 560), (320, 256))
  play(() => {
    var dice = random.new(width + height)
    wants = List.filled_by(7, _ => "A line.\n".repeat([0, 1, 3, 8, 30][dice.below(5)]))
    tab = form_for(wants, has_touch: width < 900)
    tab.resize(width, height)
    tab_through(tab, 7, (control, title) => {
      box = tab.bounding_box(control)
      has_room = box.y + box.height - tab.bounding_box(title).y <= F64(height) - most_for_bars
      expect is_clear(tab, control, height) and (is_clear(tab, title, height) or not has_room)
    })
  })
}

test "a control that's been scrolled away comes back when a key changes it" {
  play(() => {
    tab = form_for(List.filled(12, "To keep it"))
    control = each("How much Issue 6 matters", "Points for Issue 6")
    tab.focus(control)
    tab.scroll_by(css("form"), 0.0, tab.bounding_box(control).y - 740.0)
    expect not is_clear(tab, control, 800)
    tab.press("up")
    expect tab.value(control) == "1" and is_clear(tab, control, 800)
  })
}

test "a click on a box doesn't move it, so a second click lands on the same issue" {
  play(() => {
    (tab, box) = (form_for(List.filled(12, "To keep it")), "Points for Issue 4")
    tab.scroll_by(css("form"), 0.0, tab.bounding_box(box).y - 60.0)
    before = tab.bounding_box(box)
    tab.point_at(box, 10.0, 10.0)
    tab.pointer_down()
    tab.pointer_up()
    expect tab.is_focused(box) and tab.bounding_box(box) == before
  })
}

test "the focus stays clear of the page's bars in the mediator's list too" {
  set_time_limit(5m)
  play(() => {
    mia = joined("Mia")
    tab = mia.open_tab("/cases/{drafted(mia)}")
    tab.resize(390, 400)
    tab.focus("Edit The name")
    for key in ["tab", "shift+tab"] {
      for _ in 0..11 {
        tab.press(key)
        expect is_clear(tab, css(":focus"), 400)
      }
    }
  })
}
