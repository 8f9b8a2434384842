// Nobody sets points that they can't see.
import test_tabs { BrowserTab, css }
import server/scenarios
import ../share/sides { Pair }
import ./account { joined }
import ./cases { seen_by }
import ./decisions
import ./issues
import ./main { play }
import ./mediation { Note, Title, Wording, bakery, titled }

with scenarios, test_tabs

// Opens Ann's form for a list that has an issue for each want, which both sides have.
fn form_for(wants: [Text]) -> BrowserTab {
  mia = joined("Mia")
  id = mia.send(Server.cases.create(bakery()))
  for i, want in wants {
    both = Pair { first: Note(want), second: Note(want) }
    mia.send(Server.issues.add(id, Wording { ..titled(Title("Issue {i}")), wants: both }))
  }

  mia.send(Server.decisions.send(seen_by(mia, id)))
  joined("Ann").open_tab("/cases/{id}")
}

// Whether all of the target is in the window, with no bar over it.
fn is_clear(tab: BrowserTab, target: Str, window_height: Int) -> Bool {
  box = tab.bounding_box(target)
  bars = tab.bounding_boxes(css(".shell > header, .shell nav, .budget"))
  box.y >= 0.0
    and box.y + box.height <= F64(window_height)
    and not bars.any(bar => bar.overlaps(box))
}

// Goes through every slider and box with Tab, and back. Each stop has a control and its title.
fn tab_through(tab: BrowserTab, issue_count: Size, check_stop: fn(Str, Str)) {
  stops = List.filled_by(2 * issue_count, stop => {
    title: Text = "Issue {stop / 2}"
    control: Text = if stop % 2 == 0 { "How much {title} matters" } else { "Points for {title}" }
    (control, css("h3", text: title))
  })

  tab.focus(css(".shell > header button"))
  for (key, route) in [("tab", copy stops), ("shift+tab", stops.reversed()[1..].list())] {
    for (control, title) in route {
      tab.press(key)
      expect tab.is_focused(control)
      check_stop(control, title)
    }
  }
}

test "each of 20 issues' controls is in view with its title when Tab reaches it" {
  set_time_limit(5m)
  (width, height) = each((1366, 700), (390, 800))
  play(() => {
    tab = form_for(List.filled(20, "To keep it"))
    tab.resize(width, height)
    tab_through(tab, 20, (control, title) => {
      expect is_clear(tab, control, height) and is_clear(tab, title, height)
    })
  })
}
