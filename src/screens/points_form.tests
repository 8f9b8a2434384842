// Spreading, submitting and taking back points on the page.
import random
import test_tabs { css }
import server/scenarios { becomes_true, wait }
import ../../share/settlement { Points }
import ../helpers/bakery { Cast, ann_submitted, bos_points, list_sent }
import ../helpers/moves { case_for, lines_for, submission, take_list_back }
import ../main { play }
import ../points

with scenarios, test_tabs

test "a side spreads points, comes back to them, scales them and submits" {
  play(() => {
    Cast { mia, bo, id, .. } = list_sent()
    tab = bo.open_tab("/cases/{id}")
    expect tab.is_visible("100 points left") and tab.is_disabled("Scale to 100")
    tab.type("Points for The name", "60")
    tab.type("How much The van matters", "39")
    expect tab.is_visible("1 point left")

    tab.reload()
    expect tab.value("Points for The van") == "39"
      and tab.value("How much The name matters") == "60"
    tab.type("Points for The lease", "51")
    expect tab.is_visible("50 points too many")
    tab.click("Submit my points")
    expect tab.is_visible("Spread exactly 100 points, and then submit.")
    tab.click("Scale to 100")
    tab.click("Submit my points")
    expect tab.has_text(css("dialog"), "You can take them back until Ann submits.")
    tab.click("Submit them")
    expect tab.texts(css(".my-points")) == ["40 points", "26 points", "0 points", "34 points"]

    desk = mia.open_tab("/cases/{id}")
    expect desk.is_visible("Waiting for Ann") and desk.count(css(".my-points")) == 0
    tab.click("Take my points back")
    expect tab.is_visible("All 100 points spread")
    expect becomes_true(15s, () => desk.is_visible("Waiting for Ann and Bo"))
  })
}

test "the second side is warned that submitting is final, and then sees the settlement" {
  play(() => {
    Cast { bo, id, .. } = ann_submitted()
    tab = bo.open_tab("/cases/{id}")
    tab.type("Points for The lease", "100")
    tab.click("Submit my points")
    expect tab.has_text(css("dialog"), "Ann has already submitted.")
    tab.click("Submit them")

    // Bo starts ahead by 100 to 90, and gives up 1/11 of the lease.
    expect tab.texts(css(".total strong")) == ["90.9", "90.9"] and tab.is_visible("Ann 9.1%")
  })
}

test "points show at once, and the last ones are kept, whatever the network does" {
  play(() => {
    Cast { ann, id, .. } = list_sent()
    tab = ann.open_tab("/cases/{id}")
    tab.set_network(each(:late_request(5s), :lost_request(1), :lost_reply(1), :repeat(5s)))
    control = each("How much The van matters", "Points for The van")
    tab.type(control, "10")
    tab.set_network(:ok)
    tab.type(control, "30")
    expect tab.is_visible("70 points left")
    wait(45s)
    expect tab.is_visible("70 points left") and case_for(ann, id).my_points == [0, 30, 0, 0]
  })
}

test "a number that's typed again still follows its slider" {
  play(() => {
    Cast { bo, id, .. } = list_sent()
    bo.send(Server.points.save(id, lines_for(bo, id, [60])))
    tab = bo.open_tab("/cases/{id}")
    tab.type("Points for The name", "60")
    tab.type("How much The name matters", "100")
    expect tab.value("Points for The name") == "100"
  })
}

test "a box can be cleared while typing, and is tidied once it's left" {
  play(() => {
    Cast { bo, id, .. } = list_sent()
    (tab, box) = (bo.open_tab("/cases/{id}"), "Points for The name")
    tab.type(box, "7")
    tab.press("backspace")
    wait(1s)
    expect tab.value(box) == ""
    tab.type(box, "250")
    tab.press("tab")
    expect tab.value(box) == "100" and case_for(bo, id).my_points[0] == 100
  })
}

test "a typed number is kept if the tab is closed, or the list is taken back" {
  play(() => {
    Cast { mia, bo, id, .. } = list_sent()
    tab = bo.open_tab("/cases/{id}")
    tab.type("Points for The name", "60")
    wait(1m)
    if each(true, false) { tab.close() } else { take_list_back(mia, id) }

    wait(1m)
    expect case_for(bo, id).my_points == [60, 0, 0, 0]
  })
}

type Touch = type_number | slide | press_enter | scale

// A scene is slow to start, so each takes many touches. There are few amounts, so they often
// repeat.
test "each box, each slider and the total show the points that are saved" {
  set_time_limit(5m)
  seed = each(0..4)
  play(() => {
    Cast { bo, id, .. } = list_sent()
    (tab, titles) = (bo.open_tab("/cases/{id}"), ["The name", "The van"])
    var given: List<Points> = [0, 0], dice = random.new(seed)
    for _ in 0..60 {
      (touch, position) = (Touch.all[dice.below(Touch.all.size)], dice.below(2))
      (box, slider) = ("Points for {titles[position]}", "How much {titles[position]} matters")
      match touch {
        :type_number | :slide => {
          given[position] = 20 * dice.below(3)
          tab.type(if touch is :slide { slider } else { box }, "{given[position]}")
        }
        :press_enter => if given.sum() != 100 { tab.press_in(box, "enter") }
        :scale => if given.sum() is not 0 | 100 {
          tab.click("Scale to 100")
          first = Points((200 * given[0] + given.sum()) / (2 * given.sum()))
          given = [first, 100 - first]
        }
      }

      wait(1s)
      expect case_for(bo, id).my_points[..2] == given
      for i, title in titles {
        expect tab.value("Points for {title}") == "{given[i]}"
        expect tab.value("How much {title} matters") == "{given[i]}"
      }

      gap = if given.sum() == 100 { "All 100" } else { "{(100 - given.sum()).abs()} point" }
      expect tab.texts(css("output"))[0].starts_with(gap)
    }
  })
}

test "someone who takes their points back a moment too late is told why they can't" {
  play(() => {
    Cast { ann, bo, id, .. } = ann_submitted()
    tab = ann.open_tab("/cases/{id}")
    tab.set_network(:late_request(2s))
    tab.click("Take my points back")
    bo.send(submission(bo, id, bos_points))
    expect becomes_true(10s, () => tab.has_text(css("body"), "the points and the list are locked"))
  })
}
