// A side's points only change when they set them, and the form then shows what's saved.
import random
import test_tabs { BrowserTab, css, open_blank_tab }
import server/scenarios { TestClient, wait }
import ../../share/settlement { Points }
import ../account { sign_in_by_form }
import ../helpers/bakery { Cast, anns_points, declined_bakery }
import ../helpers/moves { case_for, lines_for, sent_again }
import ../helpers/pages { boxes, has_line }
import ../main { play }
import ../points

with scenarios, test_tabs

const titles: List<Text> = ["The name", "The van", "The oven", "The lease"]

data Phone { tab: BrowserTab, ann: TestClient, id: Text }

// Ann has opened a copy that has her 50, 10, 30, 10.
fn copy_on_phone() -> Phone {
  Cast { mia, ann, id: declined_id, .. } = declined_bakery()
  (id, tab) = (sent_again(mia, declined_id), open_blank_tab(browser: "phone"))
  tab.add_touch_screen()
  tab.resize(390, 800)
  tab.visit("/cases/{id}")
  sign_in_by_form(tab, "Ann", "a-password")
  Phone { tab, ann, id }
}

// The form's boxes and sliders show these points, and so does the server.
fn Phone.expect_points(self, expected: [Points]) {
  wait(1s)
  expect case_for(@ann, @id).my_points == expected
  expect boxes(@tab) == expected.map(n => "{n}").join(", ")
  expect titles.map(title => @tab.value(slider(title))) == expected.map(n => "{n}")
}

fn slider(title: Str) -> Text { "How much {title} matters" }

// Scrolls the slider to the middle of the window, and returns the point that stands for `amount`.
fn spot(tab: BrowserTab, title: Str, amount: Int) -> (F64, F64) {
  tab.scroll_by(css("form"), 0.0, tab.bounding_box(slider(title)).y - 400.0)
  (box, knob) = (tab.bounding_box(slider(title)), 16.0)
  (knob / 2.0 + (box.width - knob) * F64(amount) / 100.0, box.height / 2.0)
}

fn touch(tab: BrowserTab, title: Str, from: Int, to: Int) {
  (start, end) = (spot(tab, title, from), spot(tab, title, to))
  tab.finger_down(slider(title), start.0, start.1)
  if to != from { tab.finger_move(slider(title), end.0, end.1) }
}

// Drags with the mouse through each of these amounts, and lets go.
fn drag(tab: BrowserTab, title: Str, amounts: [Int]) {
  for i, (x, y) in amounts.map(amount => spot(tab, title, amount)) {
    tab.point_at(slider(title), x, y)
    if i == 0 { tab.pointer_down() }
  }

  tab.pointer_up()
}

test "a swipe that starts on a slider only scrolls" {
  play(() => {
    phone = copy_on_phone()
    (tab, van) = (phone.tab, slider("The van"))
    (x, y) = spot(tab, "The van", 67)
    top = tab.bounding_box(van).y
    tab.finger_down(van, x, y)
    expect boxes(tab) == "50, 10, 30, 10" and has_line(tab)
    tab.finger_move(van, x, y - 200.0)
    tab.finger_up()
    expect tab.bounding_box(van).y < top - 100.0
    phone.expect_points(anns_points)
    expect has_line(tab)
  })
}

test "a drag that's canceled is dropped, and one that's let go is saved" {
  play(() => {
    phone = copy_on_phone()
    touch(phone.tab, "The name", 50, 68)
    expect boxes(phone.tab) == "68, 10, 30, 10"
    phone.tab.cancel_touch()
    phone.expect_points(anns_points)

    touch(phone.tab, "The van", 10, 25)
    phone.tab.finger_up()
    phone.expect_points([50, 25, 30, 10])
  })
}

test "a slider that's dragged away and back then follows another device" {
  play(() => {
    phone = copy_on_phone()
    Phone { tab, ann, id } = copy phone
    (title, amount) = each(("The name", 50), ("The oven", 30))
    drag(tab, title, [amount, 80, amount])
    phone.expect_points(anns_points)
    expect has_line(tab)

    ann.send(Server.points.save(id, lines_for(ann, id, [20, 10, 30, 40])))
    wait(5s)
    phone.expect_points([20, 10, 30, 40])
    expect tab.is_visible("All 100 points spread")
  })
}

test "a drag that's let go off the slider ends too, and saves nothing if it's back where it began" {
  play(() => {
    Phone { tab, ann, id } = copy_on_phone()
    (name, start, away) = (slider("The name"), spot(tab, "The name", 50), spot(tab, "The name", 80))
    tab.point_at(name, start.0, start.1)
    tab.pointer_down()
    tab.point_at(name, away.0, away.1)
    expect boxes(tab) == "80, 10, 30, 10"
    tab.point_at(name, start.0, 150.0)
    tab.set_network(:late_request(3s), optional: true)
    tab.pointer_up()
    ann.send(Server.points.save(id, lines_for(ann, id, [20, 10, 30, 40])))
    wait(15s)
    Phone { tab, ann, id }.expect_points([20, 10, 30, 40])
  })
}

// Whether a gesture sets the points.
table Gesture               | sets: Bool {
  tap                       | true
  finger_drag               | true
  mouse_drag                | true
  arrow_key                 | true
  type_number               | true
  save_elsewhere            | true
  save_elsewhere_while_held | true
  swipe                     | false
  canceled_press            | false
  canceled_drag             | false
  finger_away_and_back      | false
  mouse_away_and_back       | false
  wheel_over_box            | false
}

fn Phone.perform(self, gesture: Gesture, position: Size, from: Points, to: Points) {
  (tab, title) = (copy @tab, titles[position])
  (control, box) = (slider(title), "Points for {title}")
  (start, end) = (spot(tab, title, from), spot(tab, title, to))
  elsewhere = Server.points.save(@id, [
    points.Line { issue_id: case_for(@ann, @id).issues[position].id, points: to },
  ])
  match gesture {
    :tap | :canceled_press => touch(tab, title, to, to)
    :finger_drag | :canceled_drag => touch(tab, title, from, to)
    :finger_away_and_back => {
      touch(tab, title, from, to)
      tab.finger_move(control, start.0, start.1)
    }
    :swipe => {
      tab.finger_down(control, end.0, end.1)
      tab.finger_move(control, end.0 + 20.0, end.1 + if to % 2 == 0 { 120.0 } else { -120.0 })
    }
    :save_elsewhere_while_held => {
      touch(tab, title, from, from)
      @ann.send(elsewhere)
      wait(5s)
    }
    :mouse_drag => drag(tab, title, [from, to])
    :mouse_away_and_back => drag(tab, title, [from, to, from])
    :arrow_key => {
      tab.type(control, "{to - 1}")
      tab.press_in(control, "right")
    }
    :type_number => tab.type(box, "{to}")
    :save_elsewhere => {
      @ann.send(elsewhere)
      wait(5s)
    }
    :wheel_over_box => {
      tab.focus(box)
      tab.scroll_by(box, 0.0, 100.0)
    }
  }

  if gesture is :canceled_press | :canceled_drag { tab.cancel_touch() }
  if gesture is :tap | :finger_drag | :finger_away_and_back | :swipe | :save_elsewhere_while_held {
    tab.finger_up()
  }
}

test "after any gestures, the form and the server have just the points that were set" {
  set_time_limit(5m)
  seed = each(0..3)
  play(() => {
    phone = copy_on_phone()
    var given = anns_points, dice = random.new(seed), gestures = Gesture.all[..] + Gesture.all
    var has_set_any = false
    dice.shuffle(edit gestures)
    for gesture in gestures {
      // This is far enough from the knob for the browser to count it as a move.
      position = dice.below(2)
      to = Points(1 + (given[position] + 20 + dice.below(60)) % 99)
      phone.perform(gesture, position, given[position], to)
      if gesture.sets { given[position] = to }
      has_set_any = has_set_any or gesture.sets
      phone.expect_points(given)
      expect has_line(phone.tab) == not has_set_any
    }
  })
}

test "End and Home set a slider and save it, and the points can then be scaled" {
  play(() => {
    phone = copy_on_phone()
    phone.tab.press_in(slider("The van"), "end")
    phone.tab.press_in(slider("The name"), "home")
    phone.expect_points([0, 100, 30, 10])
    expect phone.tab.is_visible("40 points too many")
    phone.tab.click("Scale to 100")
    phone.expect_points([0, 72, 21, 7])
  })
}
