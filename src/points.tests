import calls { Edit }
import random
import tasks
import test_tabs { css }
import server/scenarios { becomes_true, kill, start, wait }
import ./cases
import ./helpers/bakery {
  Cast, ann_submitted, anns_points, bakery, bos_points, both_submitted, list_sent, titled,
}
import ./helpers/moves {
  case_for, close_case, lines_for, race, revising, seen_by, send_list, submission, take_list_back,
}
import ./issues
import ./main { play }
import ./mediation { Details }

with scenarios

test "a side submits exactly 100 points, and the mediator has none" {
  play(() => {
    Cast { mia, ann, id, .. } = list_sent()
    expect ann.send(submission(ann, id, [50, 49])) fails e
      and e.message == "Your points add up to 99, and have to add up to 100."
    expect ann.send(submission(ann, id, [50, 51])) fails e and e.message.contains("101")
    twice = lines_for(ann, id, [50]) + lines_for(ann, id, [50])
    expect ann.send(Server.points.submit(seen_by(ann, id), twice)) fails e
      and e.message.contains("add up to 50")
    expect mia.send(submission(mia, id, [100])) fails e and e.kind is :forbidden
  })
}

test "submitted points can only be changed by taking them back" {
  play(() => {
    Cast { ann, id, .. } = ann_submitted()
    saving = Server.points.save(id, lines_for(ann, id, [7]))
    expect ann.send(saving) fails e and e.message.starts_with("You've already submitted.")
    ann.send(Server.points.take_back(id))
    ann.send(saving)
    expect case_for(ann, id).my_points == [7, 10, 30, 10]
  })
}

test "once both have submitted, all three get one settlement, and it's locked for good" {
  play(() => {
    Cast { mia, ann, bo, id } = both_submitted()
    kill()
    start([])
    locked = "Both sides have submitted, so the points and the list are locked."
    expect ann.send(Server.points.take_back(id)) fails e and e.message == locked
    expect bo.send(submission(bo, id, [100])) fails e and e.message == locked
    expect bo.send(Server.points.save(id, lines_for(bo, id, [1]))) fails e and e.message == locked
    expect take_list_back(mia, id) fails e and e.message == locked
    for person in [mia, ann, bo] {
      proposal = case_for(person, id).settlement else panic("no settlement")
      expect proposal.score(:first) * 10 == 704 * proposal.parts()
    }
  })
}

test "once a case is closed, the other side can't reveal a lone side's points by submitting" {
  play(() => {
    Cast { mia, bo, id, .. } = ann_submitted()
    stale = submission(bo, id, bos_points)
    close_case(mia, id)
    for attempt in [stale, submission(bo, id, bos_points)] {
      expect bo.send(attempt) fails e and e.message == "The mediator has closed this case."
    }

    expect case_for(bo, id).settlement is none
  })
}

test "a changed list keeps the points that still apply, but has to be submitted again" {
  play(() => {
    Cast { mia, ann, bo, id } = ann_submitted()
    (stale_submission, stale_lines) = (submission(bo, id, bos_points), lines_for(bo, id, [5]))
    take_list_back(mia, id)
    expect bo.send(stale_submission) fails e and e.message.contains("taken the list back")
    mia.send(Server.issues.remove(id, Seen.of(case_for(mia, id).issues[0])))
    mia.send(Server.issues.add(id, titled("The cat")))
    send_list(mia, id)

    expect bo.send(stale_submission) fails e and e.message.starts_with("The list has changed.")
    expect bo.send(Server.points.save(id, stale_lines)) fails e and e.message.contains("no longer")
    expect case_for(ann, id).my_points == [10, 30, 10, 0]
    expect case_for(ann, id).progress.first is :weighing
  })
}

test "points for the list as it was are refused, however little it has changed" {
  play(() => {
    Cast { mia, bo, id, .. } = list_sent()
    (stale, issue) = (submission(bo, id, bos_points), copy case_for(mia, id).issues[0])
    take_list_back(mia, id)
    match each("wording", "order", "background") {
      "wording" => {
        _ = mia.send(Server.issues.reword(id, issue.id, Edit.of(issue.wording, titled("The debt"))))
      }
      "order" => mia.send(Server.issues.move(id, issue.id, none))
      else => {
        details = Details { ..bakery(), background: "The oven is broken." }
        _ = mia.send(Server.cases.describe(id, Edit.of(bakery(), details)))
      }
    }

    send_list(mia, id)
    expect bo.send(stale) fails e and e.message.starts_with("The list has changed.")
  })
}

test "two sides who submit at once get a settlement" {
  play(() => {
    Cast { mia, ann, bo, id } = list_sent()
    worked = race([
      ann.new_call(submission(ann, id, anns_points)),
      bo.new_call(submission(bo, id, bos_points)),
    ])
    expect worked == [true, true]
    expect case_for(mia, id).settlement is not none
  })
}

test "taking points or the list back as the second side submits either stops the settlement or fails" {
  play(() => {
    Cast { mia, ann, bo, id } = ann_submitted()
    undoing = each(ann.new_call(Server.points.take_back(id)), mia.new_call(revising(mia, id)))
    worked = race([undoing, bo.new_call(submission(bo, id, bos_points))])
    expect worked[0] or worked[1]
    expect (case_for(ann, id).settlement is none) == worked[0]
  })
}

test "a submission is saved whole or not at all, even if the server crashes or its disk fails" {
  play(() => {
    Cast { ann, bo, id, .. } = ann_submitted()
    (same_call, submitting) =
      (bo.with_header("idempotency-key", "k1"), submission(bo, id, bos_points))
    _ = simulate(() => same_call.post_call(submitting))
    same_call.send(submitting)
    expect case_for(ann, id).settlement?.awards.map(award => award.bid.second) == bos_points
  })
}

// ## Through the page

test "a side spreads points, comes back to them, scales them and submits" with test_tabs {
  play(() => {
    Cast { mia, bo, id, .. } = list_sent()
    tab = bo.open_tab("/cases/{id}")
    expect tab.is_visible("100 points left") and tab.is_disabled("Scale to 100")
    tab.type("Points for The name", "60")
    tab.type("How much The van matters", "39")
    expect tab.is_visible("1 point left")

    tab.reload()
    expect tab.value("Points for The van") == "39"
      and tab.value("How much The name matters") == "60"
    tab.type("Points for The lease", "51")
    expect tab.is_visible("50 points too many")
    tab.click("Submit my points")
    expect tab.is_visible("Spread exactly 100 points, and then submit.")
    tab.click("Scale to 100")
    tab.click("Submit my points")
    expect tab.has_text(css("dialog"), "You can take them back until Ann submits.")
    tab.click("Submit them")
    expect tab.texts(css(".my-points")) == ["40 points", "26 points", "0 points", "34 points"]

    desk = mia.open_tab("/cases/{id}")
    expect desk.is_visible("Waiting for Ann") and desk.count(css(".my-points")) == 0
    tab.click("Take my points back")
    expect tab.is_visible("All 100 points spread")
    expect becomes_true(15s, () => desk.is_visible("Waiting for Ann and Bo"))
  })
}

test "the second side is warned that submitting is final, and then sees the settlement"
    with test_tabs {
  play(() => {
    Cast { bo, id, .. } = ann_submitted()
    tab = bo.open_tab("/cases/{id}")
    tab.type("Points for The lease", "100")
    tab.click("Submit my points")
    expect tab.has_text(css("dialog"), "Ann has already submitted.")
    tab.click("Submit them")

    // Bo starts ahead by 100 to 90, and gives up 1/11 of the lease.
    expect tab.texts(css(".total strong")) == ["90.9", "90.9"] and tab.is_visible("Ann 9.1%")
  })
}

test "points show at once, and the last ones are kept, whatever the network does" with test_tabs {
  play(() => {
    Cast { ann, id, .. } = list_sent()
    tab = ann.open_tab("/cases/{id}")
    tab.set_network(each(:late_request(5s), :lost_request(1), :lost_reply(1), :repeat(5s)))
    control = each("How much The van matters", "Points for The van")
    tab.type(control, "10")
    tab.set_network(:ok)
    tab.type(control, "30")
    expect tab.is_visible("70 points left")
    wait(45s)
    expect tab.is_visible("70 points left") and case_for(ann, id).my_points == [0, 30, 0, 0]
  })
}

test "a number that's typed again still follows its slider" with test_tabs {
  play(() => {
    Cast { bo, id, .. } = list_sent()
    bo.send(Server.points.save(id, lines_for(bo, id, [60])))
    tab = bo.open_tab("/cases/{id}")
    tab.type("Points for The name", "60")
    tab.type("How much The name matters", "100")
    expect tab.value("Points for The name") == "100"
  })
}

test "a box can be cleared while typing, and is tidied once it's left" with test_tabs {
  play(() => {
    Cast { bo, id, .. } = list_sent()
    (tab, box) = (bo.open_tab("/cases/{id}"), "Points for The name")
    tab.type(box, "7")
    tab.press("backspace")
    wait(1s)
    expect tab.value(box) == ""
    tab.type(box, "250")
    tab.press("tab")
    expect tab.value(box) == "100" and case_for(bo, id).my_points[0] == 100
  })
}

test "a typed number is kept if the tab is closed, or the list is taken back" with test_tabs {
  play(() => {
    Cast { mia, bo, id, .. } = list_sent()
    tab = bo.open_tab("/cases/{id}")
    tab.type("Points for The name", "60")
    wait(1m)
    if each(true, false) { tab.close() } else { take_list_back(mia, id) }

    wait(1m)
    expect case_for(bo, id).my_points == [60, 0, 0, 0]
  })
}

type Touch = type_number | slide | press_enter | scale

// A scene is slow to start, so each takes many touches. There are few amounts, so they often
// repeat.
test "each box, each slider and the total show the points that are saved" with test_tabs {
  set_time_limit(5m)
  seed = each(0..4)
  play(() => {
    Cast { bo, id, .. } = list_sent()
    (tab, titles) = (bo.open_tab("/cases/{id}"), ["The name", "The van"])
    var given: List<Points> = [0, 0], dice = random.new(seed)
    for _ in 0..60 {
      (touch, position) = (Touch.all[dice.below(Touch.all.size)], dice.below(2))
      (box, slider) = ("Points for {titles[position]}", "How much {titles[position]} matters")
      match touch {
        :type_number | :slide => {
          given[position] = 20 * dice.below(3)
          tab.type(if touch is :slide { slider } else { box }, "{given[position]}")
        }
        :press_enter => if given.sum() != 100 { tab.press_in(box, "enter") }
        :scale => if given.sum() is not 0 | 100 {
          tab.click("Scale to 100")
          first = Points((200 * given[0] + given.sum()) / (2 * given.sum()))
          given = [first, 100 - first]
        }
      }

      wait(1s)
      expect case_for(bo, id).my_points[..2] == given
      for i, title in titles {
        expect tab.value("Points for {title}") == "{given[i]}"
        expect tab.value("How much {title} matters") == "{given[i]}"
      }

      gap = if given.sum() == 100 { "All 100" } else { "{(100 - given.sum()).abs()} point" }
      expect tab.texts(css("output"))[0].starts_with(gap)
    }
  })
}

test "someone who takes their points back a moment too late is told why they can't" with test_tabs {
  play(() => {
    Cast { ann, bo, id, .. } = ann_submitted()
    tab = ann.open_tab("/cases/{id}")
    tab.set_network(:late_request(2s))
    tab.click("Take my points back")
    bo.send(submission(bo, id, bos_points))
    expect becomes_true(10s, () => tab.has_text(css("body"), "the points and the list are locked"))
  })
}

test "all three are shown who gets what, how, and from which points" with test_tabs {
  play(() => {
    Cast { mia, ann, bo, id } = both_submitted()
    tab = each(mia, ann, bo).open_tab("/cases/{id}")
    expect tab.texts(css(".portion h3")) == ["Going Ann's way", "Going Bo's way"]
    expect tab.texts(css(".side-first li strong")) == ["The name", "The oven (68%)"]
    expect tab.texts(css(".side-first li .number")) == ["50", "20.4"]
    expect tab.texts(css(".side-second li strong")) == ["The van", "The oven (32%)", "The lease"]
    expect tab.texts(css(".side-second li .number")) == ["9", "6.4", "55"]
    expect tab.texts(css(".total strong")) == ["70.4", "70.4"]
    expect tab.is_visible("To be shared: The oven")
    expect tab.texts(css(".shares p > *")) == ["Ann 68%", "exactly 17/25", "Bo 32%", "exactly 8/25"]
    expect tab.attribute(css(".shared .bar .side-second"), "style") == "flex-grow: 16;"

    tab.click("Step by step")
    expect tab.texts(css(".steps h3"))[1..]
      == ["2. “The van” shifts to Bo", "3. 32% of “The oven” shifts to Bo"]
    expect tab.texts(css(".steps p"))[..2] == [
      "Ann starts with “The name”, “The van” and “The oven”. Bo starts with “The lease”.",
      "Ann is ahead. Of Ann's issues, this is valued most alike, at 10 points to 9.",
    ]
    expect tab.texts(css(".scores .number")) == ["90", "55", "80", "64", "70.4", "70.4"]
    expect tab.attribute(css(".steps li:nth-child(2) .side-second > div"), "style") == "width: 64%;"

    tab.click("All the points")
    expect tab.texts(css("thead th")) == ["Issue", "Ann", "Bo", "Won by"]

    // The longest bar is for 55 points, and this one is for 50.
    expect tab.attribute(css("tr:first-child .side-first .bar > div"), "style") == "width: 90%;"
    expect tab.texts(css("tbody tr"))
      == ["The name 50 16 Ann", "The van 10 9 Bo", "The oven 30 20 Shared", "The lease 10 55 Bo"]
  })
}

test "several shifts are retold in their order, with the totals after each" with test_tabs {
  play(() => {
    Cast { mia, id, .. } = both_submitted(anns: [7, 9, 40, 44], bos: [10, 10, 75, 5])
    tab = mia.open_tab("/cases/{id}")
    tab.click("Step by step")

    // Bo is still ahead by 15 after two shifts, and so gives up 15/115 of the oven.
    expect tab.texts(css(".steps h3"))[1..] == [
      "2. “The van” shifts to Ann",
      "3. “The name” shifts to Ann",
      "4. 13% of “The oven” shifts to Ann",
    ]
    expect tab.texts(css(".steps p"))[2]
      == "Bo is ahead. Of Bo's issues, this is valued most alike, at 10 points to 7."
    expect tab.texts(css(".scores .number")) == ["44", "95", "53", "85", "60", "75", "65.2", "65.2"]
  })
}
