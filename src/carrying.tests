// Carrying points over to a copy of an ended case.
import calls { Edit, Seen }
import test_tabs { css }
import server/backend { fake_user }
import server/saved_state
import server/scenarios { kill, start, wait }
import ./account { joined }
import ./cases
import ./decisions
import ./helpers/bakery {
  Cast, anns_points, bakery, bos_points, declined_bakery, drafted, list_sent, titled,
}
import ./helpers/moves {
  case_for, close_case, lines_for, race, send_list, sending, sent_again, submission, take_list_back,
}
import ./helpers/pages { boxes, has_line, submit_form }
import ./issues
import ./main { play }
import ./points
import ./state { with_older_copy }

with scenarios

test "a copy opens with each side's points, which they still have to submit" with test_tabs {
  play(() => {
    Cast { mia, ann, bo, id: declined_id } = declined_bakery()
    id = sent_again(mia, declined_id)
    (anns, bos, desk) =
      (ann.open_tab("/cases/{id}"), bo.open_tab("/cases/{id}"), mia.open_tab("/cases/{id}"))
    expect boxes(anns) == "50, 10, 30, 10" and boxes(bos) == "16, 9, 20, 55"
    expect has_line(anns) and has_line(bos) and not has_line(desk)
    expect desk.is_visible("Waiting for Ann and Bo") and desk.count(css(".my-points")) == 0
    expect desk.texts(css(".history p")) == ["Mia sent the list"]

    // A submission has only the points that are sent with it.
    expect ann.send(submission(ann, id, [])) fails e and e.message.contains("add up to 0")

    submit_form(anns)
    expect case_for(ann, id).progress.first is :submitted and case_for(ann, id).settlement is none
    submit_form(bos)
    expect bos.texts(css(".side-first li strong")) == ["The name", "The oven (68%)"]
    expect bos.is_visible("exactly 17/25") and bos.texts(css(".total strong")) == ["70.4", "70.4"]
  })
}

test "carried points follow their issues, and aren't scaled" with test_tabs {
  play(() => {
    Cast { mia, ann, bo, id: declined_id } = declined_bakery()
    id = mia.send(Server.decisions.start_again(declined_id))
    [name, van, oven, lease] = copy case_for(mia, id).issues else panic("not four issues")
    mia.send(Server.issues.remove(id, Seen.of(van)))
    _ = mia.send(Server.issues.reword(id, oven.id, Edit.of(oven.wording, titled("The big oven"))))
    mia.send(Server.issues.move(id, lease.id, name.id))
    mia.send(Server.issues.add(id, titled("The website")))
    send_list(mia, id)

    for (side, carried, left) in [(copy ann, "10, 50, 30, 0", 10), (bo, "55, 16, 20, 0", 9)] {
      tab = side.open_tab("/cases/{id}")
      expect boxes(tab) == carried and tab.is_visible("{left} points left") and has_line(tab)
      tab.click("Submit my points")
      expect tab.is_visible("Spread exactly 100 points, and then submit.")
      expect side.send(submission(side, id, case_for(side, id).my_points)) fails e
        and e.message.contains("add up to {100 - left}")
      tab.type("Points for The website", "{left}")
      submit_form(tab)
    }

    tab = ann.open_tab("/cases/{id}")
    expect tab.texts(css(".side-first li strong")) == ["The name", "The big oven (68%)"]
    expect tab.is_visible("exactly 17/25") and tab.texts(css(".total strong")) == ["70.4", "70.4"]
  })
}

test "points that were only saved are carried too" with test_tabs {
  play(() => {
    Cast { mia, ann, bo, id: closed_id } = list_sent()
    ann.send(Server.points.save(closed_id, lines_for(ann, closed_id, [40, 0, 25])))
    close_case(mia, closed_id)
    id = sent_again(mia, closed_id)
    (anns, bos) = (ann.open_tab("/cases/{id}"), bo.open_tab("/cases/{id}"))
    expect boxes(anns) == "40, 0, 25, 0" and anns.is_visible("35 points left") and has_line(anns)
    expect boxes(bos) == "0, 0, 0, 0" and not has_line(bos)
  })
}

test "a change to carried points stays, even to 0, and leaves the ended case alone" with test_tabs {
  play(() => {
    Cast { mia, ann, bo, id: declined_id } = declined_bakery()
    declined = case_for(ann, declined_id)
    id = sent_again(mia, declined_id)
    tab = ann.open_tab("/cases/{id}")
    tab.type("Points for The name", "0")
    expect boxes(tab) == "0, 10, 30, 10" and not has_line(tab)

    kill()
    start([])
    tab.reload()
    expect boxes(tab) == "0, 10, 30, 10" and not has_line(tab)

    take_list_back(mia, id)
    expect case_for(bo, id).my_points == bos_points
    send_list(mia, id)
    tab.reload()
    expect boxes(tab) == "0, 10, 30, 10" and not has_line(tab)
    bos = bo.open_tab("/cases/{id}")
    expect boxes(bos) == "16, 9, 20, 55" and has_line(bos)

    for title in ["The van", "The oven", "The lease"] { tab.type("Points for {title}", "0") }
    tab.reload()
    expect boxes(tab) == "0, 0, 0, 0"
    expect case_for(ann, declined_id) == declined and declined.my_points == anns_points

    // The points that she cleared don't come back in a third try.
    close_case(mia, id)
    tab.visit("/cases/{sent_again(mia, id)}")
    expect boxes(tab) == "0, 0, 0, 0" and not has_line(tab)
  })
}

test "a copy of a copy has the points as they then stood, opened or not" with test_tabs {
  play(() => {
    Cast { mia, ann, bo, id: declined_id } = declined_bakery()
    second_id = sent_again(mia, declined_id)
    ann.send(Server.points.save(second_id, lines_for(ann, second_id, [0, 10, 30, 60])))
    close_case(mia, second_id)
    id = sent_again(mia, second_id)
    (anns, bos) = (ann.open_tab("/cases/{id}"), bo.open_tab("/cases/{id}"))
    expect boxes(anns) == "0, 10, 30, 60" and boxes(bos) == "16, 9, 20, 55"
    expect has_line(anns) and has_line(bos)

    // Another copy of the first case has that case's points.
    expect case_for(ann, sent_again(mia, declined_id)).my_points == anns_points
  })
}

test "a case that ended earlier is copied with its points, but an earlier copy has none" {
  (mia, ann) = (fake_user("Mia"), fake_user("Ann"))
  var db = with_older_copy(), tx = saved_state.fake_tx("Mia", Moment.epoch())
  new_id = decisions.start_again(mia, edit db, edit tx, "1")
  for id in [copy new_id, "2"] {
    decisions.send(mia, edit db, edit tx, Seen.of(cases.one(mia, db, id).standing))
  }

  (newer, older) = (cases.one(ann, db, new_id), cases.one(ann, db, "2"))
  expect newer.my_points == [70, 30] and newer.are_points_carried
  expect older.my_points == [0, 0] and not older.are_points_carried
}

test "points for a removed issue aren't saved again, to be passed on to each later copy" {
  (mia, ann) = (fake_user("Mia"), fake_user("Ann"))
  var db = with_older_copy(), tx = saved_state.fake_tx("Mia", Moment.epoch())
  id = decisions.start_again(mia, edit db, edit tx, "1")
  issues.remove(mia, edit db, id, Seen.of(cases.one(mia, db, id).issues[0]))
  issues.add(mia, edit db, edit tx, id, titled("van"))
  decisions.send(mia, edit db, edit tx, Seen.of(cases.one(mia, db, id).standing))
  expect cases.one(ann, db, id).my_points == [30, 0]
  points.save(ann, edit db, id, [points.Line { issue_id: "oven", points: 5 }])
  expect db.own_ballot(db.seat(ann, id)).points.keys() == ["oven"]
}

test "a case that's written from scratch has no points, however like an ended one it is"
    with test_tabs {
  play(() => {
    Cast { mia, ann, bo, .. } = declined_bakery()
    id = drafted(mia)
    send_list(mia, id)
    for side in [ann, bo] {
      tab = side.open_tab("/cases/{id}")
      expect boxes(tab) == "0, 0, 0, 0" and not has_line(tab)
    }
  })
}

test "points go with the person, whoever the mediator makes the sides" {
  play(() => {
    Cast { mia, ann, bo, id: declined_id } = declined_bakery()
    id = mia.send(Server.decisions.start_again(declined_id))

    // Bo changes sides and is renamed. Eve takes his place, and Ann's name.
    var details = bakery("Bo", "Eve")
    details.sides.first.name = "Robert"
    details.sides.second.name = "Ann"
    _ = mia.send(Server.cases.describe(id, Edit.of(bakery(), details)))
    send_list(mia, id)
    expect case_for(bo, id).my_points == bos_points
    expect case_for(joined("Eve"), id).my_points == [0, 0, 0, 0]

    // Ann had no points in that case, so she has none in a copy of it.
    close_case(mia, id)
    third_id = mia.send(Server.decisions.start_again(id))
    _ = mia.send(Server.cases.describe(third_id, Edit.of(details, bakery())))
    send_list(mia, third_id)
    expect case_for(ann, third_id).my_points == [0, 0, 0, 0]
    expect case_for(bo, third_id).my_points == bos_points
  })
}

test "the line goes at the first change or submission, and doesn't come back" with test_tabs {
  play(() => {
    Cast { mia, ann, id: declined_id, .. } = declined_bakery()
    id = sent_again(mia, declined_id)
    ann.send(Server.points.save(id, lines_for(ann, id, anns_points)))  // This changes no number.
    tab = ann.open_tab("/cases/{id}")
    expect has_line(tab)

    if each("change", "submit") == "change" {
      tab.set_network(:late_request(5s))
      for amount in ["49", "50"] {
        tab.type("How much The name matters", amount)
        expect not has_line(tab)
      }

      tab.set_network(:ok)
      wait(45s)
    } else {
      submit_form(tab)
      tab.click("Take my points back")
    }

    tab.reload()
    expect boxes(tab) == "50, 10, 30, 10" and not has_line(tab)
  })
}

test "there's no line for someone whose only points were for an issue that's gone" with test_tabs {
  play(() => {
    Cast { mia, ann, id: closed_id, .. } = list_sent()
    ann.send(submission(ann, closed_id, [100]))
    close_case(mia, closed_id)
    id = mia.send(Server.decisions.start_again(closed_id))
    mia.send(Server.issues.remove(id, Seen.of(case_for(mia, id).issues[0])))
    send_list(mia, id)
    tab = ann.open_tab("/cases/{id}")
    expect boxes(tab) == "0, 0, 0" and not has_line(tab)
  })
}

test "a copy that's sent as its sides are swapped gives each person their own points" {
  play(() => {
    Cast { mia, ann, bo, id: declined_id } = declined_bakery()
    id = mia.send(Server.decisions.start_again(declined_id))
    swapping = Server.cases.describe(id, Edit.of(bakery(), bakery("Bo", "Ann")))
    worked = race([mia.new_call(sending(mia, id)), mia.new_call(swapping)])
    expect worked[0] != worked[1]
    if not worked[0] { send_list(mia, id) }
    expect case_for(ann, id).my_points == anns_points and case_for(bo, id).my_points == bos_points
  })
}

test "a copy is never sent without its points, even if the server crashes or its disk fails" {
  play(() => {
    Cast { mia, ann, bo, id: declined_id } = declined_bakery()
    id = mia.send(Server.decisions.start_again(declined_id))
    (same_caller, call) = (mia.with_header("idempotency-key", "k1"), sending(mia, id))
    _ = simulate(() => same_caller.post_call(call))
    same_caller.send(call)
    expect case_for(ann, id).my_points == anns_points and case_for(bo, id).my_points == bos_points
  })
}

// Two copies of one case have the same issue ids.
test "a change that's still being saved in one copy doesn't show in another" with test_tabs {
  play(() => {
    Cast { mia, ann, id: declined_id, .. } = declined_bakery()
    (one, another) = (sent_again(mia, declined_id), sent_again(mia, declined_id))
    tab = ann.open_tab("/cases/{one}")
    tab.set_network(each(:late_request(5s), :lost_request(1), :lost_reply(1)))
    tab.type("How much The name matters", "7")
    tab.set_network(:ok)
    tab.click("Cases")
    tab.click(css(`a[href="/cases/` + another + `"]`))
    expect boxes(tab) == "50, 10, 30, 10" and has_line(tab)
    wait(45s)
    expect case_for(ann, one).my_points == [7, 10, 30, 10]
    expect case_for(ann, another).my_points == anns_points
  })
}
