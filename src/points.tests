import calls { Edit }
import server/scenarios { kill, start }
import ./cases
import ./helpers/bakery {
  Cast, ann_submitted, anns_points, bakery, bos_points, both_submitted, list_sent, titled,
}
import ./helpers/moves {
  case_for, close_case, lines_for, race, revising, seen_by, send_list, submission, take_list_back,
}
import ./issues
import ./main { play }
import ./mediation { Details }

with scenarios

test "a side submits exactly 100 points, and the mediator has none" {
  play(() => {
    Cast { mia, ann, id, .. } = list_sent()
    expect ann.send(submission(ann, id, [50, 49])) fails e
      and e.message == "Your points add up to 99, and have to add up to 100."
    expect ann.send(submission(ann, id, [50, 51])) fails e and e.message.contains("101")
    twice = lines_for(ann, id, [50]) + lines_for(ann, id, [50])
    expect ann.send(Server.points.submit(seen_by(ann, id), twice)) fails e
      and e.message.contains("add up to 50")
    expect mia.send(submission(mia, id, [100])) fails e and e.kind is :forbidden
  })
}

test "submitted points can only be changed by taking them back" {
  play(() => {
    Cast { ann, id, .. } = ann_submitted()
    saving = Server.points.save(id, lines_for(ann, id, [7]))
    expect ann.send(saving) fails e and e.message.starts_with("You've already submitted.")
    ann.send(Server.points.take_back(id))
    ann.send(saving)
    expect case_for(ann, id).my_points == [7, 10, 30, 10]
  })
}

test "a side that has submitted is told first of a changed list, then that it has, then of its lines" {
  play(() => {
    Cast { mia, ann, id, .. } = list_sent()
    (stale, stale_lines) = (submission(ann, id, anns_points), lines_for(ann, id, [5]))
    take_list_back(mia, id)
    mia.send(Server.issues.remove(id, Seen.of(case_for(mia, id).issues[0])))
    send_list(mia, id)
    ann.send(submission(ann, id, [100]))

    expect ann.send(stale) fails e and e.message.starts_with("The list has changed.")
    for call in [
      Server.points.save(id, stale_lines),
      Server.points.submit(seen_by(ann, id), stale_lines),
    ] {
      expect ann.send(call) fails e
        and e.kind is :invalid
        and e.message == "You've already submitted. Take your points back to change them."
    }
  })
}

test "once both have submitted, all three get one settlement, and it's locked for good" {
  play(() => {
    Cast { mia, ann, bo, id } = both_submitted()
    kill()
    start([])
    locked = "Both sides have submitted, so the points and the list are locked."
    expect ann.send(Server.points.take_back(id)) fails e and e.message == locked
    expect bo.send(submission(bo, id, [100])) fails e and e.message == locked
    expect bo.send(Server.points.save(id, lines_for(bo, id, [1]))) fails e and e.message == locked
    expect take_list_back(mia, id) fails e and e.message == locked
    for person in [mia, ann, bo] {
      settlement = case_for(person, id).settlement else panic("no settlement")
      expect settlement.score(:first) * 10 == 704 * settlement.parts()
    }
  })
}

test "once a case is closed, the other side can't reveal a lone side's points by submitting" {
  play(() => {
    Cast { mia, bo, id, .. } = ann_submitted()
    stale = submission(bo, id, bos_points)
    close_case(mia, id)
    for attempt in [stale, submission(bo, id, bos_points)] {
      expect bo.send(attempt) fails e and e.message == "The mediator has closed this case."
    }

    expect case_for(bo, id).settlement is none
  })
}

test "a changed list keeps the points that still apply, but has to be submitted again" {
  play(() => {
    Cast { mia, ann, bo, id } = ann_submitted()
    (stale_submission, stale_lines) = (submission(bo, id, bos_points), lines_for(bo, id, [5]))
    take_list_back(mia, id)
    expect bo.send(stale_submission) fails e and e.message.contains("taken the list back")
    mia.send(Server.issues.remove(id, Seen.of(case_for(mia, id).issues[0])))
    mia.send(Server.issues.add(id, titled("The cat")))
    send_list(mia, id)

    expect bo.send(stale_submission) fails e and e.message.starts_with("The list has changed.")
    expect bo.send(Server.points.save(id, stale_lines)) fails e and e.message.contains("no longer")
    expect case_for(ann, id).my_points == [10, 30, 10, 0]
    expect case_for(ann, id).progress.first is :weighing
  })
}

test "points for the list as it was are refused, however little it has changed" {
  play(() => {
    Cast { mia, bo, id, .. } = list_sent()
    (stale, issue) = (submission(bo, id, bos_points), copy case_for(mia, id).issues[0])
    take_list_back(mia, id)
    match each("wording", "order", "background") {
      "wording" => {
        _ = mia.send(Server.issues.reword(id, issue.id, Edit.of(issue.wording, titled("The debt"))))
      }
      "order" => mia.send(Server.issues.move(id, issue.id, none))
      else => {
        details = Details { ..bakery(), background: "The oven is broken." }
        _ = mia.send(Server.cases.describe(id, Edit.of(bakery(), details)))
      }
    }

    send_list(mia, id)
    expect bo.send(stale) fails e and e.message.starts_with("The list has changed.")
  })
}

test "two sides who submit at once get a settlement" {
  play(() => {
    Cast { mia, ann, bo, id } = list_sent()
    worked = race([
      ann.new_call(submission(ann, id, anns_points)),
      bo.new_call(submission(bo, id, bos_points)),
    ])
    expect worked == [true, true]
    expect case_for(mia, id).settlement is not none
  })
}

test "taking points or the list back as the second side submits either stops the settlement or fails" {
  play(() => {
    Cast { mia, ann, bo, id } = ann_submitted()
    undoing = each(ann.new_call(Server.points.take_back(id)), mia.new_call(revising(mia, id)))
    worked = race([undoing, bo.new_call(submission(bo, id, bos_points))])
    expect worked[0] or worked[1]
    expect (case_for(ann, id).settlement is none) == worked[0]
  })
}

test "a submission is saved whole or not at all, even if the server crashes or its disk fails" {
  play(() => {
    Cast { ann, bo, id, .. } = ann_submitted()
    (same_call, submitting) =
      (bo.with_header("idempotency-key", "k1"), submission(bo, id, bos_points))
    _ = simulate(() => same_call.post_call(submitting))
    same_call.send(submitting)
    expect case_for(ann, id).settlement?.awards.map(award => award.bid.second) == bos_points
  })
}
