import calls { Edit, Seen }
import server/access_test { Customer }
import server/scenarios { TestClient, anonymous }
import server/two_worlds
import ./account { joined }
import ./cases
import ./decisions
import ./helpers/bakery { Cast, anns_points, bakery, bos_points, drafted, list_sent, titled }
import ./helpers/moves {
  accepting, case_for, close_case, declining, lines_for, proposing, seen_by, send_list, sent_again,
  submission, take_list_back,
}
import ./issues
import ./main { play }
import ./mediation { Name }
import ./points

with scenarios

// This fails if someone can see or change another's cases. It finds each export by itself.
test "each route keeps cases apart" {
  set_time_limit(5m)
  access_test.run(play, set_up_people, [
    :shared("/_calls/account/join"), :shared("/_calls/reset/*"),
  ])
}

// Makes a mediator and two sides, and takes a case through each step. It's called twice on one
// server.
fn set_up_people(name: Str) -> Customer {
  (mia, ann, bo) = (joined(name), joined("one-{name}"), joined("two-{name}"))
  details = bakery("one-{name}", "two-{name}")
  mia.send(Server.decisions.delete(seen_by(mia, drafted(mia, details))))

  id = drafted(mia, details)
  list = case_for(mia, id).issues
  _ = mia.send(Server.cases.describe(id, Edit.of(details, details)))
  _ = mia.send(
    Server.issues.reword(id, list[0].id, Edit.of(list[0].wording, titled("{name}'s cat")))
  )
  mia.send(Server.issues.move(id, list[1].id, list[0].id))
  mia.send(Server.issues.remove(id, Seen.of(list[2])))
  send_list(mia, id)
  take_list_back(mia, id)
  send_list(mia, id)

  ann.send(Server.points.save(id, lines_for(ann, id, [5])))
  ann.send(submission(ann, id, [100]))
  ann.send(Server.points.take_back(id))
  for side in [copy ann, copy bo] { side.send(submission(side, id, [60, 40])) }
  bo.send(proposing(bo, id, :words("{name} keeps the cat.")))
  ann.send(accepting(ann, id))
  bo.send(declining(bo, id, "{name} left out the dog."))

  abandoned = drafted(mia, details)
  send_list(mia, abandoned)
  close_case(mia, abandoned)
  _ = mia.send(Server.decisions.start_again(abandoned))
  _ = sent_again(mia, id)

  signed_out = joined("old-{name}")
  expect signed_out.post("/_calls/sign_out", "").status() == 204
  Customer { people: [mia, ann, bo], refused: [(signed_out, "/_calls/account/me")] }
}

// Each of these plays a scene twice, changing only Ann's points, and fails if any route then sends
// anyone else something different.

test "nobody else can tell what points a side has saved" {
  set_time_limit(5m)
  two_worlds.run(play, worlds => {
    Cast { mia, ann, bo, id } = list_sent()
    bo.send(submission(bo, id, bos_points))
    saving = Server.points.save(id, lines_for(ann, id, anns_points))
    _ = worlds.secretly(owner: ann, outsiders: [bo, mia, anonymous()], () => ann.post_call(saving))
    pry(bo, id)
  })
}

test "nobody else can tell what one side has submitted, even if the case is then closed" {
  set_time_limit(5m)
  is_closed = each(false, true)

  // In an open case, Bo is meant to find out by submitting, which locks his own points.
  revealing: List<Str> = if is_closed { [] } else { ["POST /_calls/points/submit"] }
  two_worlds.run(play, worlds => {
    Cast { mia, bo, id, .. } = ann_submitted_either(edit worlds)
    bo.send(Server.points.save(id, lines_for(bo, id, bos_points)))
    if is_closed { close_case(mia, id) }
    pry(bo, id)
  }, except: revealing)
}

test "points that were taken back stay hidden, even if the other side then submits" {
  set_time_limit(5m)
  two_worlds.run(play, worlds => {
    Cast { ann, bo, id, .. } = ann_submitted_either(edit worlds)
    ann.send(Server.points.take_back(id))
    bo.send(submission(bo, id, bos_points))
    pry(bo, id)
  })
}

test "points that are kept through a revised list stay hidden" {
  set_time_limit(5m)
  is_sent_again = each(false, true)
  two_worlds.run(play, worlds => {
    Cast { mia, bo, id, .. } = ann_submitted_either(edit worlds)
    take_list_back(mia, id)

    // Ann gave this issue points in only one of the worlds.
    mia.send(Server.issues.remove(id, Seen.of(case_for(mia, id).issues[0])))
    mia.send(Server.issues.add(id, titled("The cat")))
    if is_sent_again {
      send_list(mia, id)
      bo.send(submission(bo, id, bos_points))
    }

    pry(bo, id)
  })
}

test "points that are left in a closed case stay hidden when it's started again and settled" {
  set_time_limit(5m)
  two_worlds.run(play, worlds => {
    Cast { mia, ann, bo, id } = ann_submitted_either(edit worlds)
    close_case(mia, id)

    // Mia puts Bo in Ann's place, where he'd see her points if they went by place.
    new_id = mia.send(Server.decisions.start_again(id))
    _ = mia.send(Server.cases.describe(new_id, Edit.of(bakery(), bakery("Bo", "Ann"))))
    send_list(mia, new_id)
    bo.send(submission(bo, new_id, bos_points))
    ann.send(submission(ann, new_id, [25, 25, 25, 25]))
    pry(bo, id)
  })
}

test "nobody else can tell whether points were carried over, even from the owner's place" {
  set_time_limit(5m)
  (first, second) = each(("Ann", "Bo"), ("Bo", "Ann"), ("Eve", "Bo"))
  two_worlds.run(play, worlds => {
    Cast { mia, ann, bo, id } = list_sent()
    outsiders = [copy bo, copy mia, joined("Eve")]
    saving = Server.points.save(id, lines_for(ann, id, anns_points))
    _ = worlds.secretly(owner: ann, outsiders: outsiders, () => ann.post_call(saving))
    close_case(mia, id)

    new_id = mia.send(Server.decisions.start_again(id))
    details = bakery(Name(first), Name(second))
    _ = mia.send(Server.cases.describe(new_id, Edit.of(bakery(), details)))
    send_list(mia, new_id)
    pry(bo, new_id)
  })
}

fn ann_submitted_either(edit worlds: two_worlds.Worlds) -> Cast {
  Cast { mia, ann, bo, id } = list_sent()
  (one, another) = (submission(ann, id, anns_points), submission(ann, id, [0, 100]))
  _ = worlds.secretly_either(
    owner: ann,
    outsiders: [bo, mia, anonymous()],
    () => ann.post_call(one),
    () => ann.post_call(another),
  )

  Cast { mia, ann, bo, id }
}

// Makes the calls that two_worlds can't work out by itself, so that their replies are compared too.
fn pry(side: TestClient, id: Str) {
  _ = side.post_call(accepting(side, id))
  _ = side.post_call(declining(side, id, ""))
  _ = side.post_call(proposing(side, id, :words("Take turns.")))
  _ = side.post_call(Server.points.take_back(id))
}
