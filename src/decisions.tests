import calls { Edit }
import test_tabs { css, open_tab }
import server/scenarios { anonymous, becomes_true, wait }
import ./account { join_by_form, joined }
import ./cases
import ./helpers/bakery {
  Cast, ann_submitted, anns_points, bakery, both_submitted, declined_bakery, drafted, list_sent,
  titled,
}
import ./helpers/moves {
  case_for, close_case, declining, seen_by, send_list, sending, sent_again, take_list_back,
}
import ./issues
import ./main { play }
import ./mediation { Details }

with scenarios

test "the sides see the list once it's sent, even if they join afterward" with test_tabs {
  play(() => {
    (mia, ann) = (joined("Mia"), joined("Ann"))
    id = drafted(mia)
    (desk, home) = (mia.open_tab("/cases/{id}"), ann.open_tab("/"))
    expect home.is_visible("No cases yet")
    expect ann.send(Server.cases.one(id)) fails e and e.kind is :not_found

    desk.click("Send the list")
    desk.click("Send it")
    expect desk.is_visible("Waiting for Ann and Bo")
    expect becomes_true(15s, () => home.is_visible("Between you and Bo"))

    link = open_tab("/cases/{id}")
    expect link.has_text(css(".alert"), "create an account with that address")
    join_by_form(link, "Bo")
    expect link.texts(css(".issue h3")) == ["The name", "The van", "The oven", "The lease"]
  })
}

test "a mediator takes the list back, adds to it, and closes the case" with test_tabs {
  play(() => {
    Cast { mia, ann, id, .. } = list_sent()
    (desk, anns) = (mia.open_tab("/cases/{id}"), ann.open_tab("/cases/{id}"))
    desk.click("Change the list")
    desk.click("Take it back")
    desk.type("Issue", "The cat")
    desk.click("Add to the list")
    expect becomes_true(15s, () => anns.is_visible("The cat"))
    expect anns.is_visible("Mia is changing the list") and anns.count(css("main button")) == 0

    desk.click("Close case")
    desk.click("Close it")
    expect becomes_true(15s, () => anns.is_visible("This case is closed"))
    expect send_list(mia, id) fails e and e.message == "The mediator has closed this case."
  })
}

test "a list that's taken back can be retitled, and keeps its sides and their points"
    with test_tabs {
  play(() => {
    Cast { mia, ann, id, .. } = ann_submitted()
    take_list_back(mia, id)
    desk = mia.open_tab("/cases/{id}")
    desk.click("Edit details")
    expect desk.texts(css("dialog label"))
      == ["What's it about?", "Background for both sides (optional)"]
    desk.type("What's it about?", "The cafe")
    desk.click("Save")
    desk.click("Send the list")
    desk.click("Send it")

    case = case_for(ann, id)
    expect case.details == Details { ..bakery(), title: "The cafe" }
    expect case.standing.stage is :weighing and case.my_points == anns_points
    expect (case.progress.first, case.progress.second) is (:weighing, :weighing)
  })
}

test "a list needs two issues" {
  play(() => {
    mia = joined("Mia")
    id = mia.send(Server.cases.create(bakery()))
    for title in ["The van", "The cat"] {
      expect send_list(mia, id) fails e and e.message.contains("at least two")
      mia.send(Server.issues.add(id, titled(title)))
    }

    send_list(mia, id)
  })
}

test "a list that's been sent can't be edited or deleted, and its sides never change" {
  play(() => {
    Cast { mia, id, .. } = list_sent()
    expect mia.send(Server.issues.add(id, titled("The cat"))) fails e
      and e.message.starts_with("The list has been sent")

    take_list_back(mia, id)
    expect mia.send(Server.decisions.delete(seen_by(mia, id))) fails e
      and e.message.contains("can't be deleted")
    expect mia.send(Server.cases.describe(id, Edit.of(bakery(), bakery(second: "Eve")))) fails e
      and e.message.starts_with("The sides can't be changed")
  })
}

test "neither a side, a stranger nor a visitor can do the mediator's job" {
  play(() => {
    Cast { mia, ann, id, .. } = list_sent()
    take_list_back(mia, id)
    (seen, issue) = (seen_by(mia, id), copy case_for(mia, id).issues[0])
    for (caller, status) in [(ann, 403), (joined("Eve"), 404), (anonymous(), 401)] {
      replies = [
        caller.post_call(Server.cases.describe(id, Edit.of(bakery(), bakery()))),
        caller.post_call(Server.issues.add(id, titled("The cat"))),
        caller.post_call(
          Server.issues.reword(id, issue.id, Edit.of(issue.wording, titled("Mine")))
        ),
        caller.post_call(Server.issues.move(id, issue.id, none)),
        caller.post_call(Server.issues.remove(id, Seen.of(issue))),
        caller.post_call(Server.decisions.send(seen)),
        caller.post_call(Server.decisions.revise(seen)),
        caller.post_call(Server.decisions.close(seen)),
        caller.post_call(Server.decisions.delete(seen)),
      ]
      expect replies.all(reply => reply.status() == status)
    }
  })
}

test "a mediator has up to 50 drafts, whether they're new or copied" {
  play(() => {
    Cast { mia, ann, id, .. } = list_sent()
    close_case(mia, id)
    (copying, creating) = (Server.decisions.start_again(id), Server.cases.create(bakery()))
    var drafts = List<Text>()
    for _ in 0..25 { drafts.extend([mia.send(copying), mia.send(creating)]) }
    full = "You can have up to 50 drafts. Send or delete one first."
    expect mia.send(copying) fails e and e.message == full
    expect mia.send(creating) fails e and e.message == full

    // The drafts that name Ann don't count against her.
    _ = ann.send(Server.cases.create(bakery(first: "Cy")))

    // Those that Mia has can still be written, and sending or deleting one makes room for another.
    mia.send(Server.issues.add(drafts[0], titled("The cat")))
    send_list(mia, drafts[0])
    mia.send(Server.decisions.delete(seen_by(mia, drafts[1])))
    for opening in [copying, creating] { _ = mia.send(opening) }
    expect mia.send(creating) fails e and e.message == full
  })
}

test "a mediator can send lists 20 times in 24 hours" {
  play(() => {
    Cast { mia, id, .. } = list_sent()
    take_list_back(mia, id)
    for _ in 2..=20 {
      send_list(mia, id)
      take_list_back(mia, id)
    }

    wait(23h)
    call = sending(mia, id)
    expect mia.send(call) fails e and e.message.contains("20 times")
    wait(2h)
    mia.send(call)
  })
}

// ## Starting again

test "after a decline, the mediator starts again with the list and its points" with test_tabs {
  play(() => {
    Cast { mia, ann, bo, id } = both_submitted()
    expect mia.send(Server.decisions.start_again(id)) fails e and e.message.contains("locked")
    bo.send(declining(bo, id, ""))
    expect bo.send(Server.decisions.start_again(id)) fails e and e.kind is :forbidden

    desk = mia.open_tab("/cases/{id}")
    desk.click("Start again with this list")
    desk.click("Send the list")
    desk.click("Send it")
    tab = ann.open_tab(desk.address())
    expect tab.count(css(".issue")) == 4 and tab.is_visible("All 100 points spread")
    tab.click("the earlier case")
    expect tab.is_visible("Bo declined this settlement")
  })
}

const another_try =
  "This is another try. Both sides may have seen each other's points in the earlier case."

test "a copy of a copy links to the case that revealed points, for those who were in it"
    with test_tabs {
  play(() => {
    Cast { mia, ann, id: declined_id, .. } = declined_bakery()
    second_id = sent_again(mia, declined_id)
    close_case(mia, second_id)
    id = mia.send(Server.decisions.start_again(second_id))
    _ = mia.send(Server.cases.describe(id, Edit.of(bakery(), bakery(second: "Eve"))))
    send_list(mia, id)

    for reader in [mia, ann] {
      tab = reader.open_tab("/cases/{id}")
      expect tab.is_visible(another_try)
      tab.click("the earlier case")
      expect tab.address() == "/cases/{declined_id}"
    }

    eves = joined("Eve").open_tab("/cases/{id}")
    expect eves.is_visible("Spread your 100 points") and not eves.is_visible(another_try)
  })
}

test "a copy of a case that revealed no points doesn't say that any were seen" with test_tabs {
  play(() => {
    Cast { mia, ann, id, .. } = ann_submitted()
    close_case(mia, id)
    tab = ann.open_tab("/cases/{sent_again(mia, id)}")
    expect tab.is_visible("Spread your 100 points") and not tab.is_visible(another_try)
  })
}
