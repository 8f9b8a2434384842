import test_tabs { css }
import server/scenarios { becomes_true, kill, start, wait }
import ./account { joined }
import ./helpers/bakery { Cast, ann_submitted, both_submitted }
import ./helpers/moves { accepting, case_for, close_case, closing, declining, proposing, race }
import ./main { play }

with scenarios

test "agreement takes both acceptances" with test_tabs {
  play(() => {
    Cast { mia, ann, bo, id } = both_submitted()
    (anns, bos, desk) =
      (ann.open_tab("/cases/{id}"), bo.open_tab("/cases/{id}"), mia.open_tab("/cases/{id}"))
    expect desk.is_visible("Waiting for Ann and Bo to answer") and not desk.is_visible("Accept")

    // A lost reply doesn't tell Ann that she has already answered.
    anns.click("Accept")
    anns.set_network(:lost_reply(1))
    anns.click("Accept it")
    wait(45s)
    expect anns.is_visible("Waiting for Bo to answer") and not anns.is_visible("Decline")
    expect not anns.has_text(css("body"), "already")
    expect bos.has_text(css(".situation"), "Ann has accepted.")
    expect case_for(mia, id).standing.stage is :proposed

    bos.click("Accept")
    bos.click("Accept it")
    expect becomes_true(
      15s,
      () => [anns, bos, desk].all(tab => tab.is_visible("Ann and Bo have agreed")),
    )
    expect anns.is_visible("Print the agreement") and not desk.is_visible("Close case")
  })
}

test "a decline ends the case, and everyone sees why" with test_tabs {
  play(() => {
    Cast { mia, ann, bo, id } = both_submitted()
    tab = bo.open_tab("/cases/{id}")
    tab.click("Decline")
    tab.type("Tell Ann and Mia why (optional)", "We can't share an oven.")
    tab.click("Decline it")
    expect mia.open_tab("/cases/{id}")
      .has_text(css(".situation"), "Bo said, “We can't share an oven.”")
    expect tab.is_visible("Bo declined this settlement")
    expect tab.texts(css(".history p"))[0] == "Bo declined"
    expect ann.send(accepting(ann, id)) fails e and e.message.contains("has been declined")
  })
}

test "nobody answers early, and only the sides answer at all" {
  play(() => {
    Cast { mia, ann, id, .. } = ann_submitted()
    answering = each(accepting(ann, id), declining(ann, id, ""))
    expect ann.send(answering) fails e and e.message.contains("still spreading their points")
    expect mia.send(answering) fails e and e.kind is :forbidden
    expect joined("Eve").send(answering) fails e and e.kind is :not_found
  })
}

test "a side can't accept twice or change its answer, and an agreement lasts" {
  play(() => {
    Cast { mia, ann, bo, id } = both_submitted()
    ann.send(accepting(ann, id))
    again = each(accepting(ann, id), declining(ann, id, ""))
    expect ann.send(again) fails e and e.message.contains("an answer is final")

    bo.send(accepting(bo, id))
    kill()
    start([])
    agreed = "Both sides have accepted, so this case is settled."
    expect ann.send(again) fails e and e.message == agreed
    expect close_case(mia, id) fails e and e.message == agreed
  })
}

test "a side that has accepted is told first if its screen is behind, and only then that it has" {
  play(() => {
    Cast { mia, ann, id, .. } = both_submitted()
    stale = each(accepting(ann, id), declining(ann, id, ""))
    mia.send(proposing(mia, id, :words("Take turns.")))
    ann.send(accepting(ann, id))
    expect ann.send(stale) fails e and e.message == "New terms have been proposed. Read them first."
    expect ann.send(accepting(ann, id)) fails e
      and e.kind is :invalid
      and e.message == "You've already accepted, and an answer is final."
  })
}

test "if both accept as the mediator closes, it's agreed only if both were told so" {
  play(() => {
    Cast { mia, ann, bo, id } = both_submitted()
    worked = race([
      ann.new_call(accepting(ann, id)),
      bo.new_call(accepting(bo, id)),
      mia.new_call(closing(mia, id)),
    ])
    expect (worked[0] and worked[1]) != worked[2]
    expect case_for(mia, id).standing.stage == if worked[2] { :closed } else { :agreed }
  })
}
