import test_tabs { css }
import server/scenarios { wait }
import ./account { joined }
import ./helpers/bakery { Cast, ann_submitted, anns_points, bakery, bos_points, drafted, list_sent }
import ./helpers/moves { accepting, case_for, close_case, send_list, submission }
import ./main { play }
import ./points

with scenarios

test "a case shows who has done what, newest first" with test_tabs {
  play(() => {
    Cast { mia, ann, bo, id } = ann_submitted()
    for _ in 0..2 { ann.send(Server.points.take_back(id)) }
    bo.send(submission(bo, id, bos_points))
    ann.send(submission(ann, id, anns_points))
    wait(24h)
    bo.send(accepting(bo, id))

    tab = mia.open_tab("/cases/{id}")
    expect tab.texts(css(".people p")) == ["Ann", "Bo", "Mia (you)"]
    expect tab.texts(css(".people .badge")) == ["Submitted", "Accepted", "Mediator"]
    expect tab.texts(css(".history p")) == [
      "Bo accepted",
      "Ann submitted their points",
      "Bo submitted their points",
      "Ann took their points back",
      "Ann submitted their points",
      "Mia sent the list",
    ]
    times = tab.texts(css(".history small"))
    expect times[0].starts_with("Mar 2, 2027") and times[1].starts_with("Mar 1, 2027")
  })
}

test "a case shows only its latest 20 steps" with test_tabs {
  play(() => {
    Cast { ann, bo, id, .. } = list_sent()
    for _ in 0..10 {
      ann.send(submission(ann, id, anns_points))
      ann.send(Server.points.take_back(id))
    }

    round: List<Text> = ["Ann took their points back", "Ann submitted their points"]
    expect bo.open_tab("/cases/{id}").texts(css(".history p"))
      == List.filled_by(20, i => copy round[i % 2])
  })
}

test "a stranger can't read a case's history" {
  play(() => {
    id = ann_submitted().id
    expect joined("Eve").send(Server.history.recent(id)) fails e and e.kind is :not_found
  })
}

test "a history has no steps from an earlier case or a later one" {
  play(() => {
    Cast { mia, .. } = ann_submitted()
    (id, later) = (drafted(mia, bakery("Cy", "Di")), drafted(mia))
    for sent in [copy id, copy later] { send_list(mia, sent) }
    close_case(mia, later)
    expect joined("Cy").send(Server.history.recent(id)).map(entry => entry.deed) == [:sent_list]
  })
}

test "a person takes up to 200 steps a day, and that holds up nobody else" {
  play(() => {
    Cast { ann, bo, id, .. } = list_sent()
    submitting = submission(ann, id, anns_points)
    for _ in 0..100 {
      ann.send(submitting)
      ann.send(Server.points.take_back(id))
    }

    expect ann.send(submitting) fails e
      and e.message == "You can take up to 200 steps a day in your cases. Try again tomorrow."
    bo.send(submission(bo, id, bos_points))
    expect case_for(bo, id).settlement is none

    wait(24h)
    ann.send(submitting)
    expect case_for(bo, id).settlement is not none
  })
}
