import server/scenarios { Checkpoint, checkpoint, last_as_reply, wait }
import ./answers
import ./cases { seen_by }
import ./decisions { Cast, list_sent }
import ./main { play }
import ./points { both_submitted }

with scenarios

// Returns the first line of each mail about a case that this person has been sent.
fn news_for(name: Str, id: Str, since: Checkpoint) -> List<Text> {
  bodies = since.outgoing_calls("MAIL {name}@example.com").map(call => last_as_reply([call]).body)
  bodies
    .filter(body => body.contains("https://app.example/cases/{id}"))
    .map(body => Text(body.lines()[0]))
    .sorted()
}

test "each new stage is mailed to the two people who didn't bring it about" {
  play(() => {
    since = checkpoint()
    Cast { ann, bo, id, .. } = both_submitted()
    bo.send(Server.answers.accept(id))
    ann.send(Server.answers.accept(id))
    wait(1m)

    agreed = "Both sides have accepted the settlement of “The bakery”."
    ready =
      "Both sides have submitted their points for “The bakery”, and can now accept or decline."
    invited = "Mia is mediating “The bakery”, and asks you to spread 100 points over its issues."
    expect news_for("ann", id, since) == [ready, invited]
    expect news_for("bo", id, since) == [agreed, invited]
    expect news_for("mia", id, since) == [agreed, ready]
  })
}

test "a mediator can send lists 20 times in 24 hours" {
  play(() => {
    Cast { mia, id, .. } = list_sent()
    mia.send(Server.decisions.revise(seen_by(mia, id)))
    for _ in 2..=20 {
      mia.send(Server.decisions.send(seen_by(mia, id)))
      mia.send(Server.decisions.revise(seen_by(mia, id)))
    }

    wait(23h)
    sending = Server.decisions.send(seen_by(mia, id))
    expect mia.send(sending) fails e and e.message.contains("20 times")
    wait(2h)
    mia.send(sending)
  })
}
