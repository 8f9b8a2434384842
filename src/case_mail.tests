import server/backend { fake_user }
import server/scenarios { Checkpoint, checkpoint, last_as_reply, wait }
import ../share/terms { buy_out }
import ./decisions
import ./helpers/bakery { Cast, ann_submitted, bos_points, both_submitted, declined_bakery }
import ./helpers/moves {
  accepting, close_case, declining, proposing, send_list, sent_again, submission, take_list_back,
}
import ./main { play }
import ./points
import ./state { with_older_text }

with scenarios

// A mail's subject, and what it says above the link.
type News = (Text, Text)

const invited: News = (
  "A list is ready for your points",
  "Mia is mediating “The bakery”, and asks you to spread 100 points over its issues.",
)

const ready: News = (
  "A settlement is ready",
  "Both sides have submitted their points for “The bakery”, and can now accept or decline.",
)

// Compares every word of every mail that this person has had, apart from the one with their code
// for joining. So there's no room for any points.
fn expect_mail(name: Str, id: Str, since: Checkpoint, expected: [News]) {
  address = "{name}@example.com"
  mails = since.outgoing_calls("MAIL {address}")
    .map(call => (call.header("subject"), last_as_reply([call]).body))
  ending =
    "https://app.example/cases/{id}\n\nTo open it, sign in or create an account as {address}.\n"
  expect mails.filter(mail => mail.0 != "Your code to join").sorted()
    == expected.map(((subject, text)) => (subject, "{text}\n\n{ending}")).sorted()
}

test "each new stage is mailed to the two people who didn't bring it about" {
  play(() => {
    since = checkpoint()
    Cast { ann, bo, id, .. } = both_submitted()
    bo.send(accepting(bo, id))
    ann.send(accepting(ann, id))
    wait(1m)

    agreed: News =
      ("The settlement is agreed", "Both sides have accepted the settlement of “The bakery”.")
    expect_mail("ann", id, since, [invited, ready])
    expect_mail("bo", id, since, [invited, agreed])
    expect_mail("mia", id, since, [ready, agreed])
  })
}

test "the mail about a decline leaves out the reason, which may quote points" {
  play(() => {
    since = checkpoint()
    Cast { bo, id, .. } = both_submitted()
    bo.send(declining(bo, id, "I gave the lease 55."))
    wait(1m)

    declined: News =
      ("The settlement was declined", "Bo has declined the settlement of “The bakery”.")
    expect_mail("ann", id, since, [invited, ready, declined])
    expect_mail("bo", id, since, [invited])
    expect_mail("mia", id, since, [ready, declined])
  })
}

fn proposed_by(name: Str) -> News {
  (
    "New terms are proposed",
    "{name} has proposed terms for the shared issue in “The bakery”. Any earlier acceptance has lapsed, so both sides need to answer.",
  )
}

test "each proposal is mailed to the other two, with none of its figures or words" {
  play(() => {
    since = checkpoint()
    Cast { mia, ann, bo, id } = both_submitted()
    mia.send(proposing(mia, id, buy_out("5000")))
    ann.send(accepting(ann, id))
    for words in ["Ann bakes first.", "Bo bakes first."] {
      bo.send(proposing(bo, id, :words(words)))
    }

    wait(1m)
    (mias, bos) = (proposed_by("Mia"), proposed_by("Bo"))
    expect_mail("ann", id, since, [invited, ready, mias, bos, bos])
    expect_mail("bo", id, since, [invited, mias])
    expect_mail("mia", id, since, [ready, bos, bos])
  })
}

test "both sides are mailed when the list is taken back, but nobody is when points are" {
  play(() => {
    since = checkpoint()
    Cast { mia, ann, bo, id } = ann_submitted()
    ann.send(Server.points.take_back(id))
    bo.send(submission(bo, id, bos_points))
    take_list_back(mia, id)
    send_list(mia, id)
    wait(1m)

    taken_back: News = (
      "Your list is being changed",
      "Mia has taken back the list for “The bakery”. Both sides will be asked to submit afresh.",
    )
    for name in ["ann", "bo"] { expect_mail(name, id, since, [invited, taken_back, invited]) }
    expect_mail("mia", id, since, [])
  })
}

test "both sides are mailed when the case is closed, with or without a settlement" {
  play(() => {
    (since, is_settled) = (checkpoint(), each(false, true))
    Cast { mia, id, .. } = if is_settled { both_submitted() } else { ann_submitted() }
    close_case(mia, id)
    _ = mia.send(Server.decisions.start_again(id))
    wait(1m)

    closed: News = ("Your case was closed", "Mia has closed “The bakery” with no agreement.")
    if_settled: List<News> = if is_settled { [ready] } else { [] }
    expect_mail("ann", id, since, if_settled + [invited, closed])
    expect_mail("bo", id, since, [invited, closed])
    expect_mail("mia", id, since, if_settled)
  })
}

test "a copy's sides get only the usual mail" {
  play(() => {
    Cast { mia, id: declined_id, .. } = declined_bakery()
    wait(1m)
    since = checkpoint()
    id = sent_again(mia, declined_id)
    wait(1m)
    for name in ["ann", "bo"] { expect_mail(name, id, since, [invited]) }
    expect_mail("mia", id, since, [])
  })
}

test "an older title or name adds no line to a letter, and doesn't turn it backwards" {
  seat = with_older_text().seat(fake_user("Bo"), "1")
  expect letters(seat, :declined, :declined).map(letter => letter.text)
    == List.filled(2, "Ann  has declined the settlement of “The bakery”.")
}
