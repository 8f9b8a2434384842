import tasks
import test_tabs { css }
import server/backend { fake_user }
import server/scenarios { TestClient }
import ./account { joined }
import ./decisions
import ./helpers/bakery { Cast, ann_submitted, bakery, bos_points, drafted, person, titled }
import ./helpers/moves { accepting, seen_by, submission }
import ./history
import ./issues
import ./main { play }
import ./state { with_long_cases }

with scenarios

test "a mediator opens a case, and finds it in their list" with test_tabs {
  play(() => {
    tab = joined("Mia").open_tab("/")
    expect tab.is_visible("No cases yet")
    tab.click("Mediate a case")
    tab.type("What's it about?", "The bakery")
    tab.type("First side's name", "Ann")
    tab.type("First side's email", "ann@example.com")
    tab.type("Second side's name", "Bo")
    tab.type("Second side's email", "ANN@example.com")
    tab.click("Start the list")
    expect tab.is_visible("Each side needs an email address of their own.")

    tab.type("Second side's email", "bo@example.com")
    tab.click("Start the list")
    tab.click("Cases")
    expect tab.texts(css(".case-card h3")) == ["The bakery"]
    expect tab.is_visible("You're mediating between Ann and Bo")
  })
}

test "a case takes three different people" {
  play(() => {
    mia = joined("Mia")
    expect mia.send(Server.cases.create(each(bakery(first: "Mia"), bakery(second: "MIA")))) fails e
      and e.message.starts_with("You're the mediator")

    var namesakes = bakery()
    namesakes.sides.second.name = "ann"
    expect mia.send(Server.cases.create(namesakes)) fails e
      and e.message.contains("different names")
  })
}

test "editing a draft can't make the mediator a side, or give one person both sides" {
  play(() => {
    mia = joined("Mia")
    var edited = bakery()
    edited.sides.second.email = person(each("Mia", "Ann")).email
    expect mia.send(Server.cases.describe(drafted(mia), Edit.of(bakery(), edited))) fails e
      and e.kind is :invalid
  })
}

test "a mediator corrects a draft's details, and then deletes it" with test_tabs {
  play(() => {
    mia = joined("Mia")
    tab = mia.open_tab("/cases/{drafted(mia)}")
    tab.click("Edit details")
    tab.type("What's it about?", "The cafe")
    tab.type("Second side's email", "bob@example.com")
    tab.click("Save")
    expect tab.texts(css("h1")) == ["The cafe"] and tab.is_visible("bob@example.com")

    tab.click("Delete draft")
    tab.click("Delete it")
    expect tab.is_visible("No cases yet")
  })
}

test "a draft isn't deleted from a screen that's behind" {
  play(() => {
    mia = joined("Mia")
    id = drafted(mia)
    seen = seen_by(mia, id)
    mia.send(Server.issues.add(id, titled("The cat")))
    expect mia.send(Server.decisions.delete(seen)) fails e and e.code == "changed_elsewhere"
  })
}

fn overview(person: TestClient) -> List<Text> { person.open_tab("/").texts(css("main h2, .badge")) }

test "each person's cases are sorted by whose turn it is" with test_tabs {
  play(() => {
    Cast { mia, ann, bo, id } = ann_submitted()
    _ = mia.send(Server.cases.create(bakery()))
    expect overview(mia) == ["Your turn", "Draft", "Waiting for others", "Waiting for points"]
    expect mia.open_tab("/").texts(css(".case-card small")) == ["0 issues", "4 issues"]
    expect overview(ann) == ["Waiting for others", "Waiting for points"]
    expect overview(bo) == ["Your turn", "Spread your points"]

    bo.send(submission(bo, id, bos_points))
    bo.send(accepting(bo, id))
    expect overview(ann) == ["Your turn", "Accept or decline"]
    expect overview(bo) == ["Waiting for others", "Waiting for an answer"]
    expect bo.open_tab("/cases/{id}").texts(css("[aria-current=step]")) == ["Settlement"]

    ann.send(accepting(ann, id))
    expect overview(bo) == ["Finished", "Agreed"]
  })
}

// A real request may use 256 MiB. This has a hundredth of that, so that it needs few cases.
const small_request = tasks.Limits { memory: 2_500_000 }

type CaseCount = Int where 1 <= it <= 100

test "each query answers in the same room, however many long lists someone has been sent" (
  count: CaseCount,
) {
  (db, ann) = (with_long_cases(count), fake_user("Ann"))
  expect tasks.isolated(limits: small_request, () => mine(ann, db)).size == count
  expect tasks.isolated(limits: small_request, () => one(ann, db, "0")).issues.size == 20
  expect tasks.isolated(limits: small_request, () => history.recent(ann, db, "0")).is_empty()
}
