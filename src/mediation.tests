// How long each kind of text may be. A limit counts characters, and "é" takes two bytes.
import calls { ExportCall }
import test_tabs { BrowserTab, css }
import server/scenarios { TestClient }
import ./cases
import ./helpers/bakery { Cast, bakery, both_submitted, disputed, drafted, titled }
import ./helpers/moves { case_for, declining }
import ./issues
import ./main { play }

with scenarios

// Sends a call with `count` of "é" in place of its "?", which the argument's type might not hold.
fn status_with<T: Owned>(caller: TestClient, call: ExportCall<T>, count: Size) -> Int {
  caller.post(call.path, call.body.replace("?", "é".repeat(count))).status()
}

fn expect_limit<T: Owned>(caller: TestClient, call: ExportCall<T>, limit: Size) {
  expect status_with(caller, call, limit + 1) == 400
  expect status_with(caller, call, limit) == 200
}

test "the server takes each text at its limit, and refuses one more character" {
  play(() => {
    Cast { mia, bo, id, .. } = both_submitted()
    var named = bakery()
    named.sides.first.name = "?"
    expect_limit(mia, Server.cases.create(named), 40)
    expect_limit(mia, Server.cases.create(Details { ..bakery(), title: "?" }), 80)
    expect_limit(mia, Server.cases.create(Details { ..bakery(), background: "?" }), 600)

    draft_id = drafted(mia)
    expect_limit(mia, Server.issues.add(draft_id, titled("?")), 80)
    expect_limit(mia, Server.issues.add(draft_id, disputed("The cat", "?", "")), 600)
    expect_limit(bo, declining(bo, id, "?"), 600)
  })
}

const long_title = "Enter a title of up to 80 characters."
const long_name = "Enter a name of up to 40 characters."
const long_note = "Keep this to 600 characters."

// Sends a form with one character too many in each of these fields, and then with just enough.
// Returns what it said was wrong the first time.
fn send_at_limits(tab: BrowserTab, fields: [(Str, Int)], button: Str) -> List<Text> {
  for (label, limit) in fields { tab.type(label, "é".repeat(limit + 1)) }
  tab.click(button)
  complaints = tab.texts(css(".field-error"))
  for (label, limit) in fields { tab.type(label, "é".repeat(limit)) }
  tab.click(button)
  complaints
}

test "the forms take each text at its limit, and say why they refuse one more character"
    with test_tabs {
  play(() => {
    Cast { mia, bo, id, .. } = both_submitted()
    draft_id = drafted(mia)
    desk = mia.open_tab("/cases/{draft_id}")
    expect send_at_limits(desk, [("Issue", 80), ("What Ann wants", 600)], "Add to the list")
      == [long_title, long_note]

    desk.click("Edit details")
    expect send_at_limits(
      desk,
      [
        ("What's it about?", 80),
        ("First side's name", 40),
        ("Background for both sides (optional)", 600),
      ],
      "Save",
    ) == [long_title, long_name, long_note]

    tab = bo.open_tab("/cases/{id}")
    tab.click("Decline")
    expect send_at_limits(tab, [("Tell Ann and Mia why (optional)", 600)], "Decline it")
      == [long_note]

    draft = case_for(mia, draft_id)
    (title, name, note) = (Title("é".repeat(80)), "é".repeat(40), Note("é".repeat(600)))
    expect draft.details.title == title and draft.details.background == note
    expect draft.names.first == name and draft.issues[4].wording == disputed(title, note, "")
    expect case_for(mia, id).progress.second == :declined(note)
  })
}
