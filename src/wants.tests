// What each side wants goes by their name, when a draft's sides are edited.
import calls { Edit }
import test_tabs { BrowserTab, css }
import server/scenarios { TestClient, wait }
import ../share/note { Note }
import ../share/sides { Pair }
import ./account { joined }
import ./cases
import ./decisions
import ./helpers/bakery {
  Cast, anns_points, bakery, bos_points, declined_bakery, disputed, drafted, titled,
}
import ./helpers/moves { accepting, case_for, send_list, submission }
import ./helpers/pages { boxes }
import ./main { play }
import ./mediation { Details, Wording }

with scenarios

const keep = "Keep trading under it"
const retire = "Retire it for good"
const end = "End it in May"
const renew = "Renew for five years"

const with_wants: List<Wording> = [
  disputed("The name", keep, retire),
  titled("The van"),
  titled("The oven"),
  disputed("The lease", end, renew),
]

fn wants_on(tab: BrowserTab) -> List<Text> { tab.texts(css(".wants dt, .wants dd")) }

test "sides that are swapped in a copy are each awarded what they wanted" with test_tabs {
  play(() => {
    Cast { mia, ann, bo, id: declined_id } = declined_bakery(list: with_wants)
    declined = case_for(ann, declined_id)

    id = mia.send(Server.decisions.start_again(declined_id))
    _ = mia.send(Server.cases.describe(id, Edit.of(bakery(), bakery("Bo", "Ann"))))
    send_list(mia, id)
    tab = ann.open_tab("/cases/{id}")
    expect boxes(tab) == "50, 10, 30, 10"
    expect wants_on(tab)
      == ["Bo wants", retire, "Ann wants", keep, "Bo wants", renew, "Ann wants", end]

    ann.send(submission(ann, id, anns_points))
    bo.send(submission(bo, id, bos_points))
    for side in [copy ann, bo] { side.send(accepting(side, id)) }
    tab.reload()
    expect tab.is_visible("Bo and Ann have agreed")
    expect tab.texts(css(".portion h3")) == ["Going Bo's way", "Going Ann's way"]
    expect tab.texts(css(".portion.side-second li"))[0] == "The name 50 {keep}"
    expect tab.texts(css(".portion.side-first li"))[2] == "The lease 55 {renew}"
    expect tab.texts(css(".total strong")) == ["70.4", "70.4"]
    expect case_for(ann, declined_id) == declined
  })
}

// Returns what the first side and the second want for the name, after this edit of a new draft.
fn wants_after(mia: TestClient, edited: Details) -> List<Text> {
  id = drafted(mia, list: with_wants)
  _ = mia.send(Server.cases.describe(id, Edit.of(bakery(), edited)))
  wants = case_for(mia, id).issues[0].wording.wants
  [wants.first, wants.second]
}

test "wants change places if either name does, and stay after any other edit" {
  play(() => {
    mia = joined("Mia")
    expect wants_after(mia, bakery("Bo", "Eve")) == [retire, keep]
    expect wants_after(mia, bakery("Eve", "ANN")) == [retire, keep]

    var renamed = bakery(), readdressed = bakery("Bo", "Ann")
    renamed.sides.first.name = "Anna"
    readdressed.sides.first.name = "Ann"
    readdressed.sides.second.name = "Bo"
    for edited in [renamed, readdressed, bakery("Cy", "Di"), bakery()] {
      expect wants_after(mia, edited) == [keep, retire]
    }
  })
}

fn swap_sides(tab: BrowserTab) {
  tab.click("Edit details")
  for (side, name) in [("First", "Bo"), ("Second", "Ann")] {
    tab.type("{side} side's name", name)
    tab.type("{side} side's email", "{name}@example.com")
  }

  tab.click("Save")
}

test "wants that are typed and not yet added stay with their names" with test_tabs {
  play(() => {
    mia = joined("Mia")
    id = drafted(mia, list: with_wants)
    tab = mia.open_tab("/cases/{id}")
    tab.type("Issue", "The cat")
    tab.type("What Ann wants", "Upstairs")
    swap_sides(tab)
    expect tab.value("What Ann wants") == "Upstairs" and tab.value("What Bo wants") == ""
    tab.click("Add to the list")
    expect wants_on(tab)[8..] == ["Ann wants", "Upstairs"]
  })
}

test "an issue that's open in another tab isn't saved with a want under the wrong name"
    with test_tabs {
  play(() => {
    mia = joined("Mia")
    id = drafted(mia, list: with_wants)
    (tab, title) = (mia.open_tab("/cases/{id}"), each("The van", "The name"))
    tab.click("Edit {title}")
    tab.type(css("dialog .side-first textarea"), "Sell it")
    swap_sides(mia.open_tab("/cases/{id}", browser: "phone"))
    wait(15s)
    tab.click("Save")
    wants =
      case_for(mia, id).issues.first_where(issue => issue.wording.title == title)?.wording.wants

    // Ann's want for the name has moved under what was typed, so Mia is asked what to keep.
    expect tab.is_visible(css("dialog")) == (title == "The name")
    expect wants
      == if title == "The van" {
        Pair<Note> { first: "", second: "Sell it" }
      } else {
        Pair<Note> { first: retire, second: keep }
      }
  })
}
