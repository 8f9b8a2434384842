// Follows README.md's example as a newcomer would, so keep the two alike.
import test_tabs { BrowserTab, css, open_tab }
import server/scenarios { wait }
import ../account { join_by_form }
import ../helpers/pages { at_5000, submit_form, terms_on }
import ../main { play }

with scenarios, test_tabs

const rows: List<(Text, Int, Int)> = [
  ("The name", 50, 16), ("The van", 10, 9), ("The oven", 30, 20), ("The lease", 10, 55),
]

fn newcomer(name: Str) -> BrowserTab {
  tab = open_tab("/", browser: name)
  join_by_form(tab, name)
  tab
}

test "README.md's example goes from joining to agreement" {
  play(() => {
    (mia, ann, bo) = (newcomer("Mia"), newcomer("Ann"), newcomer("Bo"))
    mia.click("Mediate a case")
    mia.type("What's it about?", "The bakery")
    for (side, name) in [("First", "Ann"), ("Second", "Bo")] {
      mia.type("{side} side's name", name)
      mia.type("{side} side's email", "{name.lower_ascii()}@example.com")
    }

    mia.click("Start the list")
    for (title, _, _) in rows {
      mia.type("Issue", title)
      mia.click("Add to the list")
    }

    mia.click("Send the list")
    mia.click("Send it")
    wait(15s)
    for side in [ann, bo] { side.click(css(".case-card")) }
    for (title, anns, bos) in rows {
      ann.type("Points for {title}", "{anns}")
      bo.type("Points for {title}", "{bos}")
    }

    for side in [ann, bo] { submit_form(side) }
    wait(15s)
    expect mia.texts(css(".side-first li strong")) == ["The name", "The oven (68%)"]
    expect mia.texts(css(".side-second li strong")) == ["The van", "The oven (32%)", "The lease"]
    expect mia.texts(css(".total strong")) == ["70.4", "70.4"]

    mia.click("Propose terms")
    mia.type("Kind of terms", "A buy-out")
    mia.type("Who keeps it", "Ann")
    mia.type("Currency", "€")
    mia.type("Value of all of it", "5000")
    mia.click("Propose them")
    wait(15s)
    for side in [ann, bo] {
      side.click("Accept")
      side.click("Accept it")
    }

    expect terms_on(bo) == ["Agreed terms", at_5000] and bo.is_visible("Print the agreement")
  })
}
