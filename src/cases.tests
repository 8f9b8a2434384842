import test_tabs { css }
import server/scenarios
import ./account { joined }
import ./main { play }
import ./mediation { bakery }

with scenarios

test "a mediator opens a case, and finds it in their list" with test_tabs {
  play(() => {
    tab = joined("Mia").open_tab("/")
    expect tab.is_visible("No cases yet")
    tab.click("Mediate a case")
    tab.type("What's it about?", "The bakery")
    tab.type("First side's name", "Ann")
    tab.type("First side's email", "ann@example.com")
    tab.type("Second side's name", "Bo")
    tab.type("Second side's email", "ANN@example.com")
    tab.click("Start the list")
    expect tab.is_visible("Each side needs an email address of their own.")

    tab.type("Second side's email", "bo@example.com")
    tab.click("Start the list")
    tab.click("Cases")
    expect tab.texts(css(".case-card h3")) == ["The bakery"]
    expect tab.is_visible("You're mediating between Ann and Bo")
  })
}

test "a case takes three different people" {
  play(() => {
    mia = joined("Mia")
    expect mia.send(Server.cases.create(each(bakery(first: "Mia"), bakery(second: "MIA")))) fails e
      and e.message.starts_with("You're the mediator")

    var namesakes = bakery()
    namesakes.sides.second.name = "ann"
    expect mia.send(Server.cases.create(namesakes)) fails e
      and e.message.contains("different names")
  })
}
