import test_tabs { css }
import server/scenarios { TestClient, kill, start, wait }
import ./account { joined }
import ./helpers/bakery { drafted, titled }
import ./helpers/moves { case_for }
import ./main { play }

with scenarios

fn titles(person: TestClient, id: Str) -> List<Text> {
  case_for(person, id).issues.map(issue => "{issue.wording.title}")
}

test "a mediator adds, rewords, moves and removes issues" with test_tabs {
  play(() => {
    mia = joined("Mia")
    id = drafted(mia)
    tab = mia.open_tab("/cases/{id}")
    tab.type("Issue", "The cat")
    tab.type("What Ann wants", "She moves upstairs")
    tab.type("What Bo wants", "She stays in the shop")
    tab.type("If it has to be shared", "By weeks")
    tab.click("Add to the list")
    expect tab.texts(css(".wants dt")) == ["Ann wants", "Bo wants", "If shared"]
    expect tab.texts(css(".wants dd"))
      == ["She moves upstairs", "She stays in the shop", "By weeks"]

    tab.click("Edit The van")
    tab.type(css("dialog input[required]"), "The truck")
    tab.click("Save")
    tab.click("Remove The oven")
    tab.click("Remove it")
    tab.press_in("Move The name", "space")
    tab.press("down")
    tab.press("space")
    expect tab.texts(css(".issue h3")) == ["The truck", "The name", "The lease", "The cat"]
    expect titles(mia, id) == tab.texts(css(".issue h3"))
  })
}

test "an issue is added once, whatever the network does, and outlasts a restart" with test_tabs {
  play(() => {
    mia = joined("Mia")
    id = drafted(mia)
    tab = mia.open_tab("/cases/{id}")
    tab.type("Issue", "The cat")
    tab.set_network(each(:lost_request(1), :lost_reply(1), :repeat(5s)))
    tab.click("Add to the list")
    wait(45s)
    expect tab.value("Issue") == ""
    kill()
    start([])
    expect titles(mia, id)[4..] == ["The cat"]
  })
}

test "a list has no title twice, and up to 20 issues" {
  play(() => {
    mia = joined("Mia")
    id = drafted(mia)
    expect mia.send(Server.issues.add(id, titled("the VAN "))) fails e
      and e.message.contains("already has")
    for number in 5..=20 { mia.send(Server.issues.add(id, titled("Issue {number}"))) }
    expect mia.send(Server.issues.add(id, titled("One more"))) fails e
      and e.message.contains("up to 20")
  })
}

test "an issue isn't reworded or removed from a screen that's behind" {
  play(() => {
    mia = joined("Mia")
    id = drafted(mia)
    seen = copy case_for(mia, id).issues[0]
    _ = mia.send(Server.issues.reword(id, seen.id, Edit.of(seen.wording, titled("The sign"))))
    rewording = Server.issues.reword(id, seen.id, Edit.of(seen.wording, titled("The logo")))
    expect mia.send(rewording) fails e and e.code == "changed_elsewhere"
    expect mia.send(Server.issues.remove(id, Seen.of(seen))) fails e
      and e.code == "changed_elsewhere"

    mia.send(Server.issues.remove(id, Seen.of(case_for(mia, id).issues[0])))
    expect mia.send(rewording) fails e and e.message == "That issue is no longer on the list."
  })
}
