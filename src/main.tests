// Scenes run the real main on a simulated network, disk and clock.
import test_tabs { css, open_tab }
import server/scenarios
import ./account { joined }  // so that stet eval has it

// Starts the server and runs a scene.
pub fn play(scene: fn()) {
  settings: [Str] = [
    "SMTP={scenarios.mail_relay_address("smtp")}",
    "MAIL_FROM=app@example.com",
    "SITE_URL=https://app.example",
  ]

  scenarios.run(main, settings: settings, scene)
}

test "a visitor tries the method on an example" with scenarios, test_tabs {
  play(() => {
    tab = open_tab("/")
    tab.click("Try it on an example")

    // Noor starts ahead by 80 to 55, and gives up 25/65 of the bedroom.
    expect tab.texts(css(".total strong")) == ["66.5", "66.5"] and tab.is_visible("exactly 5/13")
    expect tab.texts(css(".portion.side-second small"))
      == ["Shared, as below", "It's for Sam's van.", "Noor does it."]
    expect tab.texts(css(".shared .typed"))
      == ["Wanted: Noor keeps it.", "Wanted: Sam moves in.", "How: Swap partway through the year."]

    tab.type("The parking space, for Sam", "100")
    tab.type("The cleaning, for Sam", "80")
    expect tab.texts(css(".sliders.side-second .number")) == ["13", "44", "7", "36"]
    expect tab.texts(css(".total strong")) == ["80", "80"]
    expect tab.has_text(css("main"), "nothing has to be shared")
  })
}
