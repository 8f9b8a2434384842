// The settlement's three tabs, in a case and in the example.
import test_tabs { css, open_tab }
import server/scenarios
import ../helpers/bakery { Cast, both_submitted }
import ../main { play }

with scenarios, test_tabs

test "all three are shown who gets what, how, and from which points" {
  play(() => {
    Cast { mia, ann, bo, id } = both_submitted()
    tab = each(mia, ann, bo).open_tab("/cases/{id}")
    expect tab.texts(css(".portion h3")) == ["Going Ann's way", "Going Bo's way"]
    expect tab.texts(css(".side-first li strong")) == ["The name", "The oven (68%)"]
    expect tab.texts(css(".side-first li .number")) == ["50", "20.4"]
    expect tab.texts(css(".side-second li strong")) == ["The van", "The oven (32%)", "The lease"]
    expect tab.texts(css(".side-second li .number")) == ["9", "6.4", "55"]
    expect tab.texts(css(".total strong")) == ["70.4", "70.4"]
    expect tab.is_visible("To be shared: The oven")
    expect tab.texts(css(".shares p > *")) == ["Ann 68%", "exactly 17/25", "Bo 32%", "exactly 8/25"]
    expect tab.attribute(css(".shared .bar .side-second"), "style") == "flex-grow: 16;"

    tab.click("Step by step")
    expect tab.texts(css(".steps h3"))[1..]
      == ["2. “The van” shifts to Bo", "3. 32% of “The oven” shifts to Bo"]
    expect tab.texts(css(".steps p"))[..2] == [
      "Ann starts with “The name”, “The van” and “The oven”. Bo starts with “The lease”.",
      "Ann is ahead. Of Ann's issues, this is valued most alike, at 10 points to 9.",
    ]
    expect tab.texts(css(".scores .number")) == ["90", "55", "80", "64", "70.4", "70.4"]
    expect tab.attribute(css(".steps li:nth-child(2) .side-second > div"), "style") == "width: 64%;"

    tab.click("All the points")
    expect tab.texts(css("thead th")) == ["Issue", "Ann", "Bo", "Won by"]

    // The longest bar is for 55 points, and this one is for 50.
    expect tab.attribute(css("tr:first-child .side-first .bar > div"), "style") == "width: 90%;"
    expect tab.texts(css("tbody tr"))
      == ["The name 50 16 Ann", "The van 10 9 Bo", "The oven 30 20 Shared", "The lease 10 55 Bo"]
  })
}

test "several shifts are retold in their order, with the totals after each" {
  play(() => {
    Cast { mia, id, .. } = both_submitted(anns: [7, 9, 40, 44], bos: [10, 10, 75, 5])
    tab = mia.open_tab("/cases/{id}")
    tab.click("Step by step")

    // Bo is still ahead by 15 after two shifts, and so gives up 15/115 of the oven.
    expect tab.texts(css(".steps h3"))[1..] == [
      "2. “The van” shifts to Ann",
      "3. “The name” shifts to Ann",
      "4. 13% of “The oven” shifts to Ann",
    ]
    expect tab.texts(css(".steps p"))[2]
      == "Bo is ahead. Of Bo's issues, this is valued most alike, at 10 points to 7."
    expect tab.texts(css(".scores .number")) == ["44", "95", "53", "85", "60", "75", "65.2", "65.2"]
  })
}

test "ties are explained, and so is a side that starts with nothing" {
  play(() => {
    Cast { mia, id, .. } = both_submitted(anns: [0, 0, 0, 100], bos: [0, 0, 0, 100])
    tab = mia.open_tab("/cases/{id}")
    tab.click("Step by step")
    expect tab.texts(css(".steps p"))[0]
      == "Ann starts with “The name”, “The van”, “The oven” and “The lease”. Bo starts with nothing. Any tie went to whoever was behind, or else to Ann."
    expect tab.texts(css(".steps h3"))[1..] == ["2. 50% of “The lease” shifts to Bo"]
    expect tab.texts(css(".scores .number")) == ["100", "0", "50", "50"]
  })
}

test "a visitor tries the method on an example" {
  play(() => {
    tab = open_tab("/")
    tab.click("Try it on an example")

    // Noor starts ahead by 80 to 55, and gives up 25/65 of the bedroom.
    expect tab.texts(css(".total strong")) == ["66.5", "66.5"] and tab.is_visible("exactly 5/13")
    expect tab.texts(css(".portion.side-second small"))
      == ["Shared, as below", "It's for Sam's van.", "Noor does it."]
    expect tab.texts(css(".shared .typed"))
      == ["Wanted: Noor keeps it.", "Wanted: Sam moves in.", "How: Swap partway through the year."]

    tab.type("The parking space, for Sam", "100")
    tab.type("The cleaning, for Sam", "80")
    expect tab.texts(css(".sliders.side-second .number")) == ["13", "44", "7", "36"]
    expect tab.texts(css(".total strong")) == ["80", "80"]
    expect tab.has_text(css("main"), "nothing has to be shared")
  })
}
