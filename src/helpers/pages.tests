// Reading and using the page, for tests in more than one file.
import test_tabs { BrowserTab, css }

// Returns the numbers in the form's boxes, as in "50, 10, 30, 10".
pub fn boxes(tab: BrowserTab) -> Text {
  tab.texts(css(".issue h3")).map(title => tab.value("Points for {title}")).join(", ")
}

pub fn has_line(tab: BrowserTab) -> Bool {
  tab.is_visible("These are your points from the earlier case. Check them before you submit.")
}

pub fn submit_form(tab: BrowserTab) {
  tab.click("Submit my points")
  tab.click("Submit them")
}

pub fn terms_on(tab: BrowserTab) -> List<Text> {
  tab.texts(css(".terms-card h3, .terms-card .current-terms p"))
}

pub fn printout(tab: BrowserTab) -> Text {
  tab.set_printing(true)
  tab.texts(css("main"))[0]
}

// How the page puts a buy-out of the oven, and the note that `buy_out` gives it.
pub const at_5000 = "Ann keeps “The oven”, valued at € 5,000.00, and pays Bo € 1,600.00."
pub const at_6000 = "Ann keeps “The oven”, valued at € 6,000.00, and pays Bo € 1,920.00."
pub const with_note = "Paid by 1 March"
