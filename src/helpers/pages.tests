// Reading and using the page, for tests in more than one file.
import test_tabs { BrowserTab, css }

// Returns the numbers in the form's boxes, as in "50, 10, 30, 10".
pub fn boxes(tab: BrowserTab) -> Text {
  tab.texts(css(".issue h3")).map(title => tab.value("Points for {title}")).join(", ")
}

pub fn has_line(tab: BrowserTab) -> Bool {
  tab.is_visible("These are your points from the earlier case. Check them before you submit.")
}
