// Steps that the page's tests share.
import test_tabs { BrowserTab, css }

// This leaves the Data sheet open.
pub fn open_csv(tab: BrowserTab, text: Str) {
  tab.click("Data")
  tab.add_file("mine.csv", "text/csv", text.bytes)
  tab.type(css("input[type=file]"), "mine.csv")
}
