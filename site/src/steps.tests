// Steps that the page's tests share.
import test_tabs { BrowserTab, becomes_true, css }

// This leaves the Data sheet open.
pub fn open_csv(tab: BrowserTab, text: Str) {
  tab.click("Data")
  tab.add_file("mine.csv", "text/csv", text.bytes)
  tab.type(css("input[type=file]"), "mine.csv")
}

pub fn open_search(tab: BrowserTab, query: Str) { tab.click(css(".query", text: query)) }

// Whatever helps p hurts h.
pub const two_searches =
  "search,title,grade,x,y,z\np,a,3,0,1,0\np,b,0,1,0,0\nh,c,3,1,0,1\nh,d,0,0,1,0"

// Tune all has to be open.
pub fn tune(tab: BrowserTab) {
  tab.click("Start")
  expect becomes_true(10s, () => not tab.is_visible("Stop"))
}
