// Steps, targets and files that the page's tests share.
import test_tabs { BrowserTab, becomes_true, css }

// In the starting formula, these are the 3 that weighs the title, and the 1.5 that weighs
// freshness.
pub const three = ".term-0 .constant"
pub const weight = ".term-2 .annotated > .pieces > .part > .pieces > .constant"

pub const teas = "search,title,grade,bm25\ntea,Green,1,2\ntea,Black,3,1"

// Whatever helps p hurts h.
pub const two_searches =
  "search,title,grade,x,y,z\np,a,3,0,1,0\np,b,0,1,0,0\nh,c,3,1,0,1\nh,d,0,0,1,0"

pub fn open_csv(tab: BrowserTab, text: Str) {
  open_csv_and_stay_in_data(tab, text)
  tab.click("Close")
}

pub fn open_csv_and_stay_in_data(tab: BrowserTab, text: Str) {
  tab.click("Data")
  choose_file(tab, text.bytes)
}

// Data has to be open.
pub fn choose_file(tab: BrowserTab, bytes: [u8]) {
  tab.add_file("mine.csv", "text/csv", bytes)
  tab.type(css("input[type=file]"), "mine.csv")
}

pub fn return_to_sample(tab: BrowserTab) {
  for button in ["Data", "Back to the sample", "Close"] { tab.click(button) }
}

pub fn open_search(tab: BrowserTab, query: Str) { tab.click(css(".query", text: query)) }

// Tune all has to be open.
pub fn tune(tab: BrowserTab) {
  tab.click("Start")
  expect becomes_true(10s, () => not tab.is_visible("Stop"))
}
