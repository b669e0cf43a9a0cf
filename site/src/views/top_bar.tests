import test_tabs { css, open_tab }

with test_tabs

test "quality and places are compared with the baseline" {
  tab = open_tab("/")
  expect tab.count(css(".change, .move")) == 0
  tab.type("Formula", "clicks")
  expect tab.texts(css(".overall .change")) == ["+0.038"]
  expect tab.texts(css(".figures .change"))
    == ["+0.253", "−0.230", "+0.338", "−0.574", "+0.346", "+0.092"]
  expect tab.texts(css(".move")) == ["▲4", "▲2", "▲3", "▼2", "▼2", "▼5", "new"]

  tab.click("Back to baseline")
  expect tab.texts(css(".mean")) == ["0.662"]
  tab.click("Undo")
  expect tab.value("Formula") == "clicks"
}

test "a new baseline lasts through a reload, and can't be a broken formula" {
  tab = open_tab("/")
  tab.type("Formula", "clicks +")
  expect tab.is_disabled("Pin as baseline")
  tab.type("Formula", "clicks")
  tab.click("Pin as baseline")
  expect tab.count(css(".change, .move")) == 0

  tab.reload()
  tab.type("Formula", "1 / 0")
  expect tab.texts(css(".overall .change")) == ["−0.700"]
}
