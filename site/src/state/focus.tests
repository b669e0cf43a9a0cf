import test_tabs { BrowserTab, css, open_tab }

import ../steps { open_csv, return_to_sample, teas }

with test_tabs

// The open search, and then the results that are selected in it.
fn selected(tab: BrowserTab) -> List<Text> {
  tab.texts(css("[aria-selected=true] .query")) + tab.texts(css(".picked"))
}

test "a selection lasts through holding out and another tab's formula, but not through other data" {
  set_time_limit(120s)
  (tab, other) = (open_tab("/"), open_tab("/"))
  (a, b) = ("Live: clear skies and a strong aurora", "AURORA TONIGHT!!! Claim your free tour")
  steps.open_search(tab, "aurora tonight")
  tab.click(a)
  tab.click("Compare with {b}")
  expect selected(tab) == ["aurora tonight", a, b]
  expect tab.texts(css(".total")) == ["6.6746", "5.0585"]

  tab.click("Hold out this search")
  expect selected(tab) == ["aurora tonight", a, b]
  other.type("Formula", "body_match")
  expect selected(tab) == ["aurora tonight", a, b]
  tab.click("Pin as baseline")
  expect selected(tab) == ["aurora tonight", a, b]
  expect tab.texts(css(".total")) == ["0.7500", "0.4000"]

  open_csv(tab, teas)
  return_to_sample(tab)
  expect selected(tab) == ["sourdough starter", "Sourdough starter kits: 40% off today"]
}
