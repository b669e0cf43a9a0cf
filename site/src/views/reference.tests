import test_tabs { css, open_tab }

with test_tabs

test "the reference gives each feature's range, and how often it's missing" {
  tab = open_tab("/")
  tab.click("Reference")
  expect tab.texts(css(".features dd"))[2..4] == [
    "Days since the page was published. From 0 to 4700. Missing for 2 results.",
    "Visits in the last year. From 0 to 150000. Missing for 1 result.",
  ]
  tab.click("Close")
  expect tab.count(css(".features")) == 0
}

test "a feature's button adds it as a term, even after a comment" {
  tab = open_tab("/")
  tab.type("Formula", "rating # stars")
  tab.click("Add spam")
  expect tab.value("Formula") == "rating # stars\n+ 1 * spam"
  expect tab.texts(css(".total")) == ["4.8200"]
}
