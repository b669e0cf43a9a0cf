import test_tabs { css, open_tab }

with test_tabs

test "a feature's button adds it as a term, even after a comment" {
  tab = open_tab("/")
  tab.type("Formula", "rating # stars")
  tab.click("Add spam")
  expect tab.value("Formula") == "rating # stars\n+ 1 * spam"
  expect tab.texts(css(".total")) == ["4.8200"]
}
