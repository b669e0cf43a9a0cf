import json
import test_tabs { css, open_tab }

with test_tabs

test "a reload keeps a half-typed formula, and the last one that worked" {
  tab = open_tab("/")
  tab.type("Formula", "clicks + (")
  tab.reload()
  expect tab.value("Formula") == "clicks + (" and tab.texts(css(".mean")) == ["0.700"]
}

test "two tabs share the formula, and neither can undo the other's work" {
  (first, second) = (open_tab("/"), open_tab("/"))
  first.type("Formula", "spam")
  second.type("Formula", "clicks")
  expect first.value("Formula") == "clicks" and first.is_disabled("Undo")
}

test "saved text that can't be read gives the starter" {
  tab = open_tab("/")
  tab.type("Formula", "spam")
  tab.store(:local, "workpad", "[")
  tab.reload()
  expect tab.texts(css(".mean")) == ["0.654"]
}

test "a saved formula that now needs parentheses opens intact, with its mistake" {
  text = "rating ?? -1 ^ 2"
  tab = open_tab("/")
  tab.store(:local, "workpad", json.encode(Saved { text, last_working: text }), is_heard: false)
  for _ in 0..2 {
    tab.reload()
    expect tab.value("Formula") == text and tab.has_text(css("#mistake"), "Use parentheses")
  }
}
