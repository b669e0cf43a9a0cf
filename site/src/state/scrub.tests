import test_tabs { css, open_tab }

import ../rules/recipes
import ../steps { three }

with test_tabs

test "pinning doesn't end a scrub, and putting the constant back then leaves nothing to undo" {
  tab = open_tab("/")
  tab.press_in(css(three), "space")
  expect tab.texts(css(".scrub-panel h2")) == ["3 → 3"] and tab.is_disabled("Undo")
  tab.press("shift+left")
  expect tab.texts(css(".scrub-panel h2")) == ["3 → 2"] and tab.texts(css(".mean")) == ["0.682"]

  tab.click("Pin as baseline")
  expect tab.texts(css(".scrub-panel h2")) == ["3 → 2"] and tab.is_visible("at baseline")

  tab.click("Put back")
  expect tab.texts(css(".mean, .overall .change, .counts"))
    == ["0.654", "−0.028", "0 gain, 3 suffer, 3 same"]
  expect tab.is_disabled("Undo")
}

test "a Redo with nothing to redo, or a pin in another tab, ends a scrub as Keep does" {
  (tab, is_pinned) = (open_tab("/"), each(false, true))
  tab.press_in(css(three), "shift+left")
  expect tab.count(css(".scrub-panel")) == 1
  if is_pinned { open_tab("/").click("Pin as baseline") } else { tab.press("ctrl+y") }
  expect tab.count(css(".scrub-panel")) == 0 and tab.texts(css(three)) == ["2"]
  tab.press("escape")
  expect tab.texts(css(three)) == ["2"]

  tab.click("Undo")
  expect tab.value("Formula") == recipes.starter and tab.is_disabled("Undo")
  expect tab.texts(css(".mean, .against"))
    == ["0.654", if is_pinned { "−0.028 on baseline" } else { "at baseline" }]
}

test "a formula that no longer has the constant's term ends its scrub" {
  (tab, other) = (open_tab("/"), open_tab("/"))
  tab.click(css(".term-5 .constant", text: "2"))
  expect tab.count(css(".scrub-panel")) == 1
  writer = each(tab, other)
  writer.click("Examples")
  writer.click("Text match alone")
  expect tab.count(css(".scrub-panel")) == 0 and tab.texts(css(".total")) == ["2.7200"]
}
