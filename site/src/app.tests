import test_tabs { css, open_tab }

import ./steps { three }

with test_tabs

test "the page fits a phone, and keeps its place when the window changes" {
  tab = open_tab("/")
  tab.click("Compare with Why is my starter not rising?")
  tab.click(css(three))
  tab.resize(390, 800)
  expect tab.count(css(".column")) == 1 and not tab.overflows_horizontally(css("html"))
  expect tab.texts(css(".total")) == ["7.9003", "6.2935"] and tab.is_visible("Put back")
}

test "nothing that's done at random makes the page panic" {
  set_time_limit(120s)
  open_tab("/").run_random_steps(120)
}

test "Tab stops at every term, which may need scrolling, and at everything that has a tooltip" {
  set_time_limit(120s)

  // What the tips on a tie and a grade say is also under Reference and Data.
  wanted = ":is(.annotated, [data-tip]:not(.tie, .grade, :disabled, [aria-disabled=true]))"
  tab = open_tab("/")
  var reached = 0
  for _ in 0..100 {
    tab.press("escape")
    tab.press("tab")
    reached += tab.count(css("{wanted}:focus"))
    if tab.is_focused("Use the median, 150") { break }  // That's the last control.
  }

  expect reached == tab.count(css(wanted))
}
