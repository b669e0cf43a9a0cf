import test_tabs { css, open_tab }

with test_tabs

test "the page fits a phone, and keeps its place when the window changes" {
  tab = open_tab("/")
  tab.click("Compare with Why is my starter not rising?")
  tab.click(css(".term-0 .constant"))
  tab.resize(390, 800)
  expect tab.count(css(".column")) == 1 and not tab.overflows_horizontally(css("html"))
  expect tab.texts(css(".total")) == ["7.9003", "6.2935"] and tab.is_visible("Put back")
}

test "nothing that's done at random makes the page panic" {
  set_time_limit(120s)
  open_tab("/").run_random_steps(120)
}
