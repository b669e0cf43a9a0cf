import test_tabs { BrowserTab, css, open_tab, wait }

import ../steps { open_csv, tune }

with test_tabs

const written = "2 * title_match + 1 * body_match"
const first_tick = ".ticks label:first-child input"

// Undo has a step to take, and Tune all is open with its first constant unticked.
fn prepared_tab() -> BrowserTab {
  tab = open_tab("/")
  tab.type("Formula", written)
  wait(2s)
  tab.click("Tune all")
  tab.click(css(first_tick))
  tab
}

// Some of these end up just where they began, but are changes all the same.
table Act       | ends_run: Bool | resets_ticks: Bool {
  add_comment   | true           | true
  type_and_undo | true           | true
  undo_and_redo | true           | true
  scrub         | true           | false
  put_back      | true           | false
  hold_out      | true           | false
  open_file     | true           | false
  take_hold     | false          | false
  pin           | false          | false
  redo_nothing  | false          | false
}

fn Act.do_in(self, tab: BrowserTab) {
  match self {
    :add_comment => tab.type("Formula", "{written} # hm")
    :type_and_undo => {
      tab.type("Formula", "{written} +")
      tab.click("Undo")
    }
    :undo_and_redo => for button in ["Undo", "Redo"] { tab.click(button) }
    :scrub | :put_back | :take_hold => {
      tab.press_in(css(".term-0 .constant"), if self == :take_hold { "enter" } else { "right" })
      tab.click(if self == :scrub { "Keep" } else { "Put back" })
    }
    :hold_out => tab.click("Hold out this search")
    :open_file => open_csv(tab, "search,title,grade,title_match,body_match\nq,a,3,0,1\nq,b,0,1,0")
    :pin => tab.click("Pin as baseline")
    :redo_nothing => tab.press_in("Reference", "ctrl+y")
  }
}

test "a change discards a proposal, and resets the ticks if it rewrites the formula" {
  set_time_limit(120s)
  (tab, act) = (prepared_tab(), each(Act.all))
  tune(tab)
  act.do_in(tab)
  expect tab.is_visible("Apply") != act.ends_run
  expect tab.has_text(css(".news"), "That run was discarded") == act.ends_run

  if not act.ends_run { tab.click("Apply") }
  expect tab.is_checked(css(first_tick)) == act.resets_ticks
}

test "another tab's change ends a run or discards its proposal, though its pinning doesn't" {
  set_time_limit(120s)
  (tab, other) = (prepared_tab(), open_tab("/"))
  act = each(Act.add_comment, Act.hold_out, Act.open_file, Act.pin)
  tab.click("Start")
  if each(false, true) { wait(1s) }
  act.do_in(other)
  wait(1s)
  expect tab.is_visible("Apply") != act.ends_run and not tab.is_visible("Stop")
  expect tab.value("Formula") == other.value("Formula")

  if not act.ends_run { tab.click("Discard") }
  expect tab.is_checked(css(first_tick)) == act.resets_ticks
}

test "a scrub in another tab resets the ticks, and empties Undo" {
  (tab, other) = (prepared_tab(), open_tab("/"))
  expect tab.count(css(".ticks input:checked")) == 1 and tab.is_enabled("Undo")
  other.press_in(css(".term-0 .constant"), "right")
  expect tab.value("Formula") == "2.05 * title_match + 1 * body_match"
  expect tab.count(css(".ticks input:checked")) == 2 and tab.is_disabled("Undo")
}

test "a run that's started over owes nothing to the one before" {
  tab = prepared_tab()
  tab.click("Start")
  tab.type("Formula", "title_match + 0.04 * body_match")
  tune(tab)
  tab.click("Apply")
  expect tab.value("Formula") == "title_match + 4.4 * body_match"
}

test "when two tabs tune at once, applying one proposal discards the other" {
  set_time_limit(120s)
  (tab, other) = (prepared_tab(), open_tab("/"))
  other.click("Tune all")
  for it in [tab, other] { it.click("Start") }
  wait(1s)
  expect other.is_visible("Apply")
  tab.click("Apply")
  expect not other.is_visible("Apply") and other.value("Formula") == tab.value("Formula")
  expect tab.value("Formula") != written and tab.value("Formula").starts_with("2 * ")
}

test "applying is a step of its own, even just after typing or scrubbing" {
  tab = open_tab("/")
  tab.type("Formula", written)
  if each(false, true) { tab.press_in(css(".term-0 .constant"), "right") }
  before = tab.value("Formula")
  tab.click("Tune all")
  tune(tab)
  tab.click("Apply")
  applied = tab.value("Formula")
  tab.type("Formula", "spam")
  for text in [applied, before] {
    tab.click("Undo")
    expect tab.value("Formula") == text
  }
}

test "it all works by keyboard, and the focus is never lost" {
  tab = open_tab("/")
  tab.type("Formula", written)
  tab.press_in("Tune all", "enter")
  for key in ["tab", "tab", "tab", "space", "shift+tab", "shift+tab", "enter"] { tab.press(key) }
  expect tab.is_focused("Stop") and not tab.is_checked(css(first_tick))

  wait(1s)
  expect tab.is_focused(css("#tune-all"))
  for key in ["tab", "enter"] { tab.press(key) }
  expect tab.value("Formula") != written and tab.is_focused(css("#tune-all"))

  tab.press_in("Close Tune all", "enter")
  expect tab.is_focused("Tune all")
}
