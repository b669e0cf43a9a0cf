import test_tabs { BrowserTab, css, open_tab }

import ../steps { weight }

with test_tabs

test "dragging a constant rewrites it and reorders the results, as one step of Undo" {
  tab = open_tab("/")
  tab.point_at(css(weight), 5, 5)
  tab.pointer_down()
  tab.point_at(css(weight), 45, 5)
  tab.point_at(css(weight), 125, 5)
  tab.pointer_up()
  tab.point_at(css(weight), 1, 5)
  expect tab.value("Formula").contains("+ 3 * decay(age_days, 90)      # freshness")
  expect tab.texts(css(".quality")) == ["0.337", "0.690", "0.353", "0.849", "0.443", "0.609"]

  tab.press("ctrl+z")
  expect tab.texts(css(weight)) == ["1.5"] and tab.is_disabled("Undo")
}

test "Escape in the middle of a drag puts the constant back for good" {
  tab = open_tab("/")
  tab.point_at(css(weight), 5, 5)
  tab.pointer_down()
  tab.point_at(css(weight), 45, 5)
  expect tab.texts(css(weight)) == ["2"]
  tab.press("escape")
  tab.point_at(css(weight), 85, 5)
  tab.pointer_up()
  expect tab.texts(css(weight)) == ["1.5"] and tab.is_disabled("Undo")
}

test "the arrow keys scrub, and stop at zero" {
  tab = open_tab("/")
  tab.press_in(css(weight), "right")
  expect tab.texts(css(weight)) == ["1.55"]
  for _ in 0..4 { tab.press("shift+left") }
  expect tab.texts(css(weight)) == ["0"] and tab.texts(css(".mean")) == ["0.667"]
}

test "a scrub never overwrites what's typed after it began" {
  tab = open_tab("/")
  tab.press_in(css(weight), "right")
  tab.type("Formula", "2 * clicks + (")
  tab.press_in(css(".constant"), each("escape", "right"))
  expect tab.value("Formula") == "2 * clicks + ("
}

test "Enter takes hold of a constant, and a second Enter keeps it" {
  tab = open_tab("/")
  tab.press_in(css(weight), "enter")
  expect tab.texts(css(".scrub-panel h2")) == ["1.5 → 1.5"]
  tab.press("up")
  tab.press("enter")
  tab.press("escape")
  expect tab.count(css(".scrub-panel")) == 0 and tab.texts(css(weight)) == ["1.55"]
}

test "no constant moves when lines about rounding come and go during a drag" {
  tab = open_tab("/")
  (width, height) = each((1280, 800), (390, 2600))
  tab.resize(width, height)

  // Taking the 5 to 0 sets every result aside, so the lines of all three terms go.
  tab.type("Formula", "spam / 90000 + title_match / 5 / 90000 + spam / 90000")
  divisor = css(".constant", text: "5")
  tab.point_at(divisor, 5, 5)
  tab.pointer_down()
  heights = tab.bounding_boxes(css(".ledger li")).map(it => it.height)
  before = place_in_ledger(tab)
  for (x, lines) in [(-100.0, 0), (5.0, 3)] {
    tab.point_at(css(".constant.open"), x, 5)
    expect tab.count(css(".rounding")) == lines
    expect tab.bounding_boxes(css(".ledger li")).map(it => it.height) == heights
    expect place_in_ledger(tab) == before
  }
}

// On a phone, the results are above the breakdown, and take more room when they're set aside.
fn place_in_ledger(tab: BrowserTab) -> (F64, F64) {
  (held, ledger) = (tab.bounding_box(css(".constant.open")), tab.bounding_box(css(".ledger")))
  (held.x - ledger.x, held.y - ledger.y)
}
