// What a finger does, on a touch screen. Points are in pixels from the window's top left corner.
import random
import test_tabs { BrowserTab, css, open_blank_tab, wait }

import ./rules/recipes
import ./steps { three, tune, weight }

with test_tabs

data Point { x: F64, y: F64 }

const page = ".workpad"
const ninety = ".term-2 .part .part .constant"
const chart = ".lanes > :first-child svg"
const slider = ".slider input"

fn open_touch_screen(width: Int, height: Int) -> BrowserTab {
  tab = open_blank_tab()
  tab.add_touch_screen()
  tab.resize(width, height)
  tab.visit("/")
  tab
}

fn open_phone() -> BrowserTab { open_touch_screen(390, 800) }

fn scrolled(tab: BrowserTab) -> F64 { -tab.bounding_box(css(page)).y }

// A point that's this share of the way along an element.
fn point_in(tab: BrowserTab, selector: Str, along: F64 = 0.5) -> Point {
  box = tab.bounding_box(css(selector))
  Point { x: box.x + along * box.width, y: box.y + box.height / 2.0 }
}

fn scroll_to_height(tab: BrowserTab, selector: Str, y: F64) {
  tab.scroll_by(css(page), 0.0, point_in(tab, selector).y - y)
  expect (point_in(tab, selector).y - y).abs() <= 1.0
}

// The finger goes to each offset from where it came down. With none, that's a tap.
fn touch(tab: BrowserTab, at: Point, offsets: [(F64, F64)]) {
  tab.finger_down(css(page), at.x, at.y + scrolled(tab))
  for (right, down) in offsets {
    tab.finger_move(css(page), at.x + right, at.y + down + scrolled(tab))
  }

  tab.finger_up()
}

fn expect_scroll(tab: BrowserTab, from: Point, right: F64, down: F64) {
  before = scrolled(tab)
  touch(tab, from, [(right, down)])
  expect scrolled(tab) != before
}

// The charts' heading, if they're open, and the mean.
fn figures(tab: BrowserTab) -> List<Text> {
  tab.texts(css(".scrub-panel h2")) + tab.texts(css(".mean"))
}

test "a swipe from a chart or the slider only scrolls, and a tap there sets the constant" {
  set_time_limit(120s)
  (place, heading) = each((chart, "3 → 9"), (slider, "3 → 9.5"))
  tab = open_phone()
  scroll_to_height(tab, three, 300.0)
  tab.tap(css(three))
  tab.tap("Go to best (0)")
  for (right, down) in [(0.0, 150.0), (25.0, -120.0)] {
    expect_scroll(tab, point_in(tab, place, along: 0.9), right, down)
    expect figures(tab) == ["3 → 0", "0.878"] and tab.value(css(slider)) == "0"
  }

  touch(tab, point_in(tab, place, along: 0.9), [])
  expect figures(tab) == [heading, "0.518"]
  tab.tap("Undo")
  expect tab.value("Formula") == recipes.starter and tab.is_disabled("Undo")
}

test "a finger that scrolls the page from a constant leaves it as it was" {
  tab = open_touch_screen(1280, 800)
  tab.finger_down(css(weight), 5, 5)
  tab.finger_move(css(weight), 11, -60)
  tab.finger_move(css(weight), 25, -120)
  tab.finger_up()
  expect tab.texts(css(weight)) == ["1.5"]
}

test "a slanted scroll from a constant keeps a proposal, and a sideways drag discards it" {
  set_time_limit(120s)
  tab = open_phone()
  tab.tap("Tune all")
  tune(tab)
  expect tab.texts(css(".outlook b")) == ["0.654 → 0.974"]
  scroll_to_height(tab, three, 300.0)
  if each(true, false) {
    expect_scroll(tab, point_in(tab, three), 25.0, -120.0)
    expect figures(tab) == ["0.654"]
    tab.tap("Apply")
    expect figures(tab) == ["0.974"]
  } else {
    touch(tab, point_in(tab, three), [(60.0, 0.0)])
    expect figures(tab) == ["3 → 4.5", "0.565"]
    tab.tap("Keep")
    expect tab.has_text(css(".news"), "That run was discarded")
  }
}

type Scene = holding | proposing

fn Scene.set_in(self, tab: BrowserTab) {
  tab.type("Formula", "2 * title_match + 1.5 * body_match")
  match self {
    :holding => tab.press_in(css(three), "left")
    :proposing => {
      tab.tap("Tune all")
      tune(tab)
    }
  }
}

// All that the page says, its controls' states and what it has saved.
fn everything(tab: BrowserTab) -> (Text, Text?) { (tab.screen(), tab.stored(:local, "workpad")) }

// Whatever can be pressed or dragged, including any that's added later.
const controls = ":is(button, input, textarea, [tabindex], .lane svg)"

test "a swipe that scrolls changes nothing else, whichever control it begins on" {
  set_time_limit(300s)
  tab = open_phone()
  each(Scene.all).set_in(tab)
  before = everything(tab)
  var rng = random.new(1), scrolls = 0
  count = tab.bounding_boxes(css(controls)).size
  for i in 0..count {
    tab.scroll_by(css(page), 0.0, tab.bounding_boxes(css(controls))[i].y - 300.0)
    box = tab.bounding_boxes(css(controls))[i]
    from = Point { x: box.x + rng.float() * box.width, y: box.y + box.height / 2.0 }

    // It wavers one way, and then goes up or down, slanting the other by up to 40 degrees.
    was_at = scrolled(tab)
    down = if from.y < 60.0 or (from.y < 740.0 and rng.chance(0.5)) { 60.0 } else { -60.0 }
    right = (if from.x < 195.0 { 50.0 } else { -50.0 }) * rng.float()
    touch(tab, from, [(-right / 5.0, 0.0), (right, down)])
    if scrolled(tab) != was_at { scrolls += 1 }
    expect everything(tab) == before
  }

  // The rest were already at the end of the page.
  expect scrolls > count / 2
}

test "a tap on a constant where its charts will open only takes hold, and the next tap works" {
  set_time_limit(120s)
  (constant, heading, y) = each(
    (three, "3 → 3", 540.0),
    (three, "3 → 3", 560.0),
    (three, "3 → 3", 650.0),
    (three, "3 → 3", 700.0),
    (ninety, "90 → 90", 540.0),
    (ninety, "90 → 90", 575.0),
  )
  tab = open_phone()
  scroll_to_height(tab, constant, y)
  touch(tab, point_in(tab, constant), [])
  expect figures(tab) == [heading, "0.654"] and tab.is_disabled("Undo")
  expect tab.texts(css("[aria-selected=true] .query")) == ["sourdough starter"]

  tab.tap(css(".scrub-panel button", showing: "Go to best"))
  expect figures(tab) != [heading, "0.654"] and tab.is_enabled("Undo")
}

test "a tap on a constant does just what Enter on it does, wherever it is on the screen" {
  set_time_limit(300s)
  (tab, constant) = (open_phone(), each(three, ninety))
  tab.press_in(css(constant), "enter")
  expected = everything(tab)
  for y in 400..760 by 20 {
    tab.press("escape")
    expect figures(tab) == ["0.654"]
    scroll_to_height(tab, constant, F64(y))

    // A finger is seldom quite still.
    touch(tab, point_in(tab, constant), [(F64(y % 7), F64(y % 3))])
    expect everything(tab) == expected
  }
}

test "a sideways drag on a chart or the slider sets the constant, and scrolls nothing" {
  set_time_limit(120s)
  tab = open_phone()
  scroll_to_height(tab, three, 300.0)
  tab.tap(css(three))
  (place, heading) = each((chart, "3 → 9"), (slider, "3 → 9.5"))
  (from, to) = (point_in(tab, place, along: 0.2), point_in(tab, place, along: 0.9))
  before = scrolled(tab)
  touch(tab, from, [(to.x - from.x, 0.0), (to.x - from.x, -40.0)])
  expect figures(tab) == [heading, "0.518"] and scrolled(tab) == before

  tab.press_in(css(slider), "home")
  expect figures(tab) == ["3 → 0", "0.878"]
}

test "while the editor has a mistake, neither a tap nor a drag takes hold of a constant" {
  tab = open_phone()
  tab.type("Formula", "2 * body_match +")
  tab.scroll_by(css(page), 0.0, 800.0)
  offsets: List<(F64, F64)> = if each(false, true) { [(60.0, 0.0)] } else { [] }
  touch(tab, point_in(tab, ".constant"), offsets)
  expect figures(tab) == ["0.877"] and tab.value("Formula") == "2 * body_match +"

  tab.type("Formula", "2 * body_match")
  tab.scroll_by(css(page), 0.0, 800.0)
  touch(tab, point_in(tab, ".constant"), offsets)
  expect tab.count(css(".scrub-panel")) == 1
}

test "a drag that's interrupted puts the constant back where the drag began" {
  tab = open_phone()
  tab.finger_down(css(three), 5, 5)
  tab.finger_move(css(three), 65, 5)
  expect figures(tab) == ["3 → 4.5", "0.565"]
  tab.cancel_touch()
  expect figures(tab) == ["3 → 3", "0.654"]
}

test "a mouse's double click on a constant doesn't press Go to best as that opens under it" {
  tab = open_phone()
  scroll_to_height(tab, three, 540.0)
  tab.double_click(css(three))
  expect figures(tab) == ["3 → 3", "0.654"]
  expect tab.bounding_box("Go to best (0)").overlaps(tab.bounding_box(css(three)))
}

test "Tune all works by touch, and stays in sight on a phone" {
  set_time_limit(120s)
  tab = open_touch_screen(360, 660)
  tab.tap("Hold out every third")
  for button in ["Tune all", "Start", "Apply"] {
    tab.tap(button)
    wait(1s)
    expect not tab.overflows_horizontally(css("html"))
    panel = tab.bounding_box(css("#tune-all"))
    expect panel.y > 0.0 and (panel.y + panel.height).round() <= 660.0
  }

  expect tab.texts(css(".mean")) == ["0.977", "0.792"]
}
