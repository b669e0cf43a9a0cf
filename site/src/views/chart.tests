import test_tabs { BrowserTab, css, open_tab }

import ../rules/recipes
import ../steps { open_csv, open_search, three, two_searches, weight }

expect outline([0.1, -0.5], 0.2) == "-0.5,0 -0.5,-50 0.5,-50 0.5,100 1.5,100 1.5,0"

test "each chart is drawn from its own search, to one scale" with test_tabs {
  tab = open_tab("/")
  tab.click(css(weight))

  // At zero, the first two searches change by +0.257 and -0.230. The widest change is 0.423.
  expect tab.attribute(css(".lane:nth-child(1) polygon.gain"), "points")
      ?.starts_with("-0.5,0 -0.5,-60 ")
    == true
  expect tab.attribute(css(".lane:nth-child(2) polygon.loss"), "points")
      ?.starts_with("-0.5,0 -0.5,54 ")
    == true
}

// How far a chart goes above its axis at a stop, or below it, where 100 is its edge.
fn height(tab: BrowserTab, lane: Str, stop: Int) -> Int {
  ["gain", "loss"].sum(shape => {
    points = tab.attribute(css("{lane} polygon.{shape}"), "points") else panic("it's a chart")
    y = points.words().list()[1 + 2 * stop].cut(',').1?.to_int() else panic("it's a point")
    -y
  })
}

const first_mean = ".lanes + .lane"
const second_mean = ".lanes + .lane + .lane"

test "the means share a scale of their own, which leaves out zero" with test_tabs {
  tab = open_tab("/")
  tab.click("Hold out every third")
  tab.type("Formula", "body_match + 0.5 * title_match")
  tab.click(css(".constant"))
  tab.type("Value of the constant", "1")
  expect tab.texts(css(".scrub-panel h2")) == ["0.5 → 0.02"]
  expect tab.texts(css(".scrub-panel > .lane .change")) == ["+0.214", "+0.111"]
  expect (height(tab, first_mean, 1), height(tab, second_mean, 1)) == (100, 51)

  // At zero they change by +0.242, which is cut off, and +0.154.
  expect (height(tab, first_mean, 0), height(tab, second_mean, 0)) == (100, 71)

  expect tab.texts(css(".lanes .change"))[1..4] == ["+0.508", "+0.082", "+0.219"]
  expect [2, 3, 4].map(n => height(tab, ".lanes > :nth-child({n})", 1)) == [100, 16, 43]
}

test "a fall in the held-out mean can be what fills the means' scale" with test_tabs {
  tab = open_tab("/")
  open_csv(tab, "{two_searches}\nr,e,3,0,0,0")
  open_search(tab, "h")
  tab.click("Hold out this search")
  tab.type("Formula", "2 * x + y")
  tab.click(css(".constant"))
  tab.type("Value of the constant", "1")
  expect tab.texts(css(".scrub-panel > .lane .change")) == ["+0.184", "−0.369"]
  expect (height(tab, first_mean, 1), height(tab, second_mean, 1)) == (49, -100)
}

test "the means' scale is never under 0.01" with test_tabs {
  tab = open_tab("/")
  steady = List.filled_by(49, i => "q{i},c,3,0,0")
  open_csv(tab, "search,title,grade,x,y\np,a,3,0,1\np,b,0,1,0\n{steady.join("\n")}")
  tab.type("Formula", "2 * x + y")
  tab.press_in(css(".constant"), "enter")
  tab.type("Value of the constant", "1")
  expect tab.texts(css(".scrub-panel > .lane .change")) == ["+0.007"]
    and height(tab, first_mean, 1) == 70
}

test "a chart can be clicked, and the constant put back" with test_tabs {
  tab = open_tab("/")
  tab.click(css(weight))
  tab.click(css(".lane:first-child svg"))
  expect tab.texts(css(weight)) == ["2.5"]
  tab.click("Put back")
  expect tab.texts(css(weight)) == ["1.5"] and tab.is_disabled("Undo")
}

test "only a mouse's left button takes hold or drags on a chart, and only while it's down"
    with test_tabs {
  tab = open_tab("/")
  chart = css(".lane:first-child svg")
  tab.right_click(css(three))
  expect tab.count(css(".scrub-panel")) == 0
  tab.click(css(three))
  tab.right_click(chart)
  expect tab.texts(css(".mean, .scrub-panel h2")) == ["0.654", "3 → 3"]

  tab.point_at(chart, 20, 0)
  tab.pointer_down()
  expect tab.texts(css(".mean, .scrub-panel h2")) == ["0.682", "3 → 2"]
  tab.point_at(chart, 45, 0)
  expect tab.texts(css(".mean, .scrub-panel h2")) == ["0.565", "3 → 4.5"]
  tab.pointer_up()
  tab.point_at(chart, 80, 0)
  expect tab.texts(css(".mean, .scrub-panel h2")) == ["0.565", "3 → 4.5"]

  tab.click("Undo")
  expect tab.value("Formula") == recipes.starter and tab.is_disabled("Undo")
}
