import test_tabs { BrowserTab, css, open_tab }

import ../rules/recipes
import ../steps { open_csv, open_search, three, two_searches, weight }

test "more freshness helps the news, and hurts the rest" with test_tabs {
  tab = open_tab("/")
  tab.click(css(weight))
  tab.type("Value of the constant", "60")
  expect tab.texts(css(".scrub-panel hgroup > *")) == ["1.5 → 3", "in 3 * decay(age_days, 90)"]
  expect tab.texts(css(".lane .now"))
    == ["0.337", "0.690", "0.353", "0.849", "0.443", "0.609", "0.547"]
  expect tab.texts(css(".lane .change"))
    == ["−0.278", "+0.108", "−0.185", "+0.060", "−0.163", "−0.186", "−0.107"]
  expect tab.texts(css(".lane:has(.change.gain) .name")) == ["aurora tonight", "budget headphones"]
  expect tab.count(css(".lane .change.loss")) == 5
  expect tab.attribute(css(".lane:first-child line"), "x1") == "60"

  tab.click("Keep")
  expect tab.count(css(".scrub-panel")) == 0 and tab.texts(css(".mean")) == ["0.547"]
}

test "moving on to another constant keeps the first" with test_tabs {
  tab = open_tab("/")
  tab.click(css(weight))
  tab.type("Value of the constant", "60")
  tab.press_in(css(three), "left")
  expect tab.texts(css(".scrub-panel h2")) == ["3 → 2.9"]
  tab.click("Undo")
  expect tab.texts(css(three)) == ["3"] and tab.texts(css(weight)) == ["3"]
  expect tab.count(css(".scrub-panel")) == 0
}

test "the best value is one click away" with test_tabs {
  tab = open_tab("/")
  tab.click(css(three))
  tab.click("Go to best (0)")
  expect tab.texts(css(".mean")) == ["0.878"]
}

test "the heading quotes the constant's term with its sign" with test_tabs {
  tab = open_tab("/")
  tab.click(css(".term-5 .constant", text: "2"))
  expect tab.texts(css(".scrub-panel hgroup p")) == ["in - if spam > 0.6 then 2 else 0"]
}

test "a constant that's a whole term is its own heading, and a chart's name opens its search"
    with test_tabs {
  tab = open_tab("/")
  tab.type("Formula", "spam + 2 + clicks")
  tab.click(css(".constant"))
  expect tab.texts(css(".scrub-panel hgroup p")) == ["in 2"]
  tab.click(css(".lane .name", text: "renew passport"))
  expect tab.texts(css(".picked")) == ["Adult passport renewal"]
}

test "tying everything isn't best, even in a file that's sorted by grade" with test_tabs {
  (rows, titles) = each(("q,a,3,3\nq,b,1,1\nq,c,0,2", "abc"), ("q,c,0,2\nq,b,1,1\nq,a,3,3", "cba"))
  tab = open_tab("/")
  open_csv(tab, "search,title,grade,x\n{rows}")
  tab.type("Formula", "0 * x")
  expect tab.texts(css(".results .title")).join("") == titles
  expect tab.texts(css(".mean, .quality")) == ["0.745", "0.745"]

  tab.type("Formula", "1 * x")
  tab.click(css(".constant"))
  expect tab.texts(css(".mean")) == ["0.983"] and tab.is_visible("Go to best (1)")
}

test "Go to best doesn't win by setting results aside, though scrubbing by hand can"
    with test_tabs {
  tab = open_tab("/")
  tab.type("Formula", "title_match + 0.01 * sqrt(1 - spam)")
  tab.click(css(".constant", text: "1"))
  tab.type("Value of the constant", "2")
  expect tab.texts(css(".scrub-panel h2")) == ["1 → 0.1"]
  expect tab.texts(css(".mean, .unscored")) == ["0.684", "13 of 48 set aside"]

  tab.click("Go to best (1.05)")
  expect tab.texts(css(".mean, .unscored")) == ["0.390"]
}

test "Go to best doesn't trade one result's score for another's" with test_tabs {
  tab = open_tab("/")
  open_csv(tab, "search,title,grade,x,y\nq,a,0,1,9\nq,b,0,2,0\nq,c,3,3,2")
  tab.type("Formula", "y + 0 / (x - 2)")
  tab.click(css(".constant", text: "2"))
  tab.type("Value of the constant", "20")
  expect tab.texts(css(".mean, .set-aside .title")) == ["1.000", "a"]

  tab.click("Go to best (2)")
  expect tab.texts(css(".mean, .set-aside .title")) == ["0.631", "b"]
}

test "Go to best judges by the tuning mean, and each mean has a chart" with test_tabs {
  tab = open_tab("/")
  tab.click(css(weight))
  expect tab.is_visible("Go to best (0.7)") and tab.texts(css(".lane > b")) == ["Mean"]

  tab.click("Hold out every third")
  tab.click(css(weight))
  expect tab.texts(css(".lane:has(.held-out) .name")) == ["renew passport", "python sort list"]
  expect tab.texts(css(".scrub-panel > .lane > :is(b, .now)"))
    == ["Tuning mean", "0.648", "Held-out mean", "0.667"]

  tab.click("Go to best (0.55)")
  expect tab.texts(css(".scrub-panel > .lane .now")) == tab.texts(css(".mean"))
  expect tab.texts(css(".mean"))[0] == "0.676"
}

test "Go to best passes over a value that costs a held-out result its score" with test_tabs {
  tab = open_tab("/")
  open_csv(tab, two_searches)
  open_search(tab, "h")
  tab.click("Hold out this search")
  tab.type("Formula", "x * sqrt(2 - z) + y")
  tab.click(css(".constant"))
  tab.type("Value of the constant", "19")
  expect tab.texts(css(".constant, .set-aside .title")) == ["0.95", "c"]
  expect tab.texts(css(".mean"))[0] == "1.000"

  tab.click("Go to best (1)")
  expect tab.texts(css(".mean"))[0] == "0.815" and tab.count(css(".set-aside")) == 0
}

test "holding out or releasing a search, in any tab, ends a scrub as Keep does" with test_tabs {
  set_time_limit(120s)
  tab = open_tab("/")
  holder = if each(false, true) { open_tab("/") } else { tab }
  for (button, kept) in [("Hold out this search", "1.55"), ("Release all", "1.6")] {
    tab.press_in(css(weight), "right")
    holder.click(button)
    tab.press("escape")
    expect tab.count(css(".scrub-panel")) == 0 and tab.texts(css(weight)) == [kept]
  }

  tab.click("Undo")
  expect tab.texts(css(weight)) == ["1.55"]
  tab.click("Undo")
  expect tab.value("Formula") == recipes.starter and tab.is_disabled("Undo")
}

test "with 50 searches, both means' charts are in sight, and line up with the rest" with test_tabs {
  tab = open_tab("/")
  (width, height) = each((1280, 720), (390, 660))
  tab.resize(width, height)
  rows = List.filled_by(100, i => "q{i / 2},r{i},{i % 4},{i % 7}")
  open_csv(tab, "search,title,grade,x\n{rows.join("\n")}")
  tab.click("Hold out every third")
  tab.type("Formula", "1 * x")
  tab.press_in(css(".constant"), "enter")

  first = tab.bounding_box(css(".lane:first-child svg"))
  charts = tab.bounding_boxes(css(".scrub-panel > .lane svg"))
  expect charts.size == 2
  for chart in charts {
    expect chart.y > 0.0 and chart.y + chart.height <= F64(height)
    expect chart.x == first.x and chart.width == first.width
  }
}
