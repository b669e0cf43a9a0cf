import test_tabs { BrowserTab, css, open_tab, wait }

import ../rules/fixtures { csv_of, two_gaps }
import ../rules/recipes
import ../steps { open_csv, open_csv_and_stay_in_data, open_search, tune, two_searches }

with test_tabs

fn proposed(tab: BrowserTab) -> List<Text> { tab.texts(css(".proposed b")) }
fn outlook(tab: BrowserTab) -> List<Text> { tab.texts(css(".outlook > *")) }
fn tick(position: Int) -> Text { ".ticks label:nth-child({position}) input" }

test "it lists the constants in written order, each ticked and marked in its term" {
  tab = open_tab("/")
  tab.type("Formula", "2*cap(clicks,  # 7\n  2) - (1.50 + spam)")
  tab.click("Tune all")
  expect tab.texts(css(".ticks label"))
    == ["2 in 2*cap(clicks, 2)", "2 in 2*cap(clicks, 2)", "1.5 in - (1.50 + spam)"]
  expect tab.texts(css(".ticks mark")) == ["2", "2", "1.50"]
  expect tab.count(css(".ticks input:checked")) == 3
}

test "the starting formula's proposal is applied as one step, and gives the figures that it showed" {
  set_time_limit(120s)
  tab = open_tab("/")
  tab.click("Hold out every third")
  tab.click("Tune all")
  tune(tab)
  expect proposed(tab) == ["3 → 0", "2 → 5.5", "1.5 → 1.8", "90 → 140", "0.6 → 0.24", "4 → 2.8"]
  expect outlook(tab) == [
    "Tuning mean", "0.648 → 0.977", "+0.329", "4 gain, 0 suffer, 0 same",
    "Held-out mean", "0.667 → 0.792", "+0.125", "2 gain, 0 suffer, 0 same",
  ]
  expect tab.count(css(".fall, .unchecked")) == 0
  expect tab.value("Formula") == recipes.starter and tab.is_disabled("Undo")

  tab.click("Apply")
  expect tab.texts(css(".mean, .overall .change, .unscored"))
    == ["0.977", "+0.329", "0.792", "+0.125", "3 of 48 set aside"]
  expect tab.value("Formula").contains("+ 1.8 * decay(age_days, 140)      # freshness")
  expect tab.value("Formula").bytes.count(c => c == '#') == 3

  tab.click("Undo")
  expect tab.value("Formula") == recipes.starter and tab.is_disabled("Undo")
}

test "only the ticked constants are tuned" {
  set_time_limit(120s)
  tab = open_tab("/")
  tab.click("Hold out every third")
  tab.click("Tune all")
  for position in 3..=12 { tab.click(css(tick(position))) }
  tune(tab)
  expect proposed(tab) == ["3 → 0", "2 → 12"]
  expect tab.texts(css(".outlook b")) == ["0.648 → 0.964", "0.667 → 0.806"]

  tab.click("Apply")
  expect tab.texts(css(".mean")) == ["0.964", "0.806"]
}

test "with none held out the gain is unchecked, and each run starts from the current formula" {
  set_time_limit(120s)
  tab = open_tab("/")
  tab.type("Formula", "title_match + 0.04 * body_match")
  tab.click("Tune all")
  tune(tab)
  expect proposed(tab) == ["0.04 → 4.4"] and outlook(tab)[..2] == ["Mean", "0.420 → 0.752"]
  expect tab.has_text(css(".news"), "The gain is unchecked")
  expect tab.has_text(css(".news"), "tuning again may gain more")

  tab.click("Apply")
  tune(tab)
  expect proposed(tab) == ["4.4 → 17"] and tab.texts(css(".outlook b")) == ["0.752 → 0.844"]
  expect not tab.has_text(css(".news"), "tuning again may gain more")

  tab.click("Apply")
  tune(tab)
  expect tab.texts(css(".news p")) == ["There's nothing to change."]
  expect not tab.is_visible("Apply") and outlook(tab) == []
}

test "a proposal is rounded, but Go to best isn't" {
  tab = open_tab("/")
  open_csv(tab, csv_of(two_gaps, features: "x,y,z"))
  tab.type("Formula", "1 * x + y + 1 * z")
  tab.click("Tune all")
  tune(tab)
  expect proposed(tab) == ["1 → 1.2", "1 → 2.1"]
  expect outlook(tab) == ["Mean", "0.631 → 1.000", "+0.369", "2 gain, 0 suffer, 0 same"]

  tab.press_in(css(".term-0 .constant"), "enter")
  expect tab.is_visible("Go to best (1.25)")
}

test "a constant that rounds back isn't listed, if the rounded formula still gains" {
  tab = open_tab("/")
  open_csv(tab, csv_of(two_gaps, features: "x,y,z"))
  tab.type("Formula", "1.20 * x + y + 1 * z")
  tab.click("Tune all")
  tune(tab)
  expect proposed(tab) == ["1 → 2.1"] and tab.is_visible("It proposes to change 1 constant.")
  expect tab.texts(css(".outlook b")) == ["0.631 → 1.000"]
  tab.click("Apply")
  expect tab.value("Formula") == "1.20 * x + y + 2.1 * z"
}

test "a fall that only rounding brings is counted and warned of" {
  tab = open_tab("/")
  open_csv(tab, csv_of(two_gaps + ["h,0,0,0,1", "h,3,0,2.07,0"], features: "x,y,z"))
  tab.click("Hold out every third")
  tab.type("Formula", "1 * x + y + 1 * z")
  tab.click("Tune all")
  tune(tab)
  expect proposed(tab) == ["1 → 1.2", "1 → 2.1"]
  expect outlook(tab)[4..]
    == ["Held-out mean", "1.000 → 0.631", "−0.369", "0 gain, 1 suffer, 0 same"]
  expect tab.has_text(css(".news"), "Warning: the held-out mean falls.")
}

test "a fall in the held-out mean is warned of, and held-out grades don't change the proposal" {
  set_time_limit(120s)
  tab = open_tab("/")
  open_csv(tab, two_searches)
  tab.type("Formula", "2 * x + y")
  tab.click("Tune all")
  tune(tab)
  expect tab.is_visible("There's nothing to change.")

  open_search(tab, "h")
  tab.click("Hold out this search")
  tune(tab)
  expect proposed(tab) == ["2 → 0.95"]
    and outlook(tab) == [
      "Tuning mean", "0.631 → 1.000", "+0.369", "1 gain, 0 suffer, 0 same",
      "Held-out mean", "1.000 → 0.631", "−0.369", "0 gain, 1 suffer, 0 same",
    ]
  expect tab.has_text(css(".news"), "Warning: the held-out mean falls.")

  open_csv(tab, two_searches.replace("c,3", "c,0").replace("d,0", "d,3"))
  tune(tab)
  expect proposed(tab) == ["2 → 0.95"] and not tab.has_text(css(".news"), "Warning")
  expect tab.texts(css(".outlook b")) == ["0.631 → 1.000", "0.631 → 1.000"]

  open_csv_and_stay_in_data(tab, "search,title,grade,x,y,z\nh,c,3,1,0,1\nh,d,0,0,1,0")
  expect tab.count(css(".held-out")) == 0 and tab.count(css(".mean")) == 1
}

test "it passes over a value that costs a held-out result its score" {
  tab = open_tab("/")
  open_csv(tab, two_searches)
  open_search(tab, "h")
  tab.click("Hold out this search")
  tab.type("Formula", "x * sqrt(2 - z) + y")
  tab.click("Tune all")
  tune(tab)
  expect proposed(tab) == ["2 → 1"] and tab.texts(css(".outlook b"))[0] == "0.631 → 0.815"
}

test "it can't start with no constant, with a mistake, or with none ticked" {
  tab = open_tab("/")
  tab.click("Tune all")
  for (text, reason) in [
    ("body_match", "This formula has no constants to tune."),
    ("2 * body_match +", "It can't start while the formula has a mistake."),
  ] {
    tab.type("Formula", "2 * body_match")
    expect tab.is_enabled("Start")
    tab.type("Formula", text)
    expect tab.is_disabled("Start") and tab.is_visible(reason)
  }

  tab.type("Formula", "2 * body_match")
  tab.click(css(tick(1)))
  expect tab.is_disabled("Start") and tab.is_visible("Tick a constant to start.")
}

test "stopping a run, or discarding its proposal, leaves the formula and Undo as they were" {
  set_time_limit(120s)
  tab = open_tab("/")
  tab.click("Add spam")
  tab.click("Undo")
  tab.click("Tune all")
  tab.click("Start")
  expect tab.has_text(css(".progress"), "Round 1 of up to 5, constant 1 of 12")
  wait(25ms)
  expect tab.has_text(css(".progress"), "Round 1 of up to 5, constant 3 of 12")
  expect tab.is_disabled(css(tick(1)))

  button = each("Stop", "Discard", "Close Tune all")
  if button == "Discard" { wait(2s) }
  tab.click(button)
  wait(2s)
  expect tab.count(css(".progress, .proposed")) == 0
  expect tab.value("Formula") == recipes.starter
  expect tab.is_disabled("Undo") and tab.is_enabled("Redo")
}

// Only a weight between 1.22 and 1.28 suits both searches.
const narrow_gap = "search,title,grade,x,y\np,a,3,1,0\np,b,0,0,1.22\nq,c,3,0,1.28\nq,d,0,1,0"

test "a constant keeps its extra digits if rounding would give up the whole gain" {
  weight = each("1.2", "2")
  tab = open_tab("/")
  open_csv(tab, narrow_gap)
  tab.type("Formula", "{weight} * x + y")
  tab.click("Tune all")
  tune(tab)
  expect proposed(tab) == ["{weight} → 1.25"]
  expect outlook(tab) == ["Mean", "0.816 → 1.000", "+0.184", "1 gain, 0 suffer, 1 same"]

  tab.click("Apply")
  tune(tab)
  expect tab.texts(css(".news p")) == ["There's nothing to change."] and not tab.is_visible("Apply")
}

test "a constant keeps its extra digits if one round value loses a score and the other the gain" {
  tab = open_tab("/")
  open_csv(
    tab,
    "search,title,grade,x,y,z\np,a,3,0,0.7,0.8\np,b,0,1,0,0.8\nh,c,3,1,0,1.23\nh,d,0,0,1,0",
  )
  open_search(tab, "h")
  tab.click("Hold out this search")
  tab.type("Formula", "x * sqrt(2 - z) + y")
  tab.click("Tune all")
  tune(tab)
  expect proposed(tab) == ["2 → 1.25"]
  expect tab.texts(css(".outlook b")) == ["0.631 → 1.000", "0.631 → 0.631"]
}
