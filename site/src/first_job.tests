// README.md's first job, with every figure that it gives.
import test_tabs { css, open_tab }

import ./steps { open_csv, open_search, tune }

const tea_csv: Str = """
  search,title,grade,text_match,popularity
  green tea,Brewing green tea,3,0.9,0.2
  green tea,Sencha guide,2,0.7,0.3
  green tea,Tea sale,0,0.4,0.9
  black tea,Assam or Ceylon,3,0.8,0.5
  black tea,A history of tea,1,0.9,0.1
  black tea,Mug offers,0,0.3,0.8
  oolong,What oolong is,3,0.8,0.3
  oolong,Teapot deals,0,0.5,0.6
  """

test "a newcomer opens a file, types a formula, compares, holds out and tunes" with test_tabs {
  set_time_limit(120s)
  tab = open_tab("/")
  open_csv(tab, "{tea_csv}\n")
  expect tab.has_text(css("#mistake"), "There's no feature called title_match.")

  tab.type("Formula", "text_match + 2 * popularity")
  expect tab.texts(css(".mean, .quality")) == ["0.637", "0.636", "0.644", "0.631"]
  tab.click("Pin as baseline")

  expect tab.texts(css(".results > :first-child :is(.title, .grade)")) == ["Tea sale", "Bad"]
  tab.click("Tea sale")
  tab.click("Compare with Brewing green tea")
  expect tab.texts(css(".total")) == ["2.2000", "1.3000"]
  expect tab.texts(css(".explanation"))[0]
    == "A is ahead by 0.9. It gains most, 1.4, from 2 * popularity. B wins back 0.5 on text_match. "
      + "With A's popularity, B would score 2.7."

  open_search(tab, "oolong")
  tab.click("Hold out this search")
  expect tab.texts(css(".mean")) == ["0.640", "0.631"]

  tab.click("Tune all")
  tune(tab)
  expect tab.texts(css(".outlook b, .proposed b")) == ["0.640 → 1.000", "0.631 → 1.000", "2 → 0.45"]
  tab.click("Apply")
  expect tab.value("Formula") == "text_match + 0.45 * popularity"
  expect tab.texts(css(".mean, .overall .change")) == ["1.000", "+0.360", "1.000", "+0.369"]
}
