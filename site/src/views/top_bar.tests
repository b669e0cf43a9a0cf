import json
import test_tabs { becomes_true, css, open_tab, role }

import ../state/saved_work { Saved }
import ../steps { open_csv }

with test_tabs

test "quality and places are compared with the baseline" {
  tab = open_tab("/")
  expect tab.count(css(".change, .move")) == 0
  tab.type("Formula", "clicks")
  expect tab.texts(css(".overall .change")) == ["+0.046"]
  expect tab.texts(css(".figures .change"))
    == ["+0.253", "−0.230", "+0.338", "−0.574", "+0.394", "+0.092"]
  expect tab.texts(css(".move")) == ["▲4", "▲2", "▲3", "▼2", "▼2", "▼5", "new"]

  tab.click("Back to baseline")
  expect tab.texts(css(".mean")) == ["0.654"]
  tab.click("Undo")
  expect tab.value("Formula") == "clicks"
}

test "each mean counts its searches against the baseline, and names the one that suffers most" {
  tab = open_tab("/")
  expect tab.texts(css(".tally")) == ["over 6 searches"]
  tab.type("Formula", "body_match")
  expect tab.texts(css(".mean, .overall .change, .counts, .worst"))
    == ["0.877", "+0.223", "5 gain, 1 suffer, 0 same", "renew passport"]

  tab.click("Hold out every third")
  for _ in 0..2 {
    expect tab.texts(css(".overall > .muted, .mean, .overall .change, .counts, .worst")) == [
      "Tuning mean", "0.947", "+0.299", "4 gain, 0 suffer, 0 same",
      "Held-out mean", "0.737", "+0.070", "1 gain, 1 suffer, 0 same", "renew passport",
    ]
    tab.reload()
  }

  tab.click(css(".worst"))
  expect tab.texts(css("[role=tab][aria-selected=true]:focus .query")) == ["renew passport"]
  tab.click("Pin as baseline")
  expect tab.texts(css(".tally")) == ["over 4 searches", "over 2 searches"]
}

test "the counts coming and going don't move the rest of the page" {
  set_time_limit(120s)
  tab = open_tab("/")
  long_name = "a search with a long name ".repeat(4)
  open_csv(tab, "search,title,grade,x\n{long_name},a,3,1\n{long_name},b,0,0\nh,c,3,1\nh,d,0,0")
  tab.type("Formula", "1 * x")
  tab.click("Pin as baseline")
  if each(false, true) { tab.click("Hold out this search") }

  for width in [1280, 1000, 700, 390, 320] {
    tab.resize(width, 800)
    height = tab.bounding_box(css(".workpad > header")).height
    tab.type("Formula", "0 * x")
    expect tab.count(css(".worst")) > 0 and not tab.overflows_horizontally(css("html"))
    expect tab.bounding_box(css(".workpad > header")).height == height
    tab.type("Formula", "1 * x")
  }
}

test "a new baseline lasts through a reload, and can't be a broken formula" {
  tab = open_tab("/")
  tab.type("Formula", "clicks +")
  expect tab.is_disabled("Pin as baseline")
  tab.type("Formula", "clicks")
  tab.click("Pin as baseline")
  expect tab.count(css(".change, .move")) == 0

  tab.reload()
  tab.type("Formula", "1 / 0")
  expect tab.texts(css(".overall .change")) == ["−0.700"]
}

test "with any file, changes are measured against the pinned formula or not at all" {
  set_time_limit(120s)
  (tab, other) = (open_tab("/"), open_tab("/"))
  tab.type("Formula", "clicks + spam")
  tab.click("Pin as baseline")
  for (columns, fits) in [
    ("x,y,z", false),
    ("x,spam,clicks", true),
    ("clicks,x,y", false),
    ("clicks,spam,x", true),
  ] {
    open_csv(tab, "search,title,grade,{columns}\nq,Fair,1,2,2,2\nq,Perfect,3,1,1,1")
    tab.reload()
    tab.type("Formula", "-x")
    for shown in [tab, other] {
      expect shown.texts(css(".change, .move")).join(" ")
        == (if fits { "+0.290 +0.290 ▲1 ▼1" } else { "" })
      expect shown.is_enabled("Back to baseline") == fits and shown.is_enabled("Pin as baseline")
      expect shown.is_visible("baseline doesn't fit this data") != fits
    }

    if fits {
      tab.click("Back to baseline")
      expect tab.value("Formula") == "clicks + spam"
    }
  }
}

test "a saved baseline that now needs parentheses says so, and can be brought back to mend" {
  baseline = "rating ?? -1 ^ 2"
  tab = open_tab("/")
  tab.store(:local, "workpad", json.encode(Saved { baseline }), is_heard: false)
  tab.reload()
  expect tab.is_visible("baseline has a mistake") and tab.count(css(".change, .move")) == 0

  tab.click("Back to baseline")
  expect tab.value("Formula") == baseline and tab.has_text(css("#mistake"), "Use parentheses")
  expect tab.is_disabled("Back to baseline")
}

test "the keyboard can bring up what quality means" {
  tab = open_tab("/")
  tab.press("tab")
  expect becomes_true(2s, () => tab.count(role(:tooltip)) == 1)
  expect tab.texts(role(:tooltip)) == [quality_tip]
  expect tab.has_text(role(:tooltip), "Each place in a tie earns the mean gain")
}
