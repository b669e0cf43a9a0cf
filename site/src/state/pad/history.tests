import test_tabs { css, open_tab, wait }

import ../../rules/recipes
import ../../steps { open_csv, return_to_sample, teas }

with test_tabs

test "a burst of typing is one step, and an example is another" {
  tab = open_tab("/")
  expect tab.is_disabled("Undo") and tab.is_disabled("Redo")
  tab.type("Formula", "spam")
  wait(2s)
  tab.type("Formula", "clicks")
  tab.click("Examples")
  tab.click("Text match alone")
  expect tab.texts(css(".total")) == ["2.7200"]

  tab.click("Undo")
  expect tab.value("Formula") == "clicks"
  tab.press_in("Formula", "ctrl+z")
  expect tab.value("Formula") == "spam"
  tab.click("Undo")
  expect tab.texts(css(".mean")) == ["0.654"] and tab.is_disabled("Undo")

  tab.click("Redo")
  expect tab.value("Formula") == "spam"
  tab.type("Formula", "rating")
  expect tab.is_disabled("Redo")
}

test "a formula that was typed over to suit a file can be had back with the sample" {
  tab = open_tab("/")
  tab.type("Formula", "7 * clicks")
  open_csv(tab, teas)
  tab.type("Formula", "bm25")
  return_to_sample(tab)
  tab.press("ctrl+z")
  expect tab.value("Formula") == "7 * clicks"
  expect tab.texts(css(".mean")) == ["0.700"]
}

test "Undo and Redo reach every formula, whatever else either tab saves between them" {
  set_time_limit(120s)
  tab = open_tab("/")
  meddler = if each(false, true) { open_tab("/") } else { tab }
  var written: List<Text> = [recipes.starter]
  for i, aside in Aside.all {
    aside.do_in(meddler)
    wait(2s)
    written.push("{i}*{if aside == :back_to_sample { "spam" } else { "bm25" }}")
    tab.type("Formula", written[i + 1])
  }

  for text in reverse written {
    expect tab.value("Formula") == text
    expect tab.has_text(css("#mistake"), "There's no feature") == text.contains("bm25")
    tab.press("ctrl+z")
  }

  // Each is read against the data that's open now, and not the data that it was written for.
  Aside.open_file.do_in(meddler)
  for text in written {
    expect tab.value("Formula") == text
    expect tab.has_text(css("#mistake"), "There's no feature") != text.contains("bm25")
    expect tab.count(css(".results .score")) == 2
    tab.press("ctrl+shift+z")
  }
}

test "Undo and Redo bring back the last formula that worked, even under data that it doesn't fit" {
  tab = open_tab("/")
  tab.type("Formula", "2 * body_match +")
  Aside.open_file.do_in(tab)
  if each(false, true) {
    for button in ["Undo", "Redo"] { tab.click(button) }
  } else {
    tab.type("Formula", "-bm25")
    tab.click("Undo")
  }

  Aside.back_to_sample.do_in(tab)
  expect tab.value("Formula") == "2 * body_match +" and in_use(tab) == ["2", "body_match"]
}
