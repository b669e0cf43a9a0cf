import json
import random
import test_tabs { BrowserTab, css, open_tab, wait }
import ../rules/recipes
import ../steps { open_csv }

with test_tabs

test "a burst of typing is one step, and an example is another" {
  tab = open_tab("/")
  expect tab.is_disabled("Undo") and tab.is_disabled("Redo")
  tab.type("Formula", "spam")
  wait(2s)
  tab.type("Formula", "clicks")
  tab.click("Examples")
  tab.click("Text match alone")
  expect tab.texts(css(".total")) == ["2.7200"]

  tab.click("Undo")
  expect tab.value("Formula") == "clicks"
  tab.press_in("Formula", "ctrl+z")
  expect tab.value("Formula") == "spam"
  tab.click("Undo")
  expect tab.texts(css(".mean")) == ["0.654"] and tab.is_disabled("Undo")

  tab.click("Redo")
  expect tab.value("Formula") == "spam"
  tab.type("Formula", "rating")
  expect tab.is_disabled("Redo")
}

test "every example can be read" {
  expect Draft(each(recipes.Recipe.all).formula, dataset.sample().features).mistake is none
}

test "a reload keeps a half-typed formula, and the last one that worked" {
  tab = open_tab("/")
  tab.type("Formula", "clicks + (")
  tab.reload()
  expect tab.value("Formula") == "clicks + (" and tab.texts(css(".mean")) == ["0.700"]
}

test "two tabs share the formula, and neither can undo the other's work" {
  (first, second) = (open_tab("/"), open_tab("/"))
  first.type("Formula", "spam")
  second.type("Formula", "clicks")
  expect first.value("Formula") == "clicks" and first.is_disabled("Undo")
}

test "saved text that can't be read gives the starter" {
  tab = open_tab("/")
  tab.type("Formula", "spam")
  tab.store(:local, "workpad", "[")
  tab.reload()
  expect tab.texts(css(".mean")) == ["0.654"]
}

const teas = "search,title,grade,bm25\ntea,Green,1,2\ntea,Black,3,1"

test "a formula that was typed over to suit a file can be had back with the sample" {
  tab = open_tab("/")
  tab.type("Formula", "7 * clicks")
  open_csv(tab, teas)
  tab.click("Close")
  tab.type("Formula", "bm25")
  tab.click("Data")
  tab.click("Back to the sample")
  tab.click("Close")
  tab.press("ctrl+z")
  expect tab.value("Formula") == "7 * clicks"
  expect tab.texts(css(".mean")) == ["0.700"]
}

// Everything that's saved, other than a change to the formula.
type Aside = open_file | pin | open_another_file | back_to_sample

fn Aside.do_in(self, tab: BrowserTab) {
  match self {
    :pin => return tab.click("Pin as baseline")
    :open_file => open_csv(tab, teas)
    :open_another_file => open_csv(tab, teas.replace("tea", "jam"))
    :back_to_sample => {
      tab.click("Data")
      tab.click("Back to the sample")
    }
  }

  tab.click("Close")
}

test "Undo and Redo reach every formula, whatever else either tab saves between them" {
  set_time_limit(120s)
  tab = open_tab("/")
  meddler = if each(false, true) { open_tab("/") } else { tab }
  var written: List<Text> = [recipes.starter]
  for i, aside in Aside.all {
    aside.do_in(meddler)
    wait(2s)
    written.push("{i}*{if aside == :back_to_sample { "spam" } else { "bm25" }}")
    tab.type("Formula", written[i + 1])
  }

  for text in reverse written {
    expect tab.value("Formula") == text
    expect tab.has_text(css("#mistake"), "There's no feature") == text.contains("bm25")
    tab.press("ctrl+z")
  }

  // Each is read against the data that's open now, and not the data that it was written for.
  Aside.open_file.do_in(meddler)
  for text in written {
    expect tab.value("Formula") == text
    expect tab.has_text(css("#mistake"), "There's no feature") != text.contains("bm25")
    expect tab.count(css(".results .score")) == 2
    tab.press("ctrl+shift+z")
  }
}

test "a saved formula that now needs parentheses opens intact, with its mistake" {
  text = "rating ?? -1 ^ 2"
  tab = open_tab("/")
  tab.store(:local, "workpad", json.encode(Saved { text, last_working: text }), is_heard: false)
  for _ in 0..2 {
    tab.reload()
    expect tab.value("Formula") == text and tab.has_text(css("#mistake"), "Use parentheses")
  }
}

test "Ctrl+Y redoes outside the editor" {
  tab = open_tab("/")
  tab.click("Add spam")
  tab.click("Undo")
  tab.press("ctrl+y")
  expect tab.value("Formula") == "{recipes.starter}\n+ 1 * spam"
}

test "each key for Undo and Redo takes one step, wherever the focus is" {
  set_time_limit(120s)
  tab = open_tab("/")
  for feature in ["spam", "clicks", "official"] { tab.click("Add {feature}") }
  written = tab.value("Formula")
  place = each("Add spam", "Formula", "Reference", css(".term-1 .constant"), css(".overall"))
  for redo in ["ctrl+shift+z", "ctrl+y"] {
    for (key, terms) in [("ctrl+z", 8), ("ctrl+z", 7), (redo, 8), (redo, 9)] {
      tab.press_in(place, key)
      expect tab.count(css(".share")) == terms
    }

    expect tab.value("Formula") == written
  }
}

// The formula that the results are ranked by, without its operators.
fn in_use(tab: BrowserTab) -> List<Text> {
  tab.texts(css(".ledger :is(.constant, .feature .words)"))
}

test "the last formula that worked comes back after a look at a file that it doesn't fit" {
  set_time_limit(120s)
  (tab, broken) = (open_tab("/"), each("2 * body_match +", ""))
  tab.type("Formula", "2 * body_match")
  tab.type("Formula", broken)
  Aside.open_file.do_in(tab)
  expect in_use(tab) == ["bm25"] and tab.texts(css(".mean")) == ["0.710"]

  if each(true, false) { tab.reload() }
  Aside.back_to_sample.do_in(tab)
  expect tab.value("Formula") == broken and tab.has_text(css("#mistake"), "Line 1")
  expect in_use(tab) == ["2", "body_match"]
  expect tab.texts(css(".mean, .overall .change")) == ["0.877", "+0.223"]
}

// Each file's features. The first stands in for a formula that doesn't fit.
const feature_sets: List<List<Text>> = [["a"], ["b", "a"], ["c", "b"]]

test "only a formula that works in the editor replaces the last one, whatever either tab does" {
  set_time_limit(120s)
  tabs = [open_tab("/"), open_tab("/")]
  var rng = random.new(each(0..4))

  // A formula here is a feature times a weight. `written` is the editor's, if it's well formed.
  var features = dataset.sample().features
  var worked: List<Text> = ["clicks", "1"], written: List<Text>? = worked
  tabs[0].type("Formula", "clicks * 1")
  for step in 0..30 {
    tab = tabs[rng.below(2)]
    match rng.below(8) {
      0 | 1 => {
        feature = ["a", "b", "c"][rng.below(3)]
        tab.type("Formula", "{feature} * {step}")
        written = [feature, "{step}"]
      }
      2 | 3 => {
        tab.type("Formula", ["", "("][rng.below(2)])
        written = none
      }
      4 => tab.reload()
      else => {
        features = feature_sets[rng.below(3)]
        open_csv(tab, "search,title,grade,{features.join(",")}\nq,r,1{",1".repeat(features.size)}")
        tab.click("Close")
      }
    }

    if written is some(it) and features.has(it[0]) { worked = it }
    expected = if features.has(worked[0]) { worked } else { features[..1] }
    for it in tabs { expect in_use(it) == expected }
  }
}

test "Undo and Redo bring back the last formula that worked, even under data that it doesn't fit" {
  tab = open_tab("/")
  tab.type("Formula", "2 * body_match +")
  Aside.open_file.do_in(tab)
  if each(false, true) {
    for button in ["Undo", "Redo"] { tab.click(button) }
  } else {
    tab.type("Formula", "-bm25")
    tab.click("Undo")
  }

  Aside.back_to_sample.do_in(tab)
  expect tab.value("Formula") == "2 * body_match +" and in_use(tab) == ["2", "body_match"]
}
