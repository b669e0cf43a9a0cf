import random
import test_tabs { BrowserTab, css, open_tab }

import ../steps { open_csv, return_to_sample, teas }

with test_tabs

// Everything that's saved, other than a change to the formula.
type Aside = open_file | pin | open_another_file | back_to_sample

fn Aside.do_in(self, tab: BrowserTab) {
  match self {
    :pin => tab.click("Pin as baseline")
    :open_file => open_csv(tab, teas)
    :open_another_file => open_csv(tab, teas.replace("tea", "jam"))
    :back_to_sample => return_to_sample(tab)
  }
}

// The formula that the results are ranked by, without its operators.
fn in_use(tab: BrowserTab) -> List<Text> {
  tab.texts(css(".ledger :is(.constant, .feature .words)"))
}

test "the last formula that worked comes back after a look at a file that it doesn't fit" {
  set_time_limit(120s)
  (tab, broken) = (open_tab("/"), each("2 * body_match +", ""))
  tab.type("Formula", "2 * body_match")
  tab.type("Formula", broken)
  Aside.open_file.do_in(tab)
  expect in_use(tab) == ["bm25"] and tab.texts(css(".mean")) == ["0.710"]

  if each(true, false) { tab.reload() }
  Aside.back_to_sample.do_in(tab)
  expect tab.value("Formula") == broken and tab.has_text(css("#mistake"), "Line 1")
  expect in_use(tab) == ["2", "body_match"]
  expect tab.texts(css(".mean, .overall .change")) == ["0.877", "+0.223"]
}

// Each file's features. The first stands in for a formula that doesn't fit.
const feature_sets: List<List<Text>> = [["a"], ["b", "a"], ["c", "b"]]

test "only a formula that works in the editor replaces the last one, whatever either tab does" {
  set_time_limit(120s)
  tabs = [open_tab("/"), open_tab("/")]
  var rng = random.new(each(0..4))

  // A formula here is a feature times a weight. `written` is the editor's, if it's well formed.
  var features = dataset.sample().features
  var worked: List<Text> = ["clicks", "1"], written: List<Text>? = worked
  tabs[0].type("Formula", "clicks * 1")
  for step in 0..30 {
    tab = tabs[rng.below(2)]
    match rng.below(8) {
      0 | 1 => {
        feature = ["a", "b", "c"][rng.below(3)]
        tab.type("Formula", "{feature} * {step}")
        written = [feature, "{step}"]
      }
      2 | 3 => {
        tab.type("Formula", ["", "("][rng.below(2)])
        written = none
      }
      4 => tab.reload()
      else => {
        features = feature_sets[rng.below(3)]
        open_csv(tab, "search,title,grade,{features.join(",")}\nq,r,1{",1".repeat(features.size)}")
      }
    }

    if written is some(it) and features.has(it[0]) { worked = it }
    expected = if features.has(worked[0]) { worked } else { features[..1] }
    for it in tabs { expect in_use(it) == expected }
  }
}
