import test_tabs { css, open_tab }

import ../rules/dataset
import ../steps { open_csv }

with test_tabs

test "the reference gives each feature's range, and how often it's missing" {
  tab = open_tab("/")
  tab.click("Reference")
  expect tab.texts(css(".features dd"))[2..4] == [
    "Days since the page was published. From 0 to 4700. Missing for 2 results.",
    "Visits in the last year. From 0 to 150000. Missing for 1 result.",
  ]
  tab.click("Close")
  expect tab.count(css(".features")) == 0
}

test "a file's features are described only by their values, whatever they're called" {
  tab = open_tab("/")
  names = dataset.sample().features
  open_csv(tab, "search,title,grade,{names.join(",")}\nq,A,1{",7".repeat(names.size)}")
  tab.click("Reference")
  expect tab.texts(css(".features dd")) == names.map(_ => Text("From 7 to 7."))
}

test "the reference explains ≈0, and says when a feature's range hides one" {
  tab = open_tab("/")
  open_csv(tab, "search,title,grade,x,y\nq,A,1,0.00004,0\nr,B,1,-1e-9,0")
  tab.click("Reference")
  expect tab.texts(css(".features dd")) == ["From 0 to 0. It's ≈0 for 2 results.", "From 0 to 0."]
  expect tab.count(css(".reference li"), showing: "isn't zero but rounds to 0") == 1
}

test "holding out is explained beside its buttons, and more fully in the reference" {
  tab = open_tab("/")
  expect tab.has_text(css("#why-hold-out"), "Tuning ignores a held-out search's grades")
  tab.click("Reference")
  expect tab.count(css(".reference li"), showing: "judge by the tuning mean") == 1
}

test "the reference says that proposals are rounded, and when one isn't" {
  tab = open_tab("/")
  tab.click("Reference")
  expect tab.count(css(".reference li"), showing: "rounded to two significant digits") == 1
  expect tab.count(css(".reference li"), showing: "keeps its extra digits") == 1
  expect tab.count(css(".reference li"), showing: "Every proposal raises the tuning mean") == 1
}

test "the reference says how to keep the results that saturate sets aside" {
  tab = open_tab("/")
  tab.click("Reference")
  expect tab.count(css(".reference dd"), showing: "max(votes, 0) keeps such results") == 1
}
