import test_tabs { BrowserTab, css, open_tab }

import ../rules/recipes
import ../steps { open_csv, open_csv_and_stay_in_data, open_search, two_searches }

with test_tabs

fn marked(tab: BrowserTab) -> List<Text> { tab.texts(css("[role=tab]:has(.held-out) .query")) }

const every_third: List<Text> = ["renew passport", "python sort list"]

test "one button holds out every third search and releases the rest, and another releases all" {
  tab = open_tab("/")
  expect tab.is_disabled("Release all")
  tab.click("Hold out this search")
  expect marked(tab) == ["sourdough starter"]
  tab.click("Hold out every third")
  expect marked(tab) == every_third

  open_search(tab, "renew passport")
  expect tab.texts(css(".picked")) == ["Renew passport fast: express agency"]
  tab.press_in("Release this search", "enter")
  expect marked(tab) == ["python sort list"] and tab.is_focused("Hold out this search")
  tab.click("Release all")
  expect marked(tab) == []
}

test "with one search, every third is none, and that one can't be held out" {
  tab = open_tab("/")
  open_csv(tab, "search,title,grade,x\nq,a,0,9\nq,b,0,8\nq,c,0,7")
  tab.click("Hold out every third")
  expect marked(tab) == [] and tab.is_disabled("Hold out this search")
}

test "the last tuning search can't be held out" {
  tab = open_tab("/")
  open_csv(tab, two_searches)
  open_search(tab, "h")
  tab.click("Hold out this search")
  expect tab.is_enabled("Release this search") and not tab.has_text(css("#why-hold-out"), "last")
  open_search(tab, "p")
  expect tab.is_disabled("Hold out this search") and tab.has_text(css("#why-hold-out"), "last")
}

test "the choice is saved, shared between tabs, and outside Undo" {
  set_time_limit(120s)
  (tab, other) = (open_tab("/"), open_tab("/"))
  tab.click("Add spam")
  tab.click("Hold out every third")
  expect marked(other) == every_third

  tab.click("Undo")
  expect tab.value("Formula") == recipes.starter and tab.is_disabled("Undo")
  expect marked(tab) == every_third
  other.click("Hold out this search")
  expect tab.is_enabled("Redo")
  tab.reload()
  expect marked(tab) == [Text("sourdough starter")] + every_third
}

test "work that was saved before there was holding out opens with none held out" {
  tab = open_tab("/")
  tab.click("Hold out every third")
  old_work = `{"text":"clicks","last_working":"clicks","baseline":"spam","own_csv":null}`
  tab.store(:local, "workpad", old_work, is_heard: false)
  tab.reload()
  expect tab.value("Formula") == "clicks" and marked(tab) == []
}

test "other data keeps those whose names it has, unless that's all of its searches" {
  (names, kept) = each(("tea,renew passport", "renew passport"), ("renew passport", ""))
  tab = open_tab("/")
  tab.click("Hold out every third")
  open_csv_and_stay_in_data(
    tab,
    "search,title,grade,x\n{names.split(',').list().map(it => "{it},a,1,1").join("\n")}",
  )
  expect marked(tab).join(",") == kept

  // Those that weren't kept are forgotten.
  tab.click("Back to the sample")
  expect marked(tab).join(",") == kept
}

test "the Data table marks a held-out search's rows, and its choice in the filter" {
  tab = open_tab("/")
  tab.click("Hold out every third")
  tab.click("Data")
  expect tab.texts(css("tbody td:first-child"))[15..17]
    == ["aurora tonight", "renew passport held out"]

  tab.click(css("dialog button:not(th *)", text: "Query"))
  expect tab.texts(css("dialog label:has([type=checkbox])"))[2..] == [
    "fix leaking tap 8",
    "python sort list (held out) 8",
    "renew passport (held out) 8",
    "sourdough starter 8",
  ]
}
