import test_tabs { css, open_tab }

import ../steps {
  choose_file, open_csv, open_csv_and_stay_in_data, open_search, return_to_sample, teas, three,
}

with test_tabs

test "a file replaces the searches, lasts through a reload, and loses no formula" {
  tab = open_tab("/")
  open_search(tab, "python sort list")
  tab.click("Compare with Lecture notes on stable sorting")
  tab.click(css(three))
  open_csv_and_stay_in_data(tab, teas)
  expect tab.texts(css(".results .title")) == ["Green", "Black"]

  tab.reload()
  expect tab.texts(css(".quality")) == ["0.710"]
  expect tab.has_text(css("#mistake"), "There's no feature called title_match.")

  return_to_sample(tab)
  expect tab.texts(css(".mean")) == ["0.654"] and tab.is_visible("at baseline")
}

test "another tab follows a change of data" {
  (first, second) = (open_tab("/"), open_tab("/"))
  open_search(first, "python sort list")
  open_csv_and_stay_in_data(second, teas)
  expect first.texts(css(".picked")) == ["Green"]
}

test "a bad file changes nothing" {
  tab = open_tab("/")
  open_csv_and_stay_in_data(tab, "{teas}\ntea,White,7,1")
  expect tab.is_visible("That file wasn't opened. Row 4: a grade has to be 0, 1, 2 or 3.")
  expect tab.texts(css(".mean")) == ["0.654"]
}

test "a file that isn't UTF-8 is refused, and the sample can be downloaded and opened as a file" {
  tab = open_tab("/")
  complaint = "That file wasn't opened. It isn't UTF-8 text."
  tab.click("Data")
  choose_file(tab, [99, 97, 102, 233, 10])
  expect tab.is_visible(complaint) and tab.texts(css(".mean")) == ["0.654"]

  tab.click("Download the sample")
  expect tab.downloads().map(it => it.name) == ["sample.csv"]
  choose_file(tab, tab.downloads()[0].body)
  expect not tab.is_visible(complaint)
  tab.click("Close")
  expect tab.texts(css(".mean, .against, .unscored"))
    == ["0.654", "at baseline", "3 of 48 set aside"]
  expect tab.is_disabled("Examples")

  return_to_sample(tab)
  expect tab.is_enabled("Examples")
}

test "a file can have 250 kB, and not a byte more" {
  tab = open_tab("/")
  size = each(250_000, 250_001)
  open_csv_and_stay_in_data(tab, teas.pad_end(size))
  expect tab.is_visible("That file wasn't opened. It's over 250 kB.") == (size > 250_000)
  expect tab.texts(css(".mean")) == [if size > 250_000 { "0.654" } else { "0.710" }]
}

test "the page goes on working when nothing can be saved" {
  tab = open_tab("/")
  tab.set_storage_full(true)
  open_csv_and_stay_in_data(tab, teas)
  tab.press("escape")
  tab.type("Formula", "-bm25")
  expect tab.texts(css(".mean")) == ["1.000"]
}

test "the largest file can be ranked and scrubbed" {
  tab = open_tab("/")
  rows = List.filled_by(max_results, i => "q{i / 20},r{i},{if i % 20 == 19 { 3 } else { 0 }},{i}")
  open_csv(tab, "search,title,grade,x\n{rows.join("\n")}")
  tab.type("Formula", "1*x")
  tab.click(css(".constant"))
  tab.type("Value of the constant", "0")

  // Each search's twenty results tie, so five places each earn a twentieth of the one gain: 0.147.
  expect tab.texts(css(".lane .change")) == List.filled(26, Text("−0.853"))
}

test "a baseline that doesn't fit a file isn't swapped for the file's first feature" {
  tab = open_tab("/")
  open_csv(tab, teas)
  tab.type("Formula", "-bm25")
  expect tab.texts(css(".change, .move")) == []
  expect tab.is_disabled("Back to baseline")
}
