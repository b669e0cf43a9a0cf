// The figures in the page's tests were worked out from sample.csv by a separate program.
import test_tabs { BrowserTab, css, open_tab }

import ../steps { open_csv, open_search }

with test_tabs

test "the first screen ranks the first search, and judges them all" {
  tab = open_tab("/")
  expect tab.texts(css(".results .score"))
    == ["7.9003", "7.3312", "6.9380", "6.5603", "6.2935", "6.1774", "5.4240"]
  expect tab.texts(css(".results .grade"))
    == ["Perfect", "Bad", "Bad", "Good", "Good", "Perfect", "Fair"]
  expect tab.texts(css(".results .title"))[0] == "A sourdough starter in seven days"
  expect tab.texts(css(".uncounted .place")) == ["6", "7"]
  expect tab.texts(css(".quality")) == ["0.615", "0.582", "0.538", "0.789", "0.606", "0.795"]
  expect tab.texts(css(".mean")) == ["0.654"]
}

test "a result that lacks a feature is set aside, with the term that failed" {
  tab = open_tab("/")
  expect tab.texts(css(".set-aside .title")) == ["Grandma Ilse's starter notes"]

  // In all the searches, two results have no age_days, and one has no clicks.
  expect tab.texts(css(".unscored")) == ["3 of 48 set aside"]
  expect tab.texts(css(".why")) == ["1.5 * decay(age_days, 90) fails, since age_days is missing."]

  open_search(tab, "aurora tonight")
  expect tab.count(css(".set-aside")) == 0
  expect tab.texts(css(".results .score"))[..2] == ["8.4044", "7.6854"]
}

test "the results reorder as the formula is typed" {
  tab = open_tab("/")
  tab.type("Formula", "clicks")
  expect tab.texts(css(".results .score")) == [
    "48000.0000", "9900.0000", "5200.0000", "2100.0000", "1500.0000", "870.0000", "640.0000",
    "310.0000",
  ]
  expect tab.texts(css(".mean")) == ["0.700"]
}

test "ties are marked, and keep their order whatever came before" {
  tab = open_tab("/")
  tab.type("Formula", each("clicks", "-clicks"))
  tab.type("Formula", "cap(clicks, 5000)")
  expect tab.texts(css(".results .title")).map(it => Text(it.first_bytes(4)))[..3]
    == ["Why ", "A so", "Wild"]
  expect tab.count(css(".tie")) == 3
  expect tab.texts(css(".result:has(.tie) .place")) == ["1", "2", "3"]
}

test "a result that ties with the fifth isn't gray, though those that tie lower down are" {
  (f_score, gray) = each((5, "g"), (4, "fg"))
  tab = open_tab("/")
  rows = "q,a,0,9\nq,b,0,8\nq,c,0,7\nq,d,0,6\nq,e,0,5\nq,f,3,{f_score}\nq,g,0,4"
  open_csv(tab, "search,title,grade,x\n{rows}")
  tab.type("Formula", "x")
  expect tab.texts(css(".uncounted .title")).join("") == gray
}

test "a formula that ties everything gets no credit for the order of the sample's rows" {
  tab = open_tab("/")
  tab.type("Formula", "0 * body_match")
  expect tab.texts(css(".quality")) == ["0.576", "0.556", "0.556", "0.530", "0.576", "0.556"]
  expect tab.texts(css(".mean")) == ["0.558"]
}

test "a half-typed formula is explained, and the last order stays" {
  tab = open_tab("/")
  tab.type("Formula", "clicks")
  tab.type("Formula", "clicks\n+ rat")
  expect tab.has_text(
    css("#mistake"),
    "Line 2: There's no feature called rat. Did you mean rating?",
  )
  expect tab.texts(css(".results .score"))[0] == "48000.0000"

  tab.type("Formula", "clicks\n+ rating")
  expect not tab.has_text(css("#mistake"), "Line 2")
  expect tab.texts(css(".results .score"))[0] == "48004.8000"
}

test "a formula that scores nothing says so" {
  tab = open_tab("/")
  tab.type("Formula", "1 / 0")
  expect tab.is_visible("This formula can't score any of these results.")
  expect tab.count(css(".set-aside li")) == 8 and tab.texts(css(".mean")) == ["0.000"]
}

test "a fallback is only used once it has been written into the formula" {
  tab = open_tab("/")
  tab.click("Grandma Ilse's starter notes")
  tab.click("Use the median, 150")
  expect tab.value("Formula").contains("decay(age_days ?? 150, 90)")
  expect tab.count(css(".set-aside")) == 0 and tab.texts(css(".total")) == ["5.8882"]
}

test "a stand-in that's missing too is named, and can be given a fallback of its own" {
  tab = open_tab("/")
  open_search(tab, "python sort list")
  tab.click("Lecture notes on stable sorting")
  tab.type("Formula", "clicks ?? rating")
  expect tab.texts(css(".set-aside .title")) == ["Lecture notes on stable sorting"]
  expect tab.texts(css(".why")) == ["clicks ?? rating fails, since rating is missing."]
  expect tab.texts(css(".failing .value")) == ["no value", "missing", "missing"]

  tab.click("Use the median, 4.5")
  expect tab.value("Formula") == "clicks ?? rating ?? 4.5"
    and tab.texts(css(".total")) == ["4.5000"]
}

test "while there's a mistake, the breakdown is dimmed and no fallback is offered" {
  tab = open_tab("/")
  tab.type("Formula", "age_days")
  expect tab.count(css(".offer")) == 1 and tab.count(css(".ledger.stale")) == 0
  tab.type("Formula", "age_days + (")
  expect tab.count(css(".offer")) == 0 and tab.count(css(".ledger.stale")) == 1
}

test "a long list, whose rows are laid out one by one, still draws every bar to the same width" {
  set_time_limit(120s)
  tab = open_tab("/")
  rows = List.filled_by(long_list + 1, i => "q,r{i},0,{if i == 0 { 1_000_000 } else { i }}")
  open_csv(tab, "search,title,grade,x\n{rows.join("\n")}")
  tab.type("Formula", "x")
  expect tab.bounding_box(css(".long > :nth-child(1) .bar")).width
    == tab.bounding_box(css(".long > :nth-child(2) .bar")).width
}

fn with_votes(formula: Str, more_rows: Str = "") -> BrowserTab {
  tab = open_tab("/")
  open_csv(
    tab,
    "search,title,grade,votes\nq,liked,3,9000\nq,hated,0,-600\nq,meh,1,-1\nq,new,2,0{more_rows}",
  )
  tab.type("Formula", formula)
  tab
}

test "saturate sets a negative number aside, with its term marked, and ?? doesn't hide that" {
  formula = each("saturate(votes, 500)", "saturate(votes, 500) ?? 0")
  tab = with_votes(formula)
  expect tab.texts(css(".results :is(.title, .score)")) == ["liked", "0.9474", "new", "0.0000"]
  expect tab.texts(css(".mean, .set-aside .title")) == ["0.947", "hated", "meh"]
  expect tab.texts(css(".why"))
    == List.filled(2, "{formula} fails, since saturate needs a number that isn't negative.")

  tab.click("hated")
  expect tab.texts(css(".failing .origin")) == ["undefined"]
}

test "max keeps the results that saturate would set aside" {
  tab = with_votes("saturate(max(votes, 0), 500)")
  expect tab.texts(css(".score")) == ["0.9474", "0.0000", "0.0000", "0.0000"]
  expect tab.count(css(".tie")) == 3 and tab.texts(css(".mean")) == ["0.967"]
}

test "a bad halfway point is the reason, even for a negative number" {
  expect with_votes("saturate(votes, 0)").texts(css(".why"))
    == List.filled(4, Text("saturate(votes, 0) fails, since the halfway point has to be above 0."))
}

test "saturate gives 0 for a ≈0, even one that was negative" {
  tab = with_votes("saturate(votes, 500)", "\nq,faint,0,-0.00001")
  expect tab.texts(css(".results > :last-child :is(.title, .score)")) == ["faint", "0.0000"]
}
