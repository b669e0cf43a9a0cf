import test_tabs { css, open_tab }

import ../steps { open_search }

with test_tabs

const kits = "Sourdough starter kits: 40% off today"

test "two results are compared term by term" {
  tab = open_tab("/")
  tab.click("Compare with {kits}")
  expect tab.texts(css(".total")) == ["7.9003", "7.3312"]
  expect tab.texts(css(".advantage"))
    == ["B +0.1500", "A +1.1400", "B +1.4768", "A +0.7159", "A +0.3400", "even", "A +0.5691"]
  expect tab.texts(css(".explanation"))[0]
    == "A is ahead by 0.5691. It gains most, 1.14, from 2 * body_match. "
      + "B wins back 1.4768 on 1.5 * decay(age_days, 90). "
      + "With A's body_match, B would score 8.4712."
  expect tab.attribute(css(".term-2 .tug rect.pick-b"), "x") == "50"
  expect tab.attribute(css(".term-1 .tug rect.pick-a"), "x")?.starts_with("11.40") == true
}

test "picking the two in the other order only swaps the letters" {
  tab = open_tab("/")
  tab.click(kits)
  tab.click("Compare with A sourdough starter in seven days")
  expect tab.texts(css(".advantage"))
    == ["A +0.1500", "B +1.1400", "A +1.4768", "B +0.7159", "B +0.3400", "even", "B +0.5691"]
  expect tab.texts(css(".explanation"))[0]
    == "B is ahead by 0.5691. It gains most, 1.14, from 2 * body_match. "
      + "A wins back 1.4768 on 1.5 * decay(age_days, 90). "
      + "With B's body_match, A would score 8.4712."
}

test "a part where they agree has one value, and one where they differ has two" {
  tab = open_tab("/")
  tab.click("Compare with {kits}")
  expect tab.texts(css(".term-5 .value")) == ["0", "no (0)", "0.02", "0.55"]
}

test "the explanation follows the formula" {
  tab = open_tab("/")
  tab.click("Compare with {kits}")
  tab.type("Formula", "spam")
  expect tab.texts(css(".explanation"))
    == ["B is ahead by 0.53. With B's spam, A would score 0.55."]
  tab.type("Formula", "official")
  expect tab.texts(css(".explanation"))
    == ["They tie. B goes first because it comes earlier in the data."]
}

test "the sentence about a tie names the result that's higher in the list" {
  tab = open_tab("/")
  later = "Ten things to bake with discard"
  (a, b, first, second) = each((kits, later, "A", "B"), (later, kits, "B", "A"))
  tab.click(a)
  tab.click("Compare with {b}")
  tab.type("Formula", "official")
  expect tab.texts(css(".explanation"))
    == ["They tie. {first} goes first because it comes earlier in the data."]
  expect tab.texts(css(".results .selected .title")) == [kits, later]
  expect tab.texts(css(".results .letter")).map(it => it.upper_ascii()) == [first, second]
}

test "the smallest lead isn't called a tie" {
  tab = open_tab("/")
  tab.click("Compare with {kits}")
  (sign, leader) = each(("+", "B"), ("-", "A"))
  tab.type("Formula", "{sign}0.0001 * (spam > 0.5)")
  expect tab.texts(css(".explanation"))[0].starts_with("{leader} is ahead by 0.0001.")
  expect tab.texts(css(".advantage")) == ["{leader} +0.0001", "{leader} +0.0001"]
  expect tab.count(css(".tie")) == 7
}

test "the sentence says which of the two can't be scored" {
  tab = open_tab("/")
  tab.click("Grandma Ilse's starter notes")
  tab.click("Compare with {kits}")
  expect tab.texts(css(".explanation")) == ["A can't be scored, so there's no gap to explain."]
  tab.type("Formula", "1 / official")
  expect tab.texts(css(".explanation")) == ["Neither can be scored, so there's no gap to explain."]
}

test "no gap is made up for a result that's set aside" {
  tab = open_tab("/")
  tab.click("Compare with Grandma Ilse's starter notes")
  expect tab.texts(css(".explanation")) == ["B can't be scored, so there's no gap to explain."]
  expect tab.count(css(".advantage")) == 0
}

test "a comparison ends at a second click, another result or another search" {
  tab = open_tab("/")
  tab.click("Compare with {kits}")
  match each(0, 1, 2) {
    0 => tab.click("Compare with {kits}")
    1 => tab.click(kits)
    else => open_search(tab, "renew passport")
  }

  expect tab.count(css(".picked")) == 1 and tab.count(css(".explanation")) == 0
}

test "a click with Shift compares too" {
  tab = open_tab("/")
  tab.key_down("shift")
  tab.click(kits)
  expect tab.texts(css(".total")) == ["7.9003", "7.3312"]
}

test "the feature that would help most can be one that the leader lacks" {
  tab = open_tab("/")
  open_search(tab, "aurora tonight")
  tab.click("Live: clear skies and a strong aurora")
  tab.click("Compare with AURORA TONIGHT!!! Claim your free tour")
  tab.type("Formula", "body_match * (rating ?? 4)")

  // A is 0.75 * 4, and B is 0.4 * 1.6.
  expect tab.texts(css(".explanation"))
    == ["A is ahead by 2.36. With no rating, like A, B would score 1.6."]
}

test "a penalty is quoted with its minus sign" {
  tab = open_tab("/")
  tab.click("Compare with {kits}")
  tab.type("Formula", "title_match - 2 * spam")
  expect tab.has_text(css(".explanation"), "It gains most, 1.06, from - 2 * spam.")
}

test "a ninth term has the first one's color, in the breakdown, the sentence and the bars" {
  tab = open_tab("/")
  tab.type("Formula", "1 + 2 + 3 + 4 + 5 + 6 + 7 + 8 + 9 * spam")
  tab.click("Compare with {kits}")
  expect tab.texts(css(".total")) == ["36.1800", "40.9500"]
  expect tab.has_text(
    css(".explanation"),
    "B is ahead by 4.77. It gains most, 4.77, from 9 * spam.",
  )
  expect tab.texts(css(".explanation code.term-0")) == ["9 * spam"]
  for i, color in [0, 1, 2, 3, 4, 5, 6, 7, 0] {
    expect tab.count(css(".ledger li:nth-child({i + 1}).term-{color}")) == 1
    expect tab.count(css(".results li:first-child rect:nth-child({i + 1}).term-{color}")) == 1
  }

  tab.click(css(".constant", text: "9"))
  expect tab.texts(css(".scrub-panel hgroup > *")) == ["9 → 9", "in 9 * spam"]
}
