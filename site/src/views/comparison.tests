import test_tabs { css, open_tab }

with test_tabs

const kits = "Sourdough starter kits: 40% off today"

test "two results are compared term by term" {
  tab = open_tab("/")
  tab.click("Compare with {kits}")
  expect tab.texts(css(".total")) == ["7.9003", "7.3312"]
  expect tab.texts(css(".advantage"))
    == ["B +0.1500", "A +1.1400", "B +1.4768", "A +0.7159", "A +0.3400", "even", "A +0.5691"]
  expect tab.texts(css(".explanation"))[0]
    == "A is ahead by 0.5691. It gains most, 1.14, from 2 * body_match. "
      + "B wins back 1.4768 on 1.5 * decay(age_days, 90). "
      + "With A's body_match, B would score 8.4712."
  expect tab.attribute(css(".term-2 .tug rect.pick-b"), "x") == "50"
  expect tab.attribute(css(".term-1 .tug rect.pick-a"), "x")?.starts_with("11.40") == true
}

test "a part where they agree has one value, and one where they differ has two" {
  tab = open_tab("/")
  tab.click("Compare with {kits}")
  expect tab.texts(css(".term-5 .value")) == ["0", "no (0)", "0.02", "0.55"]
}

test "the explanation follows the formula" {
  tab = open_tab("/")
  tab.click("Compare with {kits}")
  tab.type("Formula", "spam")
  expect tab.texts(css(".explanation"))
    == ["B is ahead by 0.53. With B's spam, A would score 0.55."]
  tab.type("Formula", "official")
  expect tab.texts(css(".explanation"))
    == ["They tie. B goes first because it comes earlier in the data."]
}

test "no gap is made up for a result that's set aside" {
  tab = open_tab("/")
  tab.click("Compare with Grandma Ilse's starter notes")
  expect tab.texts(css(".explanation")) == ["B can't be scored, so there's no gap to explain."]
  expect tab.count(css(".advantage")) == 0
}

test "a comparison ends at a second click, another result or another search" {
  tab = open_tab("/")
  tab.click("Compare with {kits}")
  match each(0, 1, 2) {
    0 => tab.click("Compare with {kits}")
    1 => tab.click(kits)
    else => tab.click(css(".query", text: "renew passport"))
  }

  expect tab.count(css(".picked")) == 1 and tab.count(css(".explanation")) == 0
}

test "a click with Shift compares too" {
  tab = open_tab("/")
  tab.key_down("shift")
  tab.click(kits)
  expect tab.texts(css(".total")) == ["7.9003", "7.3312"]
}
