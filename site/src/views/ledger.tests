import test_tabs { becomes_true, css, open_tab }

import ../rules/number { Number }
import ../rules/recipes { Recipe }
import ../steps { open_search }

with test_tabs

test "the top result starts out selected, with a value above every part" {
  tab = open_tab("/")
  expect tab.texts(css(".picked")) == ["A sourdough starter in seven days"]
  expect tab.texts(css(".term-3 .value")) == ["2.4", "4", "4.6813", "48001", "48000"]
  expect tab.texts(css(".share")) == ["2.7000", "1.8400", "0.0003", "2.4000", "0.9600", "0.0000"]
  expect tab.texts(css(".total")) == ["7.9003"]
}

test "a term that's subtracted has a negative share" {
  tab = open_tab("/")
  open_search(tab, "aurora tonight")
  expect tab.texts(css(".total")) == ["8.4044"]
  tab.click("AURORA TONIGHT!!! Claim your free tour")
  expect tab.texts(css(".term-5 .value")) == ["2", "yes (1)", "0.93"]
  expect tab.texts(css(".share")) == ["3.0000", "0.8000", "1.4885", "1.4500", "0.3200", "-2.0000"]
  expect tab.texts(css(".total")) == ["5.0585"]
}

test "the term that fails is marked, down to the part where it began" {
  tab = open_tab("/")
  tab.click("Grandma Ilse's starter notes")
  expect tab.texts(css(".failing .value")) == ["no value", "no value", "missing"]
  expect tab.texts(css(".origin")) == ["missing"]
  expect tab.texts(css(".share"))[1..3] == ["1.5000", "fails"]
  expect tab.texts(css(".total")) == ["none"]
}

const undated = "Grandma Ilse's starter notes"
const unrated = "Rye or wheat for a sourdough starter?"

test "a term is marked if it fails for A alone, for B alone, or for both" {
  tab = open_tab("/")
  tab.click(undated)
  tab.click("Compare with {unrated}")
  tab.type("Formula", "age_days + clicks - rating + 1 / official")
  expect tab.texts(css(".failing .feature .words")) == ["age_days", "rating", "official"]
  expect tab.texts(css(".share"))
    == ["fails", "240.0000", "310.0000", "870.0000", "-4.6000", "fails", "fails", "fails"]
  expect tab.texts(css(".value.pick-a")) == ["missing", "310", "4.6", "undefined", "0"]
  expect tab.texts(css(".value.pick-b")) == ["240", "870", "missing"]
  expect tab.texts(css(".origin")) == ["missing", "missing", "undefined"]
}

test "a term stays marked beside a result that has a score" {
  tab = open_tab("/")
  (first, second) = each((undated, unrated), (unrated, undated))
  tab.click(first)
  tab.click("Compare with {second}")
  expect tab.texts(css(".failing .feature .words")) == ["age_days"]
  expect tab.texts(css(".total")).map(it => it == "none") == [first == undated, second == undated]
}

test "each kind of failure is named above its part, and in the list" {
  tab = open_tab("/")
  for (term, label, reason) in [
    ("1 / official", "undefined", "it divides by zero"),
    ("ln(official)", "undefined", "a logarithm needs a number above 0"),
    ("sqrt(-spam)", "undefined", "it takes a root of a negative number"),
    ("decay(1, official)", "undefined", "the halfway point has to be above 0"),
    ("clicks ^ 9", "too large", "a value is beyond 100 billion"),
  ] {
    tab.type("Formula", "1 + {term}")
    expect tab.texts(css(".failing .origin")) == [label]
    expect tab.texts(css(".selected .why")) == ["{term} fails, since {reason}."]
  }
}

test "a feature that has a fallback still shows as missing" {
  tab = open_tab("/")
  tab.click("Rye or wheat for a sourdough starter?")
  expect tab.texts(css(".term-4 .value")) == ["0.6", "3", "missing"]
  expect tab.count(css(".failing")) == 0
}

test "the selection follows its result through a change of formula" {
  tab = open_tab("/")
  tab.type("Formula", "-(clicks / 1000) + if official then rating else 1")
  expect tab.texts(css(".results .result:last-child.selected .score")) == ["-47.0000"]
  expect tab.texts(css(".total")) == ["-47.0000"]
  expect tab.texts(css(".unused")) == ["4.8"]
}

test "the deepest formula can be drawn, and one that would overflow the stack is refused" {
  tab = open_tab("/")
  tab.type("Formula", "")
  tab.paste("Formula", "rating{" * 1".repeat(39)}")
  expect tab.count(css(".value")) == 40 and tab.texts(css(".total")) == ["4.8000"]
  tab.paste("Formula", " * 1".repeat(160))
  expect tab.has_text(css("#mistake"), "This is nested too deeply.")
}

test "the longest formula's score is exact, though it has more digits than a float can hold" {
  set_time_limit(120s)
  tab = open_tab("/")
  tab.type("Formula", "")
  tab.paste("Formula", "+99999999999.9999".repeat(399) + "+0.0002")
  expect tab.count(css(".share")) == 400 and tab.texts(css(".total")) == ["39899999999999.9603"]
}

test "under every example, the shares on the screen add up to each score in the list" {
  set_time_limit(120s)
  tab = open_tab("/")
  for recipe in Recipe.all {
    tab.click("Examples")
    tab.click(recipe.title)
    scores = tab.texts(css(".results .score"))
    expect not scores.is_empty()
    for place, title in tab.texts(css(".results .title")) {
      tab.press_in(css(".title", text: title), "enter")
      shares = tab.texts(css(".share")).map(it => Number.read(it) else panic("a share is a number"))
      expect "{shares.sum()}" == scores[place] and tab.texts(css(".total")) == [scores[place]]
    }
  }
}

test "the formula is drawn as it was written" {
  tab = open_tab("/")
  expect tab.texts(css(".sign")).join(" ") == "+ + + + + − ="
  expect tab.texts(css(".term-3 .words, .term-3 .constant")).join(" ")
    == "0.6 * cap( log( 1 + clicks ) , 4 )"
  expect tab.texts(css(".term-4 .words, .term-4 .constant")).join(" ") == "0.2 * ( rating ?? 3 )"
}

test "a term that's wider than its pane can be scrolled from the keyboard" {
  tab = open_tab("/")
  wide = "2 * ({"title_match + ".repeat(8)}age_days)"
  tab.type("Formula", wide)
  before = tab.bounding_box(css(".words", text: "age_days"))
  tab.press_in("Add spam", "tab")
  tab.press("right")
  expect tab.value("Formula") == wide
  expect becomes_true(5s, () => tab.bounding_box(css(".words", text: "age_days")).x < before.x)
}

test "parentheses say what a power after a negative stand-in applies to" {
  tab = open_tab("/")
  for (text, with_rating, without) in [
    ("(rating ?? -1) ^ 2", "24.0100", "1.0000"),
    ("rating ?? -(1 ^ 2)", "4.9000", "-1.0000"),
    ("rating ?? -1", "4.9000", "-1.0000"),
  ] {
    tab.type("Formula", text)
    tab.press_in("Wild yeast: feeding, storing and reviving it", "enter")
    expect tab.texts(css(".total")) == [with_rating]
    tab.press_in(unrated, "enter")
    expect tab.texts(css(".total")) == [without]
  }

  tab.type("Formula", "rating ?? -1 ^ 2")
  expect tab.has_text(css("#mistake"), "Line 1: Use parentheses")
}

test "a term says for how many results it rounds to 0, whichever is selected" {
  tab = open_tab("/")
  tab.type("Formula", "clicks * decay(age_days, 7)")
  expect tab.texts(css(".mean, .rounding")) == ["0.525", "Rounds to 0 for 23 results"]
  tab.click(undated)
  expect tab.texts(css(".rounding")) == ["Rounds to 0 for 23 results"]

  tab.type("Formula", "clicks * (1/30000)")
  expect tab.texts(css(".rounding")) == ["Rounds to 0 for 47 results"]
  tab.type("Formula", "clicks * 0")
  expect tab.count(css(".rounding")) == 0
}
