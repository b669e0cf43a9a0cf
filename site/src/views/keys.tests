import test_tabs { css, open_tab }

import ../rules/recipes
import ../steps { weight }

with test_tabs

test "Ctrl+Y redoes outside the editor" {
  tab = open_tab("/")
  tab.click("Add spam")
  tab.click("Undo")
  tab.press("ctrl+y")
  expect tab.value("Formula") == "{recipes.starter}\n+ 1 * spam"
}

test "each key for Undo and Redo takes one step, wherever the focus is" {
  set_time_limit(120s)
  tab = open_tab("/")
  for feature in ["spam", "clicks", "official"] { tab.click("Add {feature}") }
  written = tab.value("Formula")
  place = each("Add spam", "Formula", "Reference", css(".term-1 .constant"), css(".overall"))
  for redo in ["ctrl+shift+z", "ctrl+y"] {
    for (key, terms) in [("ctrl+z", 8), ("ctrl+z", 7), (redo, 8), (redo, 9)] {
      tab.press_in(place, key)
      expect tab.count(css(".share")) == terms
    }

    expect tab.value("Formula") == written
  }
}

test "an Escape that's meant for the editor, a menu or a dialog doesn't undo a scrub" {
  tab = open_tab("/")
  tab.press_in(css(weight), "right")
  tab.click(each("Formula", "Examples", "Reference"))
  tab.press("escape")
  expect tab.texts(css(weight)) == ["1.55"]
}

test "Alt+Left, the browser's Back, leaves a constant alone" {
  tab = open_tab("/")
  tab.press_in(css(".term-1 .constant"), "alt+left")
  expect tab.texts(css(".term-1 .constant")) == ["2"] and tab.count(css(".scrub-panel")) == 0
}

test "no arrow with Alt, Ctrl or Meta changes a constant, from its box or its slider" {
  set_time_limit(120s)
  tab = open_tab("/")
  tab.click(css(weight))
  tab.focus(each(css(weight), "Value of the constant"))
  for held in ["alt", "ctrl", "meta", "alt+shift", "ctrl+shift", "meta+shift"] {
    for arrow in ["left", "right", "up", "down"] {
      tab.press("{held}+{arrow}")
      expect tab.texts(css(weight)) == ["1.5"]
    }
  }

  tab.press("left")
  expect tab.texts(css(weight)) == ["1.45"]
}
