import test_tabs { css, open_blank_tab, open_tab, role, wait }
import ./helpers { respiration }
import ./steps { answers, edit_text, fronts, open_chapter, set_level, trails, word }

with test_tabs

test "cards follow a correction at once, which is saved and is one step to undo" {
  set_time_limit(120s)
  tab = open_chapter(respiration)
  for name in ["two", "one", "citrate"] { tab.click(word(name)) }
  (first, second) = ("7.1 Glycolysis › Products", "7.2 The Krebs Cycle › Products")
  expect trails(tab) == [first, second, second]

  set_level(tab, respiration, "What slows it?", "Level 3")
  asked = "7.2 The Krebs Cycle › What slows it?"
  expect trails(tab) == [first, second, asked]
  set_level(tab, respiration, "Products\n\nEach", "Not a heading")
  corrected: List<Text> = [first, "7.2 The Krebs Cycle", asked]
  expect trails(tab) == corrected and answers(tab) == ["two", "one", "citrate"]
  expect tab.texts(css("#chapter h4")) == ["Products", "What slows it?"]

  tab.click("Undo")
  expect trails(tab) == [first, second, asked]
  tab.click("Redo")
  expect trails(tab) == corrected
  tab.reload()
  expect trails(tab) == corrected
  edit_text(tab, "Read this first.\n\n{respiration}")
  expect trails(tab) == corrected
  edit_text(tab, respiration.replace("slows", "stops"))
  expect trails(tab) == [first, "7.2 The Krebs Cycle", "7.2 The Krebs Cycle"]
}

test "the keys set the level of the caret's paragraph, and do nothing else meanwhile" {
  tab = open_chapter("Rome fell.\n\nWhy?\n\nGoths came.")
  tab.click(word("Goths"))
  for key in ["up", "o"] { tab.press(key) }
  expect tab.is_checked(role(:menuitemradio, "Not a heading"))
  for key in ["l", "delete", "escape"] { tab.press(key) }
  expect tab.count(css(".selected")) == 1 and tab.count(css(".linking")) == 0

  for key in ["o", "home", "down", "enter"] { tab.press(key) }
  expect tab.texts(css("#chapter h3")) == ["Why?"] and fronts(tab) == ["Why? _____ came."]
  for key in ["o", "1"] { tab.press(key) }
  expect tab.texts(css("#chapter h2")) == ["Why?"]
  for key in ["o", "0", "up", "enter"] { tab.press(key) }
  expect fronts(tab) == ["_____ fell.", "_____ came."]
}

test "a finger sets a level on a phone, and highlights nothing" {
  tab = open_blank_tab()
  tab.add_touch_screen()
  tab.resize(390, 800)
  tab.visit("/")
  tab.paste("Chapter text", "I wonder why?\n\nGoths came.")
  tab.tap("Start highlighting")
  button = tab.bounding_box(css("#level-0"))
  expect button.x >= 0.0 and min(button.width, button.height) >= 24.0
  tab.tap(css("#level-0"))
  tab.tap(role(:menuitemradio, "Level 1"))
  expect tab.texts(css("#chapter h2")) == ["I wonder why?"] and answers(tab).is_empty()
  tab.tap(word("I"))
  expect answers(tab) == ["I"]
}

test "an item or a page number can't be made a heading" {
  tab = open_chapter("Foes:\n- Gauls\n- Goths\n\n214")
  expect tab.count(css("#chapter button")) == 1
  for (name, menus) in [("Gauls", 0), ("214", 0), ("Foes", 1)] {
    tab.click(word(name))
    tab.press("o")
    expect tab.count(role(:menu)) == menus
  }
}

test "two tabs' corrections add up" {
  text = "Why?\n\nHow?\n\nGoths came."
  first = open_chapter(text)
  second = open_tab("/")
  second.click(css("#level-6"))
  set_level(first, text, "Why?", "Level 1")
  wait(1s)
  second.click(role(:menuitemradio, "Level 2"))
  second.click(word("Goths"))
  wait(1s)
  expect trails(first) == ["Why? › How?"]
}

test "the keys bring the menu into view, from the end of a long paragraph" {
  tab = open_chapter("Time passed and passed. ".repeat(60) + "Paris rose.")
  tab.resize(390, 800)
  tab.click(word("Paris"))
  expect tab.bounding_box(css("#level-0")).y < 0.0
  tab.press("o")
  expect tab.bounding_box(css("#level-0")).y > 0.0 and tab.bounding_box(role(:menu)).y > 0.0
}
