import test_tabs { css, open_tab, role, wait }
import ./steps { answers, open_chapter, word }

with test_tabs

const text = "Rome slept. Paris swore the Tennis Court Oath."

test "a linked card with a hint can be made with the keys alone" {
  tab = open_chapter(text)
  tab.focus(css("#chapter"))
  for key in [
    "down", "down", "enter", "l", "right", "right", "right", "shift+right", "enter", "h", "x",
    "enter",
  ] {
    tab.press(key)
  }

  expect tab.texts(css(".cards .front")) == ["_____ swore the _____ Oath. x"]
  for key in ["up", "left", "right", "enter"] { tab.press(key) }
  expect answers(tab) == ["slept", "Paris Tennis Court"]
}

test "Undo takes back a deletion, a whole hint and a highlight, in turn" {
  tab = open_chapter(text)
  tab.click(word("Paris"))
  tab.type("Hint", "a hall of light?")
  tab.click("Link")
  tab.press(each("delete", "backspace"))
  expect answers(tab).is_empty()
  tab.press("ctrl+z")
  expect tab.texts(css(".cards .hint")) == ["a hall of light?"] and tab.count(css(".linking")) == 0
  tab.click("Undo")
  expect tab.count(css(".cards .hint")) == 0 and answers(tab) == ["Paris"]
  tab.click("Undo")
  expect answers(tab).is_empty() and tab.is_disabled("Undo")
  tab.click("Redo")
  tab.reload()
  expect answers(tab) == ["Paris"]
}

test "Escape gives up a drag" {
  tab = open_chapter(text)
  tab.hover(word("Tennis"))
  tab.pointer_down()
  tab.press("escape")
  tab.point_at(word("Oath"), 2.0, 8.0)
  tab.pointer_up()
  expect answers(tab).is_empty()
}

test "two tabs add to one deck, and neither can undo the other's work" {
  first = open_chapter(text)
  first.click(word("Rome"))
  second = open_tab("/")
  second.click(word("Paris"))
  wait(1s)
  expect answers(first) == ["Rome", "Paris"] and first.is_disabled("Undo")
  first.click(word("Oath"))
  wait(1s)
  expect answers(second) == ["Rome", "Paris", "Oath"]
}

test "a question mark lists the shortcuts" {
  tab = open_chapter(text)
  tab.press("?")
  expect tab.has_text(role(:dialog), "Link the next highlight to this card")
}

test "the keys can take in a sign at the end of a highlight" {
  tab = open_chapter("50% rose.")
  tab.focus(css("#chapter"))
  for key in ["right", "shift+right", "enter"] { tab.press(key) }
  expect answers(tab) == ["50%"]
}

test "the keys can highlight a term with signs at either end, in either direction" {
  (term, tokens) = each(("-40", 2), ("$5", 2), ("C++", 3), ("±2°", 3), ("→", 1))
  tab = open_chapter("So, ({term}) rose.")
  tab.focus(css("#chapter"))
  is_backward = each(false, true)
  for _ in 0..=(if is_backward { tokens } else { 1 }) { tab.press("right") }
  for _ in 1..tokens {
    tab.press(if is_backward { "shift+left" } else { "shift+right" })
  }

  tab.press("enter")
  expect answers(tab) == [term]
}
