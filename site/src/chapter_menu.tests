import test_tabs { BrowserTab, css, open_tab, role, wait }
import ./steps { answers, edit_text, fronts, open_chapter, word }

with test_tabs

fn choose_from_menu(tab: BrowserTab, item: Str) {
  tab.click(css("#chapters"))
  tab.click(item)
}

test "each chapter has its own cards, and nothing half done follows to another" {
  tab = open_chapter("Paris rose.", title: "France")
  tab.click(word("Paris"))
  tab.click("Link")
  choose_from_menu(tab, "New chapter")
  tab.click("Try a sample")
  expect answers(tab).size == 5 and tab.is_disabled("Undo") and tab.count(css(".selected")) == 0
  choose_from_menu(tab, role(:menuitemradio, "France"))
  tab.click(word("rose"))
  expect answers(tab) == ["Paris", "rose"]
}

test "an edit keeps the cards that it can, and can be undone" {
  tab = open_chapter("Paris rose in 1798.")
  tab.click(word("Paris"))
  tab.click(word("1798"))
  choose_from_menu(tab, "Edit title or text")
  tab.type("Title (optional)", "Old Paris")
  tab.type("Chapter text", "All Paris rose in 1789.")
  tab.click("Save")
  expect tab.texts(css(".cards .front")) == ["Old ••• All _____ rose in 1789."]
  expect tab.is_visible("That edit removed 1 highlight. You can undo it.")
  tab.click("Undo")
  expect answers(tab) == ["Paris", "1798"]
}

test "an edit that's canceled is forgotten" {
  tab = open_chapter("Paris rose.")
  choose_from_menu(tab, "Edit title or text")
  tab.type("Chapter text", "Oops")
  tab.click("Cancel")
  choose_from_menu(tab, "Edit title or text")
  expect tab.value("Chapter text") == "Paris rose."
}

test "deleting a chapter asks first" {
  tab = open_chapter("Paris rose.")
  choose_from_menu(tab, "Delete chapter")
  tab.click("Cancel")
  expect tab.is_visible(word("Paris"))
  choose_from_menu(tab, "Delete chapter")
  tab.click("Delete")
  tab.reload()
  expect tab.is_visible("Start highlighting") and tab.count(css("#chapters")) == 0
}

test "a new title doesn't erase the text that another tab has added meanwhile" {
  first = open_chapter("Paris rose.")
  second = open_tab("/")
  choose_from_menu(first, "Edit title or text")
  choose_from_menu(second, "Edit title or text")
  second.type("Chapter text", "Paris rose. Rome slept.")
  second.click("Save")
  wait(1s)
  first.type("Title (optional)", "France")
  first.click("Save")
  expect first.texts(css("#chapter p")) == ["Paris rose. Rome slept."]
}

test "of two edits at once, both are kept, or else she's told and can undo" {
  mine = each("Title (optional)", "Chapter text")
  theirs = each("Title (optional)", "Chapter text")
  first = open_chapter("Paris rose.", title: "France")
  second = open_tab("/")
  for tab in [first, second] { choose_from_menu(tab, "Edit title or text") }
  first.type(mine, "Lyon")
  second.type(theirs, "Rome")
  second.click("Save")
  wait(1s)
  first.click("Save")
  expect first.has_text(css(".app"), "Lyon")
  expect first.is_visible("That replaced an edit from another tab. You can undo it.")
    == (mine == theirs)
  if mine == theirs { first.click("Undo") }
  expect first.has_text(css(".app"), "Rome")
}

test "Escape asks before it throws an edit away" {
  tab = open_chapter("Paris rose.")
  choose_from_menu(tab, "Edit title or text")
  tab.press("escape")
  choose_from_menu(tab, "Edit title or text")
  tab.type("Chapter text", "Rome slept.")
  for _ in 0..2 {
    tab.press("escape")
    expect tab.is_visible("Discard your changes?")
    tab.press("escape")
    expect tab.value("Chapter text") == "Rome slept."
  }

  tab.press("escape")
  tab.click("Discard")
  expect tab.count(css("textarea")) == 0 and tab.is_visible(word("Paris"))
}

test "what's typed in either form outlasts a slip" {
  form = each("New chapter", "Edit title or text")
  slip = each("file", "leave")
  tab = open_chapter("Paris rose.", title: "France")
  choose_from_menu(tab, form)
  tab.type("Chapter text", "My notes")
  if slip == "file" {
    tab.add_file("cells.txt", "text/plain", "Cells".bytes)
    tab.type(css("input[type=file]"), "cells.txt")
  } else if form == "New chapter" {
    choose_from_menu(tab, role(:menuitemradio, "France"))
    choose_from_menu(tab, form)
  } else {
    tab.press("escape")
  }

  if tab.is_visible("Keep editing") { tab.click("Keep editing") }
  expect tab.value("Chapter text") == "My notes"

  wait(1s)
  tab.reload()
  expect tab.browser_messages() == ["Leave site?"]
}

test "a file replaces what's typed if she agrees, and the next new chapter starts blank" {
  tab = open_tab("/")
  tab.type("Chapter text", "My notes")
  tab.add_file("cells.txt", "text/plain", "Cells".bytes)
  tab.type(css("input[type=file]"), "cells.txt")
  tab.click("Replace")
  tab.click("Start highlighting")
  expect tab.is_visible(word("Cells"))
  choose_from_menu(tab, "New chapter")
  expect tab.value("Chapter text") == ""
}

test "a rewrite drops its card and says so, and Undo brings it back" {
  tab = open_chapter("Plants are green. The cell has a rigid wall.")
  tab.click(word("cell"))
  choose_from_menu(tab, "Edit title or text")
  tab.type("Chapter text", "Prisons were crowded. Each cell held ten men.")
  tab.click("Save")
  expect answers(tab).is_empty()
  expect tab.is_visible("That edit removed 1 highlight. You can undo it.")
  tab.click("Undo")
  expect tab.texts(css(".cards .front")) == ["The _____ has a rigid wall."]
}

test "a card and its hint stay with their section when it's moved, and go when it's cut" {
  plant = "Plant cells\n- Nucleus\n- Ribosomes\n- Mitochondria\n- Cell wall"
  animal = "Animal cells\n- Nucleus\n- Ribosomes\n- Mitochondria\n- Centrioles"
  warning = "That edit removed 1 highlight. You can undo it."
  tab = open_chapter("{plant}\n\n{animal}")
  tab.click(css("#word-{plant.cut_text("Ribosomes").0.size}"))
  tab.type("Hint", "in a leaf")
  edit_text(tab, "{animal}\n\n{plant}")
  expect fronts(tab) == ["Plant cells - Nucleus - _____ - Mitochondria"]
  expect tab.texts(css(".cards .hint")) == ["in a leaf"] and not tab.is_visible(warning)
  edit_text(tab, animal)
  expect fronts(tab).is_empty() and tab.is_visible(warning)
}

test "a linked card loses the highlight whose section is cut, and keeps the one that's moved" {
  tab = open_chapter(
    "Rome\n\nMen ate salt daily. Wine was cheap.\n\nGaul\n\nMen ate salt daily. Ale was dear."
  )
  for step in [css("#word-{"Rome\n\nMen ate ".size}"), "Link", word("cheap")] { tab.click(step) }
  tab.type("Hint", "prices")
  edit_text(tab, "Gaul\n\nMen ate salt daily. Ale was dear. Wine was cheap.")
  expect tab.is_visible("That edit removed 1 highlight. You can undo it.")
  expect tab.texts(css(".cards .front p")) == ["Gaul", "Wine was _____.", "prices"]
}
