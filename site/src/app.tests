import test_tabs { css, open_tab, role }
import ./steps { answers, open_chapter, word }

with test_tabs

test "a pasted chapter is shown, and is still there after a reload" {
  tab = open_chapter("Cells\nAll life has <b>cells</b>.\n\nThey divide.")
  tab.reload()
  expect tab.texts(css("#chapter h4")) == ["Cells"]
  expect tab.texts(css("#chapter p")) == ["All life has <b>cells</b>.", "They divide."]
}

test "a card keeps its links, its hint and its extra sentences through a reload" {
  tab = open_chapter("Rome slept. Paris rose in 1789.")
  for step in [word("Rome"), word("Paris"), "Link", word("1789"), "One more sentence before"] {
    tab.click(step)
  }

  tab.type("Hint", "a city")
  tab.reload()
  expect tab.texts(css(".cards .front"))
    == ["_____ slept.", "Rome slept. _____ rose in _____. a city"]
}

test "a blank chapter is refused until there's some text" {
  tab = open_chapter(" \n\u{a0}")
  expect tab.is_visible("Paste some text first.")
  tab.type("Chapter text", "Hi")
  expect not tab.is_visible("Paste some text first.")
}

test "a text file fills the form, and any other file leaves it alone" {
  tab = open_tab("/")
  tab.add_file("cells.txt", "text/plain", "Cells\r\nThey divide.".bytes)
  tab.add_file("cells.pdf", "application/pdf", [0xff, 0xfe, 0xff])
  tab.type(css("input[type=file]"), "cells.txt")
  tab.type(css("input[type=file]"), "cells.pdf")
  expect tab.value("Chapter text") == "Cells\nThey divide."
  expect tab.has_text(role(:alert), "That isn’t a plain text file.")
}

test "the welcome screen shows a card, and offers a sample that has more" {
  tab = open_tab("/")
  expect tab.texts(css(".front .body"))
    == ["Mitochondria supply a cell with _____. They make ••• by using _____."]
  tab.click("Try a sample")
  expect answers(tab)
    == ["1614", "Third Estate", "Tennis Court Oath", "Bastille 14 July 1789", "Olympe de Gouges"]
}

test "README.md's example works as it's shown" {
  text = "Mitochondria supply a cell with ATP. They make ATP by using oxygen. Plants have them too."
  front: List<Text> = [
    "How cells make •••",
    "Mitochondria supply a cell with •••. They make _____ by using oxygen.",
    "a fuel",
  ]
  tab = open_chapter(text, title: "How cells make ATP")
  tab.click(css("#word-{text.cut_text("ATP by").0.size}"))
  tab.type(css("[placeholder='Add a hint']"), "a fuel")
  expect tab.texts(css(".cards .front p")) == front
  tab.click("Print")
  for layout in ["Fold in half", "Double-sided"] {
    tab.click(layout)
    expect tab.texts(css(".cell .front p")) == front + ["Card 1 of 1"]
    expect tab.texts(css(".back li, .back .passage"))
      == ["ATP", "Mitochondria supply a cell with ATP. They make ATP by using oxygen."]
  }

  expect tab.is_enabled("Print deck")
}

test "every screen fits a phone" {
  tab = open_tab("/")
  tab.resize(360, 740)
  for step in [
    "Try a sample", css("#card-2 .choose"), "Practice", "Show answer", "Print", "Double-sided",
  ] {
    tab.click(step)
    expect not tab.overflows_horizontally(
      css("html, header, .scroller, .action-bar, .cards, .print-view, .buttons")
    )
  }
}

test "the page survives random use" {
  set_time_limit(120s)
  tab = open_tab("/")
  tab.click("Try a sample")
  tab.run_random_steps(150)
}

test "her place in a long chapter is kept while she looks at the printout" {
  set_time_limit(120s)
  tab = open_chapter(
    "The price of bread rose again in every town that year.\n\n".repeat(500) + "Paris starved."
  )
  tab.click(word("Paris"))
  place = tab.bounding_box(word("Paris"))
  tab.click("Print")
  expect tab.texts(css(".front")) == ["_____ starved. Card 1 of 1"]
  tab.click("Highlight")
  expect tab.bounding_box(word("Paris")) == place
}
