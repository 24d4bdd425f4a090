import test_tabs { css }
import ./steps { answers, fronts, open_chapter, sweep, word }

with test_tabs

const text = "Paris swore the Tennis Court Oath in 1789."

test "Link joins the next highlight to the card, and only that one" {
  tab = open_chapter(text)
  tab.click(word("1789"))
  tab.type("Hint", "Paris rose")
  tab.click("Link")
  tab.click(word("Paris"))
  expect tab.texts(css(".cards .front")) == ["_____ swore the Tennis Court Oath in _____. ••• rose"]
  tab.click(word("swore"))
  expect answers(tab) == ["Paris 1789", "swore"]
}

test "cards are joined by Shift or from the list, and can be taken apart" {
  tab = open_chapter(text)
  for name in ["Paris", "Oath", "1789"] { tab.click(word(name)) }
  tab.key_down("shift")
  tab.click(word("Oath"))
  tab.key_up("shift")
  expect answers(tab) == ["Paris", "Oath 1789"]
  tab.click("Link")
  tab.click(css("#card-0 .choose"))
  expect answers(tab) == ["Paris Oath 1789"]
  tab.click("Unlink “Oath”")
  tab.click("Erase “Paris”")
  expect answers(tab) == ["Oath", "1789"]
}

test "a linked card has the extra sentences of the one that was selected, at each highlight" {
  tab = open_chapter("Ann sat. Bo ran. Cy hid. Di won. Ed lost. Flo sang. Gus ate. Hal slept.")
  for step in [word("Gus"), "One more sentence before", word("Bo"), "One more sentence after"] {
    tab.click(step)
  }

  expect fronts(tab) == ["_____ ran. Cy hid.", "Flo sang. _____ ate."]
  tab.click("Link")
  tab.click(word("Gus"))
  expect answers(tab) == ["Bo Gus"]
  expect tab.texts(css(".front .passage")) == ["_____ ran. Cy hid.", "_____ ate. Hal slept."]
}

test "linking ends if it's canceled, or if its card is deleted" {
  tab = open_chapter(text)
  tab.click(word("Paris"))
  tab.click("Link")
  tab.click("Cancel")
  tab.click(word("Oath"))
  tab.click("Link")
  tab.click(css(".selected [aria-label='Delete card']"))
  tab.click(word("1789"))
  expect answers(tab) == ["Paris", "1789"]
}

test "a word inside a highlight can have a card of its own" {
  tab = open_chapter(text)
  sweep(tab, "Tennis", "Oath")
  tab.click(word("Court"))
  tab.click("Just “Court”")
  expect fronts(tab)
    == ["Paris swore the _____ in 1789.", "Paris swore the Tennis _____ Oath in 1789."]
}

test "highlights that are far apart each have a passage, on both sides of their card" {
  tab = open_chapter("Ann sat. Bo ran. Cy hid. Di thanked ANN.")
  tab.click(word("Di"))
  tab.click("Link")
  tab.click(word("Ann"))
  expect tab.texts(css(".front .passage")) == ["_____ sat.", "_____ thanked •••."]
  tab.click("Print")
  expect tab.texts(css(".back .passage")) == ["Ann sat.", "Di thanked ANN."]
  expect tab.texts(css(".back mark")) == ["Ann", "Di"]
    and tab.texts(css(".back li")) == ["Ann", "Di"]
}

test "linked highlights that overlap are one blank, and have one answer on the back" {
  tab = open_chapter(text)
  sweep(tab, "Tennis", "Court")
  tab.click("Link")
  sweep(tab, "Court", "Oath")
  tab.click("Link")
  tab.click(word("1789"))
  expect fronts(tab) == ["Paris swore the _____ in _____."]
  tab.click("Print")
  expect tab.texts(css(".back li")) == ["Tennis Court Oath", "1789"]
}

test "however two linked highlights lie, the back's answers fill the front's blanks exactly" {
  set_time_limit(120s)
  words = ["Paris", "swore", "the", "Tennis", "Court", "Oath"]
  tab = open_chapter(text)
  for at, first in words {
    for last in words[at + 1..] {
      sweep(tab, "swore", "Tennis")
      tab.click("Link")
      sweep(tab, first, last)
      between = fronts(tab)[0].split_text("_____").list().map(part => "{part}")
      tab.click("Print")
      fillings = tab.texts(css(".back li")) + [""]
      expect fillings.size == between.size
      expect List.filled_by(between.size, i => between[i] + fillings[i]).join("") == text
      tab.click("Highlight")
      tab.click("Delete card")
    }
  }
}
