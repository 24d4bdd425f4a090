import test_tabs { css }
import ./steps { fronts, open_chapter, word }

with test_tabs

test "a hint is on the front, without any of the answer" {
  tab = open_chapter("They took the Bastille.")
  tab.click(word("Bastille"))
  tab.click("Write hint")
  expect tab.is_focused("Hint")
  tab.type("Hint", "as in bastille Day")
  expect tab.texts(css(".cards .hint")) == ["as in ••• Day"]
  warning = "Your hint gives the answer away, so that part is hidden."
  expect tab.is_visible(warning)
  tab.type("Hint", "a prison")
  expect not tab.is_visible(warning)
  tab.reload()
  expect tab.texts(css(".cards .hint")) == ["a prison"]
}

test "sentences can be added until the chapter runs out, and taken off again" {
  tab = open_chapter("Ann sat. Bo ran. Cy hid. Di won.")
  tab.click(word("ran"))
  tab.click("One more sentence before")
  tab.click("One more sentence after")
  expect fronts(tab) == ["Ann sat. Bo _____. Cy hid."]
  expect tab.is_disabled("One more sentence before") and tab.is_enabled("One more sentence after")
  tab.click("One sentence fewer before")
  expect fronts(tab) == ["Bo _____. Cy hid."]
  expect tab.texts(css(".stepper")) == ["0 before", "1 after"]
}

test "in a list, each sentence that's added closes the gap to the lead-in, and then goes past it" {
  opening = each("", "Ann sat. ")
  tab = open_chapter("{opening}Foes:\n1. Bo\n2. Cy\n3. Di\n4. Old Ed")
  tab.click(word("Ed"))
  expect tab.texts(css(".cards .passage")) == ["Foes:", "4. Old _____"]
  tab.click("One more sentence before")
  expect tab.texts(css(".cards .passage")) == ["Foes:", "3. Di 4. Old _____"]
  tab.click("One more sentence before")
  whole_list = "Foes: 1. Bo 2. Cy 3. Di 4. Old _____"
  expect tab.texts(css(".cards .passage")) == [whole_list]
  if opening != "" { tab.click("One more sentence before") }
  expect fronts(tab) == ["{opening}{whole_list}"] and tab.is_disabled("One more sentence before")
}

test "the notes say what was pulled in and what was hidden" {
  tab = open_chapter("Cells need ATP. They burn atp.", title: "Making ATP")
  tab.click(word("atp"))
  expect tab.texts(css(".note")) == [
    "The sentence before is pulled in, to explain “They”.",
    "2 repeats of the answer hidden as •••.",
  ]
}

test "a page number can be highlighted, but isn't a sentence to add" {
  tab = open_chapter("213\n\nAnn sat.\n\n214\n\nBo ran.\n\n215")
  tab.click(word("ran"))
  tab.click("One more sentence before")
  expect tab.is_disabled("One more sentence before") and tab.is_disabled("One more sentence after")
  tab.click(word("213"))
  expect tab.is_disabled("One more sentence before") and tab.is_enabled("One more sentence after")
  tab.click(word("215"))
  expect tab.is_enabled("One more sentence before") and tab.is_disabled("One more sentence after")
  expect fronts(tab) == ["_____ Ann sat.", "Ann sat. 214 Bo _____.", "Bo ran. _____"]
}
