import test_tabs { css }
import ./steps { open_chapter, word }

with test_tabs

test "a card that's missed comes back, and counts against the score once" {
  tab = open_chapter("Paris rose. Rome slept. Lyon wove.")
  for city in ["Paris", "Rome", "Lyon"] { tab.click(word(city)) }
  tab.click("Practice")

  var asked = List<Text>(), progress = List<Text>()
  for knew_it in [false, true, true, false, true] {
    front = tab.texts(css(".question"))[0]
    tab.click("Show answer")
    answer = tab.texts(css(".answer-list"))[0]
    expect not front.contains(answer)
    expect tab.texts(css(".source")) == [front.replace("_____", answer)]
    asked.push(answer)
    tab.click(if knew_it { "I knew it" } else { "Ask me again" })
    progress.extend(tab.texts(css(".progress")))
  }

  expect asked[..3].sorted() == ["Lyon", "Paris", "Rome"] and asked[3..] == [asked[0], asked[0]]
  expect progress == [0, 1, 2, 2, 3].map(known => "{known} of 3 known")
  expect tab.is_visible("You knew 2 of 3 on the first try.")
  tab.click("Shuffle and go again")
  expect tab.is_visible("0 of 3 known")
}

test "Enter goes through a round" {
  tab = open_chapter("Paris rose. Rome slept.")
  for city in ["Paris", "Rome"] { tab.click(word(city)) }
  tab.click("Practice")
  tab.focus("Show answer")
  for _ in 0..4 { tab.press("enter") }
  expect tab.is_visible("You knew 2 of 2 on the first try.")
}
