import test_tabs { css }
import ./helpers { respiration }
import ./steps { fronts, open_chapter, sweep, word }

with test_tabs

test "like sentences have their headings beside the chapter, in practice and in both layouts" {
  tab = open_chapter(respiration)
  for name in ["energy", "two", "one"] { tab.click(word(name)) }
  expected: List<Text> = [
    "7.1 Glycolysis › Products The net gain is _____ ATP.",
    "7.2 The Krebs Cycle › Products The net gain is _____ ATP.",
    "Cells need _____.",
  ]
  expect fronts(tab).sorted() == expected

  tab.click("Practice")
  var asked = List<Text>()
  for _ in expected {
    asked += tab.texts(css(".question"))
    tab.click("Show answer")
    tab.click("I knew it")
  }

  expect asked.sorted() == expected
  tab.click("Print")
  for layout in ["Fold in half", "Double-sided"] {
    tab.click(layout)
    expect tab.texts(css(".cell .front"))
      == ["{expected[2]} Card 1 of 3", "{expected[0]} Card 2 of 3", "{expected[1]} Card 3 of 3"]
  }
}

test "a heading hides the answer on the front, and is in full on the back" {
  tab = open_chapter(respiration)
  tab.click(css("#word-{respiration.cut_text("Glycolysis yields").0.size}"))
  expect fronts(tab) == ["7.1 ••• › Products _____ yields pyruvate."]
  expect tab.texts(css(".note")) == ["1 repeat of the answer hidden as •••."]
  tab.click("Print")
  expect tab.texts(css(".back .headings")) == ["7.1 Glycolysis › Products"]
}

test "a later passage has just the headings that are new, on both sides" {
  tab = open_chapter(respiration)
  for step in [word("cytoplasm"), "Link", word("heat"), "Print"] { tab.click(step) }
  expect tab.texts(css(".cell .front p")) == [
    "7.1 Glycolysis",
    "The pathway runs in the _____.",
    "Products",
    "Some _____ is lost.",
    "Card 1 of 1",
  ]
  expect tab.texts(css(".back p")) == [
    "7.1 Glycolysis",
    "The pathway runs in the cytoplasm.",
    "Products",
    "Some heat is lost.",
    "Card 1 of 1",
  ]
}

test "a card with three long headings is whole on a phone and in print" {
  set_time_limit(120s)
  name = each("The army and the people of Rome in the days of their kingdom", "MW".repeat(30))
  tab = open_chapter(
    "# {name[..58]}\n\n## {name[..57]}\n\n{name}\n\nSoldiers got salt.",
    title: "Rome",
  )
  tab.resize(390, 800)
  tab.click(word("salt"))
  for (mode, place) in [("Highlight", ".cards"), ("Practice", ".question"), ("Print", ".cell")] {
    tab.click(mode)
    expect tab.texts(css("{place} .front .headings")) == ["{name[..58]} › {name[..57]} › {name}"]
    expect not tab.overflows_horizontally(css("html, {place}, {place} .front"))
  }

  tab.set_printing(true)
  heights = tab.bounding_boxes(css(".cell")).map(cell => (cell.height * 25.4 / 96.0).round())
  expect heights == [60.0, 60.0]
}

test "an answer with emphasis in it is hidden in the title and the hint, on screen and in print" {
  tab = open_chapter("The *lac* operon controls how lactose is used.", title: "The lac operon")
  sweep(tab, "lac", "operon")
  tab.type("Hint", "The lac operon")
  expect tab.texts(css(".cards .title, .cards .hint")) == ["The •••", "The •••"]
  expect tab.is_visible("Your hint gives the answer away, so that part is hidden.")
  tab.click("Print")
  expect tab.texts(css(".cell .title, .cell .hint")) == ["The •••", "The •••"]
  expect tab.texts(css(".cell .answer-list")) == ["lac* operon"]
}

test "an answer that runs from a heading into the passage is hidden, but is on the back" {
  tab = open_chapter("7.2 The French\nRevolution\n\nIt is called the french revolution.")
  sweep(tab, "french", "revolution")
  expect fronts(tab) == ["7.2 The ••• ••• It is called the _____."]
  tab.click("Print")
  expect tab.texts(css(".cell .front .body")) == ["7.2 The ••• ••• It is called the _____."]
  expect tab.texts(css(".back .source p"))
    == ["7.2 The French", "Revolution It is called the french revolution."]
}

test "a heading on two lines keeps both on the back" {
  tab = open_chapter(
    "7.2 The French\nRevolution\n\nFrance was poor. The french revolution began in 1789."
  )
  sweep(tab, "french", "revolution")
  expect fronts(tab) == ["7.2 The ••• The _____ began in 1789."]
  tab.click("Print")
  expect tab.texts(css(".back .headings")) == ["7.2 The French › Revolution"]
}
