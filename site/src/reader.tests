import test_tabs { css }
import ./source { Source }
import ./steps { answers, fronts, open_chapter, sweep, word }

with test_tabs

const text = "Rome slept. Paris swore the Tennis Court Oath. It held in 1789."

test "a click makes a card, and the chapter shades the passage that it was cut from" {
  tab = open_chapter(text)
  expect tab.is_visible("No cards yet")
  tab.click(word("1789"))
  expect fronts(tab) == ["Paris swore the Tennis Court Oath. It held in _____."]
  expect tab.texts(css(".word.on-card")).join(" ")
    == "Paris swore the Tennis Court Oath It held in 1789"
  tab.click(word("Rome"))
  tab.reload()
  expect answers(tab) == ["Rome", "1789"] and tab.is_visible("2 cards")
  expect tab.texts(css(".word[data-ink]")) == ["Rome", "1789"]
}

test "drags in either direction take whole words, and may overlap" {
  tab = open_chapter(text)
  sweep(tab, "Tennis", "Court")
  sweep(tab, "Oath", "Court")
  expect fronts(tab) == ["Paris swore the _____ Oath.", "Paris swore the Tennis _____."]
  tab.click(word("Court"))
  expect tab.texts(css(".selected .answers")) == ["Tennis Court"]
  tab.click(word("Court"))
  expect tab.texts(css(".selected .answers")) == ["Court Oath"]
}

test "a double click makes one card, and a right click or a full stop makes none" {
  tab = open_chapter("Paris rose.")
  tab.double_click(word("Paris"))
  tab.click(word("."))
  tab.right_click(word("rose"))
  expect answers(tab) == ["Paris"]
}

test "a finger highlights sideways, unless it's interrupted" {
  tab = open_chapter(text)
  tab.finger_down(word("Rome"), 4.0, 8.0)
  tab.cancel_touch()
  expect tab.count(css(".stroked")) == 0
  tab.finger_down(word("Tennis"), 4.0, 8.0)
  tab.finger_move(word("Oath"), 4.0, 8.0)
  expect tab.texts(css(".word.stroked")) == ["Tennis", "Court", "Oath"]
  tab.finger_up()
  expect answers(tab) == ["Tennis Court Oath"]
}

test "an answer's repeats are hidden in the passage and the title" {
  tab = open_chapter("Cells come from a cell.", title: "The CELL cycle")
  tab.click(word("cell"))
  expect tab.texts(css(".cards .front")) == ["The ••• cycle ••• come from a _____."]
}

test "deleting a card takes its highlight away" {
  tab = open_chapter(text)
  tab.click(word("Rome"))
  tab.click(word("Paris"))
  tab.click(css("#card-0 [aria-label='Delete card']"))
  expect tab.texts(css(".word[data-ink]")) == ["Paris"] and tab.is_visible("1 card")
}

test "a heading that's pulled in has a line to itself, but a wrapped line doesn't" {
  tab = open_chapter("Cells\nThey divide\nby mitosis.")
  tab.click(word("mitosis"))
  expect fronts(tab) == ["Cells They divide by _____."]
  expect tab.count(css(".cards .front br")) == 1
}

test "each item begins its own line, in the chapter and on the card" {
  lines: List<Text> = [
    "Causes:",
    "1. The crown had borrowed far more money than it could ever repay",
    "2. The harvest failed in two years running and bread was very dear",
    "3. New ideas spread",
  ]
  tab = open_chapter(lines.join("\n"))
  expect tab.texts(css("#chapter p")) == lines
  tab.click(word("harvest"))
  expect fronts(tab) == [lines[..3].join(" ").replace("harvest", "_____")]
  expect tab.count(css(".cards .front br")) == 2
}

test "an item has its own line even if its marker is hidden" {
  tab = open_chapter("Bonds:\n1. Oxygen makes two\n2. Carbon makes four\n3. Neon makes none")
  tab.click(word("2"))
  sweep(tab, "two", "Carbon")
  expect tab.count(css("#card-0 .front br")) == 2
  expect tab.count(css("#card-1 .front br")) == 1
  tab.click("Print")
  expect tab.count(css(".back br")) == 4 and tab.count(css(".back mark br")) == 1
}

test "a click on a word leaves its footnote number out" {
  tab = open_chapter("Dominance puzzled Mendel. He named it dominance.2 Others forgot it.3")
  tab.click(word("dominance"))
  expect fronts(tab) == ["••• puzzled Mendel. He named it _____.2"]
  expect answers(tab) == ["dominance"]
}

test "a card has its highlight's color, and a click on it brings that into view" {
  tab = open_chapter("Rome slept.\n\n" + "Time passed.\n\n".repeat(60) + "Paris rose.")
  tab.click(word("Rome"))
  tab.click(word("Paris"))
  expect tab.attribute(word("Paris"), "data-ink") == tab.attribute(css("#card-1"), "data-ink")
  expect tab.attribute(word("Paris"), "data-ink") != tab.attribute(word("Rome"), "data-ink")
  expect tab.bounding_box(word("Rome")).y < 0.0
  tab.click(css("#card-0 .choose"))
  expect tab.bounding_box(word("Rome")).y > 0.0
}

test "a paragraph that opens with a blank begins a new line" {
  tab = open_chapter("Rome fell.\n\nParis rose. Others forgot it.")
  sweep(tab, "Paris", "rose")
  expect fronts(tab) == ["Rome fell. _____. Others forgot it."]
  expect tab.count(css(".cards .front br + .blank")) == 1
}

test "every paragraph begins a line on both sides of a card, whatever it opens with" {
  set_time_limit(120s)
  above = each("Rome fell.\n\n", "Rome fell\n")
  tab = open_chapter("{above}Paris rose as PARIS does.")

  // The paragraph opens with a word, a blank, a hidden repeat, or the middle of a blank.
  for (from, to, front_breaks) in [
    ("rose", "as", 1), ("Paris", "rose", 1), ("PARIS", "PARIS", 1), ("fell", "rose", 0),
  ] {
    sweep(tab, from, to)
    if from != "fell" { tab.click("One more sentence before") }
    tab.click("Print")
    expect tab.count(css(".cell .front br")) == front_breaks
    expect tab.count(css(".cell .back br")) == 1
    tab.click("Highlight")
    tab.click("Delete card")
  }
}

test "the chapter draws three levels of heading, and a page number as none of them" {
  tab = open_chapter("# Rome\n\n7.1.2 Army\n\nPay\n\n214\n\nSoldiers got salt.")
  expect ["h2", "h3", "h4", "p"].map(tag => tab.texts(css("#chapter {tag}")).join("|"))
    == ["# Rome", "7.1.2 Army", "Pay", "214|Soldiers got salt."]
  heights = ["Rome", "Army", "Pay"].map(name => tab.bounding_box(word(name)).height)
  expect heights[0] > heights[1] > heights[2]
}

test "each paragraph has just the highlights that touch it, in their order" {
  paragraphs = Source("Rome\n\nMen ate.\n1. Salt\n2. Oil\n\n").paragraphs
  var highlights = List<Highlight>()
  for from in reverse 0..34 {
    for to in from + 1..=34 {
      highlights.push(Highlight { id: highlights.size, span: Span { from, to } })
    }
  }

  found = by_paragraph(highlights, paragraphs)
  expect paragraphs.size == 4 and found.size == 4
  for paragraph in paragraphs {
    expect found.get(paragraph.span.from)
      == highlights.filter(it => it.span.overlaps(paragraph.span))
  }
}
