import test_tabs { BrowserTab, css }
import ./steps { open_chapter, word }

with test_tabs

// Card n has the answer Wn, and `filler` times n more words.
fn open_deck(cards: Int, filler: Str = "", title: Str = "Deck") -> BrowserTab {
  tab = open_chapter(
    List.filled_by(cards, n => "W{n} is S{n}{filler.repeat(n)}.").join(" "),
    title: title,
  )
  for n in reverse 0..cards { tab.click(word("W{n}")) }
  tab.click("Print")
  tab
}

test "a folded deck has each front beside its back" {
  tab = open_deck(5)
  expect tab.texts(css(".total")) == ["5 cards on 2 pages"]
  expect tab.texts(css(".page:nth-child(1) .answer-list")) == ["W0", "W1", "W2", "W3"]
  expect tab.texts(css(".page:nth-child(2) .cell"))
    == ["Deck _____ is S4. Card 5 of 5", "W4 W4 is S4. Card 5 of 5"]
}

test "a double-sided deck has each back behind its front" {
  tab = open_deck(3)
  tab.click("Double-sided")
  expect tab.texts(css(".total")) == ["3 cards on 2 pages"]
  tab.set_printing(true)
  pages = tab.bounding_boxes(css(".page"))
  for n in 0..3 {
    front = tab.bounding_box(css(".front", showing: "S{n}"))
    back = tab.bounding_box(css(".back", showing: "S{n}"))
    expect ((front.y - pages[0].y) - (back.y - pages[1].y)).abs() < 1.0
    expect (front.x - (pages[1].width - back.x - back.width)).abs() < 1.0
  }
}

test "no card outgrows its slot, and one that would is printed larger" {
  tab = open_deck(
    8,
    filler: " and then the members of the National Assembly met again at the royal palace, in the long summer of 1789",
  )
  expect tab.is_visible("2 long cards are printed larger, at the end.")
  expect tab.texts(css(".total")) == ["8 cards on 4 pages"] and tab.count(css(".page")) == 4
  tab.click("Double-sided")
  expect tab.texts(css(".total")) == ["8 cards on 6 pages"] and tab.count(css(".page")) == 6
  expect tab.texts(css(".one-card .answer-list")) == ["W6", "W7"]
  tab.set_printing(true)
  slot_pixels = 60.0 * 96.0 / 25.4
  for cell in tab.bounding_boxes(css(".grid:not(.one-card) .cell")) {
    expect (cell.height - slot_pixels).abs() < 1.0
  }
}

test "the browser's own Print command prints just the deck" {
  tab = open_chapter("Paris rose. Rome slept.")
  tab.click(word("Paris"))
  tab.set_printing(true)
  expect tab.texts(css(".app")) == ["_____ rose. Card 1 of 1 Paris Paris rose. Card 1 of 1"]
}

test "with no cards, there's a way back to the chapter" {
  tab = open_chapter("Paris rose.")
  tab.click("Print")
  tab.click("Highlight something")
  expect tab.is_visible(word("Paris"))
}

// A card that grows pushes down those below it, on just one side of the sheet.
fn expect_no_card_to_grow(filler: Str) {
  tab = open_deck(16, filler: filler, title: "")
  tab.click("Double-sided")
  tab.set_printing(true)
  cells = tab.bounding_boxes(css(".grid:not(.one-card) .cell"))
  expect cells.size >= 16
  for cell in cells { expect (cell.height * 25.4 / 96.0).round() == 60.0 }
}

test "a card of long words doesn't outgrow its slot" {
  set_time_limit(120s)
  expect_no_card_to_grow(" ammonium homogeneous hemoglobin")
}

test "nor does a card of any other shape of text" {
  set_time_limit(120s)
  expect_no_card_to_grow(
    each(
      " Жизнь общества международных отношений",
      " 1789—1799 → 50% —",
      " electroencephalographically",
      " WOMEN MAMMAL",
      " 北京很大",
    )
  )
}

test "nor does a card that has long headings" {
  set_time_limit(120s)
  name = "Homogeneous compounds of ammonium and hemoglobin in women"
  cards = List.filled_by(16, n => "W{n} is S{n}{" and then the members met".repeat(n)}.").join(" ")
  tab = open_chapter("# {name}\n\n## {name}\n\n{name}\n\n{cards}")
  for n in 0..16 { tab.click(word("W{n}")) }
  tab.click("Print")
  tab.set_printing(true)
  expect tab.count(css(".cell .headings")) == 32
  heights = tab.bounding_boxes(css(".cell")).map(cell => (cell.height * 25.4 / 96.0).round())
  expect heights[..16] == List.filled(16, 60.0)
  expect tab.bounding_boxes(css(".grid")).all(grid => grid.height * 25.4 / 96.0 < 240.5)
}

test "nor does a card with a dotted line below each of many parents" {
  set_time_limit(120s)
  bullets = ["•", "◦", "▪", "●", "○", "■", "□", "◆"]
  lines = List.filled_by(8, n => "{bullets[n]} Ann\n{bullets[n]} Bo\n{bullets[n]} Old W{n}")
  tab = open_chapter("Foes:\n{lines.join("\n")}", title: each("", "Rome"))
  for n in 0..8 { tab.click(word("W{n}")) }
  tab.click("Print")
  tab.click("Double-sided")
  tab.set_printing(true)
  cells = tab.bounding_boxes(css(".grid:not(.one-card) .cell"))
  expect cells.size >= 10
  for cell in cells { expect (cell.height * 25.4 / 96.0 - 60.0).abs() < 0.1 }
}
