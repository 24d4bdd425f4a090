import test_tabs { BrowserTab, css }
import ./steps { answers, edit_text, open_chapter, word }

with test_tabs

const chapter: Str = """
  Cells need energy.

  7.1 Glycolysis

  The pathway runs in the cytoplasm. It yields pyruvate.

  7.2 The Krebs Cycle

  Each turn yields NADH. Citrate is made first.
  """

const five_cards: List<Text> = [
  "energy: Card 1 of 5",
  "cytoplasm: Card 2 of 5",
  "pyruvate: Card 3 of 5",
  "NADH: Card 4 of 5",
  "Citrate: Card 5 of 5",
]

fn open_deck() -> BrowserTab {
  tab = open_chapter(chapter)
  for name in ["NADH", "energy", "Citrate", "pyruvate", "cytoplasm"] { tab.click(word(name)) }
  tab
}

fn link_energy_with_nadh(tab: BrowserTab) {
  for step in [word("energy"), "Link", word("NADH")] { tab.click(step) }
}

// The answers and the label of each card beside the chapter.
fn listed(tab: BrowserTab) -> List<Text> {
  (names, labels) = (answers(tab), tab.texts(css(".cards .card-label")))
  List.filled_by(names.size, i => "{names[i]}: {labels[i]}")
}

test "cards are numbered in the chapter's order, and are the same after a reload" {
  tab = open_deck()
  expect listed(tab) == five_cards
  tab.reload()
  expect listed(tab) == five_cards
}

test "a chapter's only card is the first of one" {
  tab = open_chapter("Soldiers got salt.")
  tab.click(word("salt"))
  expect listed(tab) == ["salt: Card 1 of 1"]
}

test "on a phone, each label is whole, in its card's corner and below all else" {
  tab = open_deck()
  tab.resize(390, 800)
  expect listed(tab) == five_cards
  expect not tab.overflows_horizontally(css("html, .cards, .card-label"))
  for id in 0..5 {
    card = tab.bounding_box(css("#card-{id}"))
    label = tab.bounding_box(css("#card-{id} .card-label"))
    expect (card.y + card.height - label.y - label.height).abs() < 1.0
    expect label.x + label.width <= 390.0
    others = tab.bounding_boxes(css("#card-{id} :is(button, li, input, .stepper, .note)"))
    expect others.size >= 3 and others.all(box => box.y + box.height <= label.y)
  }
}

test "neither side has a label in practice" {
  tab = open_deck()
  expect tab.screen().contains("Card 1 of 5")
  for step in ["Practice", "Show answer"] {
    tab.click(step)
    expect tab.count(css(".question .face")) == 1 and not tab.screen().contains("Card ")
  }
}

test "the numbers follow a deleted card, and Undo" {
  tab = open_deck()
  tab.click(css(".selected [aria-label='Delete card']"))
  expect listed(tab)
    == ["energy: Card 1 of 4", "pyruvate: Card 2 of 4", "NADH: Card 3 of 4", "Citrate: Card 4 of 4"]
  tab.click("Undo")
  expect listed(tab) == five_cards
}

test "they follow linking and unlinking" {
  tab = open_deck()
  link_energy_with_nadh(tab)
  expect listed(tab) == [
    "energy NADH: Card 1 of 4",
    "cytoplasm: Card 2 of 4",
    "pyruvate: Card 3 of 4",
    "Citrate: Card 4 of 4",
  ]
  tab.click("Unlink “energy”")
  expect listed(tab) == five_cards
}

test "they follow an edit that moves one card and drops another" {
  tab = open_deck()
  edit_text(
    tab,
    chapter.replace("Cells need energy.", "Citrate is made first.").cut_text(" Citrate").0,
  )
  expect listed(tab) == [
    "Citrate: Card 1 of 4",
    "cytoplasm: Card 2 of 4",
    "pyruvate: Card 3 of 4",
    "NADH: Card 4 of 4",
  ]
  tab.click("Undo")
  expect listed(tab) == five_cards
}
