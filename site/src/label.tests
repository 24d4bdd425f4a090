import test_tabs { BrowserTab, css, role }
import ./steps { answers, edit_text, open_chapter, word }

with test_tabs

const chapter: Str = """
  Cells need energy.

  7.1 Glycolysis

  The pathway runs in the cytoplasm. It yields pyruvate.

  7.2 The Krebs Cycle

  Each turn yields NADH. Citrate is made first.
  """

const five_cards: List<Text> = [
  "energy: Card 1 of 5",
  "cytoplasm: Card 2 of 5",
  "pyruvate: Card 3 of 5",
  "NADH: Card 4 of 5",
  "Citrate: Card 5 of 5",
]

fn open_deck() -> BrowserTab {
  tab = open_chapter(chapter)
  for name in ["NADH", "energy", "Citrate", "pyruvate", "cytoplasm"] { tab.click(word(name)) }
  tab
}

fn link_energy_with_nadh(tab: BrowserTab) {
  for step in [word("energy"), "Link", word("NADH")] { tab.click(step) }
}

// The answers and the label of each card beside the chapter.
fn listed(tab: BrowserTab) -> List<Text> {
  (names, labels) = (answers(tab), tab.texts(css(".cards .card-label")))
  List.filled_by(names.size, i => "{names[i]}: {labels[i]}")
}

// The labels of the printed sides that match a selector, in the order of their slots.
fn printed_labels(tab: BrowserTab, sides: Str) -> List<Text> {
  tab.texts(css(".pages {sides} .card-label"))
}

fn print_krebs_cycle(tab: BrowserTab) {
  for step in ["Print", "Section to study", role(:option, "7.2 The Krebs Cycle 2 cards")] {
    tab.click(step)
  }
}

test "cards are numbered in the chapter's order, and are the same after a reload" {
  tab = open_deck()
  expect listed(tab) == five_cards
  tab.reload()
  expect listed(tab) == five_cards
}

test "a chapter's only card is the first of one" {
  tab = open_chapter("Soldiers got salt.")
  tab.click(word("salt"))
  expect listed(tab) == ["salt: Card 1 of 1"]
}

test "on a phone, each label is whole, in its card's corner and below all else" {
  tab = open_deck()
  tab.resize(390, 800)
  expect listed(tab) == five_cards
  expect not tab.overflows_horizontally(css("html, .cards, .card-label"))
  for id in 0..5 {
    card = tab.bounding_box(css("#card-{id}"))
    label = tab.bounding_box(css("#card-{id} .card-label"))
    expect (card.y + card.height - label.y - label.height).abs() < 1.0
    expect label.x + label.width <= 390.0
    others = tab.bounding_boxes(css("#card-{id} :is(button, li, input, .stepper, .note)"))
    expect others.size >= 3 and others.all(box => box.y + box.height <= label.y)
  }
}

test "neither side has a label in practice" {
  tab = open_deck()
  expect tab.screen().contains("Card 1 of 5")
  for step in ["Practice", "Show answer"] {
    tab.click(step)
    expect tab.count(css(".question .face")) == 1 and not tab.screen().contains("Card ")
  }
}

test "the numbers follow a deleted card, and Undo" {
  tab = open_deck()
  tab.click(css(".selected [aria-label='Delete card']"))
  expect listed(tab)
    == ["energy: Card 1 of 4", "pyruvate: Card 2 of 4", "NADH: Card 3 of 4", "Citrate: Card 4 of 4"]
  tab.click("Undo")
  expect listed(tab) == five_cards
}

test "they follow linking and unlinking" {
  tab = open_deck()
  link_energy_with_nadh(tab)
  expect listed(tab) == [
    "energy NADH: Card 1 of 4",
    "cytoplasm: Card 2 of 4",
    "pyruvate: Card 3 of 4",
    "Citrate: Card 4 of 4",
  ]
  tab.click("Unlink “energy”")
  expect listed(tab) == five_cards
}

test "they follow an edit that moves one card and drops another" {
  tab = open_deck()
  edit_text(
    tab,
    chapter.replace("Cells need energy.", "Citrate is made first.").cut_text(" Citrate").0,
  )
  expect listed(tab) == [
    "Citrate: Card 1 of 4",
    "cytoplasm: Card 2 of 4",
    "pyruvate: Card 3 of 4",
    "NADH: Card 4 of 4",
  ]
  tab.click("Undo")
  expect listed(tab) == five_cards
}

test "both sides are labeled in both layouts, and an empty slot isn't" {
  tab = open_deck()
  tab.click("Print")
  expect printed_labels(tab, ".cell") == [1, 1, 2, 2, 3, 3, 4, 4, 5, 5].map(n => "Card {n} of 5")
  expect tab.texts(css(".cell"))[4..6] == [
    "7.1 Glycolysis The pathway runs in the cytoplasm. It yields _____. Card 3 of 5",
    "pyruvate 7.1 Glycolysis The pathway runs in the cytoplasm. It yields pyruvate. Card 3 of 5",
  ]

  tab.click("Double-sided")
  expect printed_labels(tab, ".page:nth-child(1)") == [1, 2, 3, 4, 5].map(n => "Card {n} of 5")
  expect printed_labels(tab, ".page:nth-child(2)") == [2, 1, 4, 3, 5].map(n => "Card {n} of 5")
  expect tab.count(css(".spare")) == 6 and tab.count(css(".spare *")) == 0
}

test "a section's cards keep their numbers" {
  tab = open_deck()
  print_krebs_cycle(tab)
  expect printed_labels(tab, ".front") == ["Card 4 of 5", "Card 5 of 5"]
  expect printed_labels(tab, ".back") == ["Card 4 of 5", "Card 5 of 5"]
  tab.click("Double-sided")
  expect printed_labels(tab, ".cell")
    == ["Card 4 of 5", "Card 5 of 5", "Card 5 of 5", "Card 4 of 5"]
}

test "so does a linked card that begins outside the section" {
  tab = open_deck()
  link_energy_with_nadh(tab)
  print_krebs_cycle(tab)
  expect printed_labels(tab, ".front") == ["Card 1 of 4", "Card 4 of 4"]
}

test "so does a long card that's printed at the end" {
  tab = open_chapter(
    "Rome grew. Its army marched {"on and ".repeat(150)}on to Gaul. Trade followed."
  )
  for step in [word("Rome"), word("Gaul"), word("Trade"), "Print"] { tab.click(step) }
  expect printed_labels(tab, ".cell") == [1, 1, 3, 3, 2, 2].map(n => "Card {n} of 3")
  expect tab.texts(css(".page:last-child .answer-list")) == ["Gaul"]
  tab.click("Double-sided")
  expect printed_labels(tab, ".cell") == [1, 3, 3, 1, 2, 2].map(n => "Card {n} of 3")
  expect printed_labels(tab, ".one-card") == ["Card 2 of 3", "Card 2 of 3"]
}

test "a printed label is at the bottom of its side, and below all else" {
  set_time_limit(120s)
  sentences = [0, 20, 60, 150].map(n => "We went {"on and ".repeat(n)}on to W{n}.")
  tab = open_chapter(sentences.join(" "), title: "Rome")
  for n in [0, 20, 60, 150] { tab.click(word("W{n}")) }
  for layout in ["Fold in half", "Double-sided"] {
    tab.click("Print")
    tab.click(layout)
    tab.set_printing(true)
    cells = tab.bounding_boxes(css(".cell"))
    labels = tab.bounding_boxes(css(".cell .card-label"))
    words = tab.bounding_boxes(css(".cell :is(.body, .source)"))
    expect cells.size == 8 and labels.size == 8
    for i, label in labels {
      expect words[i].y + words[i].height <= label.y
      expect 5.0 < cells[i].y + cells[i].height - label.y - label.height < 20.0
    }

    tab.set_printing(false)
  }
}

test "a printed front's label hides its own card's answer, and nothing else" {
  tab = open_chapter("Play a card. Flies have 2 wings. Dogs have 4 legs. Cats have 1 tail.")
  for name in ["card", "2", "4", "1"] { tab.click(word(name)) }
  expect tab.count(css(".note")) == 0
  tab.click(word("2"))
  expect tab.texts(css(".note")) == ["The printed front hides the answer in its label as •••."]
  expect listed(tab) == ["card: Card 1 of 4", "2: Card 2 of 4", "4: Card 3 of 4", "1: Card 4 of 4"]
  expect tab.count(css(".cards .front .card-label")) == 0

  tab.click("Print")
  for layout in ["Fold in half", "Double-sided"] {
    tab.click(layout)
    expect printed_labels(tab, ".front")
      == ["••• 1 of 4", "Card ••• of 4", "Card 3 of •••", "Card 4 of 4"]
    expect printed_labels(tab, ".back").sorted() == [1, 2, 3, 4].map(n => "Card {n} of 4")
  }
}
