import test_tabs { BrowserTab, css, open_tab, role, wait }
import ./helpers { respiration }
import ./steps { edit_text, open_chapter, set_level, word }

with test_tabs

const picker = "Section to study"

fn open_deck() -> BrowserTab {
  tab = open_chapter(respiration, title: "Biology")
  for name in ["energy", "cytoplasm", "one", "two"] { tab.click(word(name)) }
  tab.click("Link")
  tab.click(word("NADH"))
  tab
}

fn choices(tab: BrowserTab) -> List<Text> {
  tab.click(picker)
  found = tab.texts(role(:option))
  tab.press("escape")
  found
}

fn choose_section(tab: BrowserTab, choice: Str) {
  tab.click(picker)
  tab.click(role(:option, choice))
}

fn printed_answers(tab: BrowserTab) -> List<Text> {
  tab.click("Print")
  tab.texts(css(".cell .answer-list"))
}

test "practice and print have just the chosen section's cards, until it has none" {
  set_time_limit(120s)
  tab = open_deck()
  tab.click("Practice")
  expect choices(tab) == [
    "Whole chapter 4 cards",
    "7.1 Glycolysis 2 cards",
    "Products 1 card",
    "7.2 The Krebs Cycle 2 cards",
    "Products 2 cards",
  ]

  choose_section(tab, "Products 1 card")
  tab.click("Show answer")
  expect tab.texts(css(".answer-list")) == ["two NADH"]
  tab.click("I knew it")
  expect tab.is_visible("You knew 1 of 1 on the first try.")
  expect printed_answers(tab) == ["two NADH"] and tab.count(css(".cell .blank")) == 2
  expect tab.texts(css(".total")) == ["1 card on 1 page"]

  tab.click("Highlight")
  tab.click(css(".selected [aria-label='Delete card']"))
  expect printed_answers(tab) == ["energy", "cytoplasm", "one"]
  expect choices(tab) == [
    "Whole chapter 3 cards",
    "7.1 Glycolysis 1 card",
    "7.2 The Krebs Cycle 1 card",
    "Products 1 card",
  ]
  tab.click("Highlight")
  tab.click("Undo")
  expect printed_answers(tab).size == 4
}

test "changing the choice begins a new round, and keeping it doesn't" {
  set_time_limit(120s)
  tab = open_deck()
  tab.click("Practice")
  for (choice, progress) in [
    ("Whole chapter 4 cards", "1 of 4 known"),
    ("7.2 The Krebs Cycle 2 cards", "0 of 2 known"),
    ("Products 2 cards", "0 of 2 known"),
    ("Whole chapter 4 cards", "0 of 4 known"),
  ] {
    tab.click("Show answer")
    tab.click("I knew it")
    tab.click("Show answer")
    choose_section(tab, choice)
    expect tab.texts(css(".progress")) == [progress] and tab.is_focused(picker)
    if progress.starts_with("1") { tab.click("Ask me again") }
  }
}

test "the choice goes back to the whole chapter when its text or its section goes" {
  set_time_limit(120s)
  event = each("reload", "edit", "switch", "unmake")
  tab = open_deck()
  tab.click("Print")
  choose_section(tab, "7.1 Glycolysis 2 cards")
  tab.click("Highlight")
  match event {
    "reload" => tab.reload()
    "edit" => edit_text(tab, "{respiration} So.")
    "switch" => for step in [
      css("#chapters"), "New chapter", "Try a sample", css("#chapters"),
      role(:menuitemradio, "Biology"),
    ] {
      tab.click(step)
    }
    else => {
      set_level(tab, respiration, "7.1", "Not a heading")
      tab.click("Undo")
    }
  }

  expect printed_answers(tab).size == 4 and tab.texts(css("#section")) == ["Whole chapter 4 cards"]
}

test "it stays through a new title, a new card or a new level" {
  set_time_limit(120s)
  tab = open_deck()
  tab.click("Print")
  choose_section(tab, "7.1 Glycolysis 2 cards")
  for step in ["Highlight", word("heat"), css("#chapters"), "Edit title or text"] {
    tab.click(step)
  }

  tab.type("Title (optional)", "Cells")
  tab.click("Save")
  expect printed_answers(tab) == ["cytoplasm", "two NADH", "heat"]
  tab.click("Highlight")
  set_level(tab, respiration, "7.1", "Level 3")
  expect printed_answers(tab) == ["cytoplasm"]
}

test "a round begins again if another tab deletes its section's last card" {
  first = open_deck()
  first.click("Practice")
  choose_section(first, "Products 1 card")
  second = open_tab("/")
  second.click(css("#card-3 [aria-label='Delete card']"))
  wait(1s)
  expect first.texts(css(".progress")) == ["0 of 3 known"]
}

test "no choice shows until a section has a card" {
  tab = open_chapter(respiration)
  for (name, pickers) in [("energy", 0), ("heat", 1)] {
    tab.click(word(name))
    for mode in ["Practice", "Print"] {
      tab.click(mode)
      expect tab.count(css("#section")) == pickers
    }

    tab.click("Highlight")
  }
}

test "the choices are an outline, which fits a phone however long a heading is" {
  long = "The army and the people of Rome in the days of the kings"
  tab = open_chapter(
    "# {long}\n\n## Army\n\nPay\n\nMen got salt.\n\n# Law\n\nCodes\n\nIt had tables."
  )
  tab.resize(390, 800)
  for step in [word("salt"), word("tables"), "Practice", picker] { tab.click(step) }
  starts = tab.bounding_boxes(css("[role=option] .name")).map(box => box.x)
  expect starts.map(x => ((x - starts[0]) / 16.0).round()) == [0.0, 1.0, 2.0, 3.0, 1.0, 2.0]
  list = tab.bounding_box(css("[role=listbox]"))
  expect list.x >= 0.0 and list.x + list.width <= 390.0
  expect not tab.overflows_horizontally(css("[role=listbox]"))
  tab.click(role(:option, "{long} 1 card"))
  for mode in ["Practice", "Print"] {
    tab.click(mode)
    expect not tab.overflows_horizontally(css("html, .practice, .print-view"))
  }
}

test "the counts line up, whichever row has the tick" {
  set_time_limit(120s)
  tab = open_deck()
  tab.resize(each(1280, 390), 800)
  for (mode, choice) in [("Practice", "Products 1 card"), ("Print", "Whole chapter 4 cards")] {
    tab.click(mode)
    tab.click(picker)
    ends = tab.bounding_boxes(css("[role=option] .count")).map(box => box.x + box.width)
    expect ends.size == 5 and ends.all(end => (end - ends[0]).abs() < 0.5)
    tab.click(role(:option, choice))
  }
}
