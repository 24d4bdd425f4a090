fn outline(text: Str) -> List<Text> {
  source = Source(text)
  source.paragraphs.map(paragraph => {
    words = source.text_in(paragraph.span).replace("\n", " ")
    if paragraph.is_heading {
      "# {words}"
    } else if paragraph.marker is none {
      words
    } else {
      "[{words}]"
    }
  })
}

expect outline("").is_empty() and outline(" \n\n ").is_empty()

test "a blank line or a finished line ends a paragraph" {
  expect outline("\n Cells\n\nAll life has them.\nSome are large.\n\n")
    == ["# Cells", "All life has them.", "Some are large."]
  expect outline("They need:\n- water\n- salt") == ["They need:", "[- water]", "[- salt]"]
}

test "the lines of a PDF are joined, but not its headings" {
  text = """
    The Bastille
    In July the crowd marched across the city of
    Paris to the old fortress, where it met Dr.
    Guillotin.
    """
  expect outline(text) == [
    "# The Bastille",
    "In July the crowd marched across the city of Paris to the old fortress, where it met Dr. Guillotin.",
  ]
}

test "a list is two or more items with no ordinary paragraph between them" {
  expect outline("Powers\n1. Athens\n\n2. Sparta\nAllies\na) Thebes\nb) Argos")
    == ["# Powers", "[1. Athens]", "[2. Sparta]", "# Allies", "[a) Thebes]", "[b) Argos]"]
  expect outline("1. Athens\nShips sailed.\n2. Sparta")
    == ["# 1. Athens", "Ships sailed.", "# 2. Sparta"]
  expect outline("The deputies met at Versailles on April\n2. Nobody came.")
    == ["The deputies met at Versailles on April 2. Nobody came."]
}

fn items_of(text: Str) -> List<Text> {
  source = Source(text)
  source.lists.flat_map(list => list.items.map(item => source.text_in(item.span)))
}

test "an item goes on under its first word, or below a marker that stands alone" {
  expect items_of("• King\n  Louis\n • Bread rose.\n   Wages fell.\n\tParis starved.")
    == ["• King\n  Louis", "• Bread rose.\n   Wages fell."]
  expect items_of("1.\nAthens\n2.\nSparta\nPersia paid.") == ["1.\nAthens", "2.\nSparta"]
}

test "an item that wraps just as a sentence ends goes on, if the numbering does" {
  full = "The crown had borrowed far more money than it could ever repay."
  (one, two) = each(("9.", "10."), ("a)", "b)"))
  expect items_of("{one} {full}\nTaxes rose.\n\n{two} {full}\nParis starved.")
    == ["{one} {full}\nTaxes rose.", "{two} {full}"]
  expect items_of("{two} {full}\nTaxes rose.\n{one} Bread").is_empty()
  expect items_of("{one} {full}\n\nTaxes rose.\n{two} Bread").is_empty()
  expect items_of("{one} {full}\nTaxes rose.\nWages fell.\n{two} Bread").is_empty()
  expect items_of("{one} {full} {full}\nTaxes rose.\n{two} Bread").is_empty()
}

test "a hyphen doesn't join an item to the next, but still joins a lone marked line" {
  expect items_of("Prefixes:\n a. hyper-\nb. hypo-\nc. iso-")
    == ["a. hyper-", "b. hypo-", "c. iso-"]
  expect snapped("Then came COVID-\n19. It spread.", 10, 11) == "COVID-\n19"
}

test "a hyphen still joins a word that's broken inside an item" {
  expect snapped("1. A revo-\nlution\n2. A war", 5, 6) == "revo-\nlution"
}

test "a marker may be two digits and a bracket" {
  expect items_of("10) Athens\n11) Sparta") == ["10) Athens", "11) Sparta"]
}

test "a lone bullet begins a paragraph, even after a comma" {
  expect outline("They need water,\n• and salt") == ["They need water,", "• and salt"]
}

test "other openings aren't markers" {
  opening = each("100. ", "A. ", "ab) ", "(a) ", "1: ", "1.", "1.5 ", "-", "— ")
  expect Source("{opening}Athens\n{opening}Sparta").lists.is_empty()
}

expect outline("Others forgot it.3\n\nSome did not.4 ") == ["Others forgot it.3", "Some did not.4"]

test "a heading is a sentence of its own" {
  source = Source("Cells\n\nThey divide. Some die.")
  expect source.sentences.map(span => source.text_in(span))
    == ["Cells", "They divide.", "Some die."]
}

fn snapped(text: Str, from: Size, to: Size) -> Text? {
  source = Source(text)
  source.snap(Span { from, to }).map(span => source.text_in(span))
}

test "a stroke grows to whole words, and sheds its punctuation" {
  expect snapped("the Estates-General met", 14, 21) == "Estates-General met"
  expect snapped("bread, up 88%. Then", 5, 15) == "up 88%"
  expect snapped("at -40 degrees", 2, 5) == "-40"
  expect snapped("the “Terror”.", 4, 13) == "Terror"
  expect snapped("salt (NaCl).", 5, 12) == "NaCl"
  expect snapped("salt (NaCl).", 0, 12) == "salt (NaCl)"
  expect snapped("bread, - salt", 5, 9) is none
  expect snapped("bread", 7, 9) is none
}

test "each kind of punctuation is shed, and is no highlight by itself" {
  for mark in `. , ; : ! ? … 。 — " ' “ ” ‘ ’ « » ( ) [ ]`.words() {
    expect snapped("{mark}bread{mark}", 0, 7) == "bread"
    expect snapped("bread {mark} salt", 5, 8) is none
  }
}

// Whatever begins or ends a line, an item, a sentence or a word.
const scraps: List<Text> = [
  " ",
  " ",
  "\n",
  "\n",
  "\n\n",
  "\r\n",
  "\n  ",
  "\t",
  "\u{a0}",
  "\u{c}",
  "\n1.",
  "\n2. ",
  "\né) ",
  "\n- ",
  "\n•",
  "-",
  "-\n",
  ".",
  ". ",
  "?",
  "。",
  ",",
  "”",
  "[",
  "]",
  "2",
  "¹",
  "\u{301}",
  "\u{ad}",
  "北",
  "It",
  "cell",
  "Dr",
  "p",
  "The crown had borrowed far more money than it could ever repay",
]

fn without_spaces(text: Str) -> List<Char> { text.char_list().filter(c => not c.is_space()) }

// The proofs are only about calls that return, so this also looks for a panic.
test "the sentences of any jumble, and its paragraphs, add up to its text" (picks: List<u8>) {
  text = picks.map(pick => scraps[pick % scraps.size]).join("")
  source = Source(text)
  for spans in [source.sentences, source.paragraphs.map(paragraph => paragraph.span)] {
    found = spans.flat_map(span => text.char_list()[span.from..span.to])
    expect without_spaces(Text.from_chars(found)) == without_spaces(text)
  }
}
