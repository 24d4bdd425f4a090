import unicode

fn outline(text: Str) -> List<Text> {
  source = Source(text)
  source.paragraphs.map(paragraph => {
    words = source.text_in(paragraph.span).replace("\n", " ")
    if paragraph.is_heading {
      "# {words}"
    } else if paragraph.marker is none {
      words
    } else {
      "[{words}]"
    }
  })
}

expect outline("").is_empty() and outline(" \n\n ").is_empty()

test "a blank line or a finished line ends a paragraph" {
  expect outline("\n Cells\n\nAll life has them.\nSome are large.\n\n")
    == ["# Cells", "All life has them.", "Some are large."]
  expect outline("They need:\n- water\n- salt") == ["They need:", "[- water]", "[- salt]"]
}

test "the lines of a PDF are joined, but not its headings" {
  text = """
    The Bastille
    In July the crowd marched across the city of
    Paris to the old fortress, where it met Dr.
    Guillotin.
    """
  expect outline(text) == [
    "# The Bastille",
    "In July the crowd marched across the city of Paris to the old fortress, where it met Dr. Guillotin.",
  ]
}

test "a list is two or more items with no ordinary paragraph between them" {
  expect outline("Powers\n1. Athens\n\n2. Sparta\nAllies\na) Thebes\nb) Argos")
    == ["# Powers", "[1. Athens]", "[2. Sparta]", "# Allies", "[a) Thebes]", "[b) Argos]"]
  expect outline("1. Athens\nShips sailed.\n2. Sparta")
    == ["# 1. Athens", "Ships sailed.", "# 2. Sparta"]
  expect outline("The deputies met at Versailles on April\n2. Nobody came.")
    == ["The deputies met at Versailles on April 2. Nobody came."]
}

fn items_of(text: Str) -> List<Text> {
  source = Source(text)
  source.lists.flat_map(list => list.items.map(item => source.text_in(item.span)))
}

test "an item goes on under its first word, or below a marker that stands alone" {
  expect items_of("• King\n  Louis\n • Bread rose.\n   Wages fell.\n\tParis starved.")
    == ["• King\n  Louis", "• Bread rose.\n   Wages fell."]
  expect items_of("1.\nAthens\n2.\nSparta\nPersia paid.") == ["1.\nAthens", "2.\nSparta"]
}

test "an item that wraps just as a sentence ends goes on, if the numbering does" {
  full = "The crown had borrowed far more money than it could ever repay."
  (one, two) = each(("9.", "10."), ("a)", "b)"))
  expect items_of("{one} {full}\nTaxes rose.\n\n{two} {full}\nParis starved.")
    == ["{one} {full}\nTaxes rose.", "{two} {full}"]
  expect items_of("{two} {full}\nTaxes rose.\n{one} Bread").is_empty()
  expect items_of("{one} {full}\n\nTaxes rose.\n{two} Bread").is_empty()
  expect items_of("{one} {full}\nTaxes rose.\nWages fell.\n{two} Bread").is_empty()
  expect items_of("{one} {full} {full}\nTaxes rose.\n{two} Bread").is_empty()
}

test "a hyphen doesn't join an item to the next, but still joins a lone marked line" {
  expect items_of("Prefixes:\n a. hyper-\nb. hypo-\nc. iso-")
    == ["a. hyper-", "b. hypo-", "c. iso-"]
  expect snapped("Then came COVID-\n19. It spread.", 10, 11) == "COVID-\n19"
}

test "a hyphen still joins a word that's broken inside an item" {
  expect snapped("1. A revo-\nlution\n2. A war", 5, 6) == "revo-\nlution"
}

test "a marker may be two digits and a bracket" {
  expect items_of("10) Athens\n11) Sparta") == ["10) Athens", "11) Sparta"]
}

test "a lone bullet begins a paragraph, even after a comma" {
  expect outline("They need water,\n• and salt") == ["They need water,", "• and salt"]
}

test "other openings aren't markers" {
  opening = each(
    "100. ",
    "(100) ",
    "A. ",
    "ab) ",
    "xxi. ",
    "Iv. ",
    "iiii. ",
    "(a. ",
    "[a] ",
    "() ",
    "(a)",
    "1: ",
    "1.",
    "1.5 ",
    "-",
    "— ",
  )
  expect Source("{opening}Athens\n{opening}Sparta").lists.is_empty()
}

test "any label and the next make a list, in either case and in each form" {
  for labels in [
    "0 1 2",
    "9 10",
    "98 99",
    "a b c d e f g h i j k l m n o p q r s t u v w x y z",
    "α β γ",
    "i ii iii iv v vi vii viii ix x xi xii xiii xiv xv xvi xvii xviii xix xx",
  ] {
    for cased in [unicode.lower(labels), unicode.upper(labels)] {
      for form in ["#. Athens", "#) Athens", "(#) Athens"] {
        items = cased.words().list().map(label => form.replace("#", label))
        for at in 1..items.size {
          expect items_of("{items[at - 1]}\n{items[at]}") == items[at - 1..=at]
        }
      }
    }
  }
}

test "the label before or after a lone capital may be anywhere in its list, but not in another" {
  nested = "I. Greece\nA. Athens\n1. Ships\n2. Walls\nB. Sparta\nII. Persia"
  expect items_of(nested).join("|") == nested.replace("\n", "|")
  expect items_of("A. Lincoln won.\nb. Grant won.").is_empty()
  expect items_of("A. Athens\nB. Sparta\n\nSo.\n\nC. Darwin wrote.\nG. Mendel read.")
    == ["A. Athens", "B. Sparta"]

  // Once "J." is known for an initial, its paragraph divides "A." from "B.".
  expect items_of("1. Ships\nA. Smith wrote.\nJ. Bach played.\nB. Franklin read.\n2. Walls")
    .is_empty()
}

type Rows = List<u8> where it.size <= 8

test "a line that opens with an initial is read as one that opens with a title" (picks: Rows) {
  rows: List<Text> = [
    "",
    "• Athens",
    "Wages fell.",
    "# Bach",
    "# Bach had borrowed far more money than he could ever hope to repay.",
    "1. The crown had borrowed far more money than it could ever repay.",
    "2. Sparta",
    "A. The crown had borrowed far more money than it could ever repay to",
    "B. Thebes",
  ]
  text = picks.map(pick => rows[pick % rows.size]).join("\n")
  expect outline(text.replace("#", "J.")).map(it => it.replace("J.", "Dr."))
    == outline(text.replace("#", "Dr."))
}

test "a hyphen joins a word to a lone capital on the next line, unless that begins an item" {
  nested = "A. hyper-\nB. hypo-\n(i) sub-\nii. infra-\nC. iso-"
  expect items_of(nested).join("|") == nested.replace("\n", "|")
  expect snapped("Take vitamin- \nC. It helps.", 5, 6) == "vitamin- \nC"
  expect snapped("A. Take vitamin-\nD. It helps.\nB. Rest", 8, 9) == "vitamin-\nD"
}

test "a small Roman numeral is no sign that the line above it was wrapped" {
  expect items_of(
    "i. The crown had borrowed far too much\nii. The harvest failed two years running\nParis rose, and the crowd marched across the city to the old fortress."
  ) == ["i. The crown had borrowed far too much", "ii. The harvest failed two years running"]
}

expect outline("Others forgot it.3\n\nSome did not.4 ") == ["Others forgot it.3", "Some did not.4"]

test "a heading is a sentence of its own" {
  source = Source("Cells\n\nThey divide. Some die.")
  expect source.sentences.map(span => source.text_in(span))
    == ["Cells", "They divide.", "Some die."]
}

fn snapped(text: Str, from: Size, to: Size) -> Text? {
  source = Source(text)
  source.snap(Span { from, to }).map(span => source.text_in(span))
}

test "a stroke grows to whole words, and sheds its punctuation" {
  expect snapped("the Estates-General met", 14, 21) == "Estates-General met"
  expect snapped("bread, up 88%. Then", 5, 15) == "up 88%"
  expect snapped("at -40 degrees", 2, 5) == "-40"
  expect snapped("the “Terror”.", 4, 13) == "Terror"
  expect snapped("salt (NaCl).", 5, 12) == "NaCl"
  expect snapped("salt (NaCl).", 0, 12) == "salt (NaCl)"
  expect snapped("bread, - salt", 5, 9) is none
  expect snapped("bread", 7, 9) is none
}

test "each kind of punctuation is shed, and is no highlight by itself" {
  for mark in `. , ; : ! ? … 。 — " ' “ ” ‘ ’ « » ( ) [ ]`.words() {
    expect snapped("{mark}bread{mark}", 0, 7) == "bread"
    expect snapped("bread {mark} salt", 5, 8) is none
  }
}

// Whatever begins or ends a line, an item, a sentence or a word.
const scraps: List<Text> = [
  " ",
  " ",
  "\n",
  "\n",
  "\n\n",
  "\r\n",
  "\n  ",
  "\t",
  "\u{a0}",
  "\u{c}",
  "\n1.",
  "\n2. ",
  "\né) ",
  "\n- ",
  "\n•",
  "-",
  "-\n",
  ".",
  ". ",
  "?",
  "。",
  ",",
  "”",
  "[",
  "]",
  "2",
  "¹",
  "\u{301}",
  "\u{ad}",
  "北",
  "It",
  "cell",
  "Dr",
  "p",
  "The crown had borrowed far more money than it could ever repay",
]

fn without_spaces(text: Str) -> List<Char> { text.char_list().filter(c => not c.is_space()) }

// The proofs are only about calls that return, so this also looks for a panic.
test "the sentences and page numbers of any jumble, and its paragraphs, add up to its text" (
  picks: List<u8>,
) {
  text = picks.map(pick => scraps[pick % scraps.size]).join("")
  source = Source(text)
  for spans in [source.segments, source.paragraphs.map(paragraph => paragraph.span)] {
    found = spans.flat_map(span => text.char_list()[span.from..span.to])
    expect without_spaces(Text.from_chars(found)) == without_spaces(text)
  }

  for segment in source.segments.filter(it => not source.sentences.has(it)) {
    number = source.text_in(segment)
    expect number is "2" | "22" | "222" and text.lines().any(line => unicode.trim(line) == number)
  }
}

// Sets some words in a column. A long word at a line's end may be broken with a hyphen.
fn typeset(text: Str, width: Int, breaks_words: Bool) -> List<Text> {
  var lines = List<Text>(), line = ""
  for word in text.words() {
    if line == "" {
      line = word
    } else if line.size + 1 + word.size <= width {
      line = "{line} {word}"
    } else if breaks_words and word.size > 6 {
      lines.push("{line} {word[..3]}-")
      line = word[3..]
    } else {
      lines.push(line)
      line = word
    }
  }

  lines + [line]
}

test "a column of any width has the same sentences, with broken words, a caption or a page break" {
  sentences: List<Text> = [
    "The deputies who led the early revolution met in June and were locked out by King Louis XVI, who feared the power of the Third Estate.",
    "They gathered on a tennis court near the palace at Versailles, where Bailly read the oath that bound them to give France a constitution in 1789.",
  ]
  caption =
    "This long caption runs across both columns of the page, as those in a textbook often do."
  for width in 40..=90 {
    for breaks_words in [false, true] {
      lines = typeset(sentences.join(" "), width, breaks_words)
      can_turn_page = lines[1][0] is 'a'..='z' and not lines[0].ends_with("-")
      for gap in ["\n", if can_turn_page { "\n\n" } else { "\n" }] {
        for ending in ["", "\n\n{caption}"] {
          source = Source("The Oath\n{lines[0]}{gap}{lines[1..].join("\n")}{ending}")
          found = source.sentences.map(
            span => source.text_in(span).replace("-\n", "").words().list().join(" ")
          )
          expect found.first_items(3) == ["The Oath", sentences[0], sentences[1]]
        }
      }
    }
  }
}

test "a page number below a hyphen is no part of that word" {
  expect items_of("a. hyper-\n214\nb. hypo-") == ["a. hyper-", "b. hypo-"]
  text = "The deputies who met in June led the early revo-\n214\nlution."
  expect Source(text).sentences.size == 1 and snapped(text, 49, 50) == "214"
}

const upper_lines: List<Text> = [
  "Cells",
  "They need water,",
  "They rest.",
  "A neuron that is at rest holds its membrane at a potential of about",
  "A neuron that is at rest holds its membrane at the same potential.",
  "1. A neuron that is at rest holds its membrane at a potential of",
  "Ions\n\n1. A neuron that is at rest holds its membrane at the same potential.",
]

const lower_lines: List<Text> = [
  "70 mV or so.",
  "the same.",
  "Escherichia coli",
  "It rests.\n2. Signals",
  "less.\n2. Signals",
  "or so, when it has been left alone by all of its neighbors in the\nBrain.",
]

fn without_signs(text: Str) -> Text {
  Text.from_chars(text.char_list().filter(c => c is not ('-' | '–' | '*' | ' ')))
}

test "a line wraps onto one that opens with a sign just as it would without that" {
  for upper in upper_lines {
    for lower in lower_lines {
      for gap in ["\n", "\n  ", "\n\n", "\n214\n", "\n\n214\n\n"] {
        plain = Source("{upper}{gap}{lower}")
        for sign in ["-", "–", "*", "**", "- ", "– ", "* ", "– *"] {
          signed = Source("{upper}{gap}{sign}{lower}")

          // Beside another marked line, a sign with a space after it begins an item.
          if sign.has(' ') and (upper.has('1') or lower.has('2')) { continue }
          expect signed.paragraphs.map(it => without_signs(signed.text_in(it.span)))
            == plain.paragraphs.map(it => without_signs(plain.text_in(it.span)))
        }
      }
    }
  }
}

test "it doesn't wrap onto an item, a divider, or a line that opens with its own sign" {
  full = "the crown had borrowed far more money than it could ever hope to"
  sign = each("-", "–", "*")
  for gap in ["\n", "\n\n"] {
    expect outline("{full}{gap}{sign} pay\n{sign} owe").size == 3
    expect outline("1. {full}{gap}{sign} pay").size == 2
    expect outline("{sign}{full}{gap}{sign}pay").size == 2
    expect outline("{full}{gap}{sign} {sign} {sign}\npay").first() == full
  }

  other = if sign == "*" { "-" } else { "*" }
  expect outline("{other}{full}\n{sign}pay").size == 1
}

test "a line that wraps onto a sign shows how wide its column is" {
  caption = "This long caption runs across both columns of the page, as those in a textbook do."
  text = "Cells that are in the gut make use of the\n*lac* operon, as was shown in Paris by\nMonod."
  expect outline("{text}\n\n{caption}") == [text.replace("\n", " "), caption]
}
