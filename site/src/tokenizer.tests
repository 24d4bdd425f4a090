import ./tokens { text_of }

fn cut_up(text: Str) -> Text { tokenize(text).map(token => token.text).join("|") }

expect tokenize("").is_empty()
expect cut_up("In 1789,  Paris rose.") == "In| |1789|,|  |Paris| |rose|."
expect tokenize("a, ").map(token => token.kind) == [:word, :symbol, :space]

test "punctuation inside a word doesn't split it" {
  word = each(
    "don't",
    "king’s",
    "Estates-General",
    "1,000.5",
    "10:30",
    "U.S",
    "revo-\nlution",
    "cafe\u{301}s",
    "co\u{ad}operate",
    "co\u{ad}\noperate",
    "well\u{2010}known",
    "well\u{2011}known",
    "Hawai‘i",
    "snake_case",
    "Sieyès",
    "λόγος",
  )
  expect cut_up("({word})") == "(|{word}|)"
}

test "punctuation between words does" {
  expect cut_up("1789–1799") == "1789|–|1799"
  expect cut_up("bread,salt") == "bread|,|salt"
  expect cut_up("1789,bread:3") == "1789|,|bread|:|3"
  expect cut_up("'no'--never") == "'|no|'|-|-|never"
}

test "a footnote number is a word of its own" {
  word = each("dominance", "Mendel’s", "H2O", "1790s", "Mexi-\nco")
  expect cut_up("{word}.2 {word}.123") == "{word}|.|2| |{word}|.|123"
}

test "other digits after a period stay in their word" {
  word = each(
    "7.4",
    "1789.12",
    "v2.0",
    "p.12",
    "U.S.3",
    "Fig.2",
    "approx.40",
    "p.12-p.14",
    "file.1234",
    "file.2b",
  )
  expect cut_up("{word} ") == "{word}| "
}

test "each Chinese or Japanese character is a word" {
  expect cut_up("北京ABC。") == "北|京|ABC|。"
  expect cut_up("すし𠮷𠮷") == "す|し|𠮷|𠮷"
}

test "any text can be put together again" (text: Text) { expect text_of(tokenize(text)) == text }

test "a word is whole however its line is broken, but not across a space or a blank line" {
  for hyphen in ["-", "\u{ad}", "\u{2010}"] {
    for trailing in ["", " ", "\r", " \t"] {
      for indent in ["", "   ", "\t"] {
        expect tokenize("mito{hyphen}{trailing}\n{indent}chondria").size == 1
        expect tokenize("pre{hyphen}{trailing} {indent}and").size == 4
        expect tokenize("pre{hyphen}{trailing}\n\n{indent}and").size == 4
        expect tokenize("a. pre{hyphen}{trailing}\n{indent}b. post")[3].text == "pre"
      }
    }
  }
}

test "a formula is one word, with its subscripts and its charge" {
  for body in ["Na", "H₂O", "C₆H₁₂O₆", "SO₄", "₂SO₄", "10", "AT&T"] {
    for charge in ["", "⁺", "²⁻", "⁻¹⁴"] {
      word = tokenize("({body}{charge}).¹²")[1]
      expect word.text == "{body}{charge}" and word.kind == :word
    }
  }
}

expect cut_up("it²⁻⁴") == "it|²|⁻|⁴"
