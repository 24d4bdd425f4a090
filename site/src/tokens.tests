fn cut_up(text: Str) -> Text { tokenize(text).map(token => token.text).join("|") }

expect tokenize("").is_empty()
expect cut_up("In 1789,  Paris rose.") == "In| |1789|,|  |Paris| |rose|."
expect tokenize("a, ").map(token => token.kind) == [:word, :symbol, :space]

test "punctuation inside a word doesn't split it" {
  word = each(
    "don't",
    "king’s",
    "Estates-General",
    "1,000.5",
    "10:30",
    "U.S",
    "revo-\nlution",
    "cafe\u{301}s",
    "co\u{ad}operate",
  )
  expect cut_up("({word})") == "(|{word}|)"
}

test "punctuation between words does" {
  expect cut_up("1789–1799") == "1789|–|1799"
  expect cut_up("bread,salt") == "bread|,|salt"
  expect cut_up("'no'--never") == "'|no|'|-|-|never"
}

test "each Chinese character is a word" { expect cut_up("北京ABC。") == "北|京|ABC|。" }

test "any text can be put together again" (text: Text) { expect text_of(tokenize(text)) == text }
