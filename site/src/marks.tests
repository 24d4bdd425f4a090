import ./tokens { tokenize }

fn unmarked(text: Str) -> Text {
  tokenize(text).filter(token => not token.is_mark).map(token => token.text).join("")
}

test "brackets are a note only if they hold numbers" {
  for text in ["[", "]", "[]", "[]]", "[ ] Read", "[^]", "[a]", "[1789]", "[3,]", "[-1, 1]"] {
    expect unmarked(text) == text
  }

  expect unmarked("Krebs[3][4–6] cycle[^12]") == "Krebs cycle"
}

const scraps: List<Text> = [
  " ", "\n", "#", "*", "_", "'", "’", "`", "[", "]", "^", ",", ".", "-", "-\n", "…", "·", "²", "⁻",
  "0", "3", "x", "é", "cell", "叶", "、", "™", "\u{301}",
]

// The proofs are only about calls that return, so this also looks for a panic.
test "no mark in any jumble has a letter in it" (picks: List<u8>) {
  text = picks.map(pick => scraps[pick % scraps.size]).join("")
  expect unmarked(text).char_list().filter(unicode.is_letter)
    == text.char_list().filter(unicode.is_letter)
}
