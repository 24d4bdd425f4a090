import ./helpers { drawn }
import ./tokenizer { tokenize }

fn hiding(text: Str, answers: [Str]) -> Cloze {
  Cloze(tokenize(text), [], answers.map(answer => Answer(tokenize(answer))))
}

expect drawn(hiding("", ["cell"])) == ""

test "every repeat of every answer is hidden, and nothing else is" {
  expect drawn(hiding("A cell, two Cells, a wall.", ["cell"])) == "A ~, two ~, a wall."
  expect drawn(hiding("A cell wall is a wall.", ["cell wall", "is"])) == "A ~ ~ a wall."
}

test "repeats that overlap are hidden together" {
  expect drawn(hiding("so very very very far", ["very very"])) == "so ~ far"
  expect drawn(hiding("in New York City now", ["New York City", "York"])) == "in ~ now"
}

test "a highlight that cuts into a word blanks all of it" {
  cloze = Cloze(tokenize("the nucleus is"), [Span { from: 6, to: 8 }], [])
  expect cloze.pieces.map(piece => "{piece.role.name}:{piece.text()}")
    == ["shown:the ", "answer:nucleus", "shown: is"]
}
