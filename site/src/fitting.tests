import ./deck { Group }
import ./helpers { read_marked }
import ./outline { sections_of }

fn size_for(words: Size, hint_words: Size = 0) -> Int? {
  (source, highlights) = read_marked("<Paris>" + " rose".repeat(words))
  type_size(Card(source, [], "France", Group {
    id: 0,
    highlights,
    hint: "city ".repeat(hint_words),
  }))
}

test "the type shrinks as a card grows, until it doesn't fit at all" {
  expect size_for(5) == 13
  expect size_for(70) is some(9..=10)
  expect size_for(200) is none
  expect size_for(5, hint_words: 200) is none
}

test "headings take room too" {
  name = "The army and the people of Rome in the days of the republic"[..56]
  (source, highlights) =
    read_marked("# {name}\n\n## {name}\n\n{name}\n\n<Paris>" + " rose".repeat(135))
  group = Group { id: 0, highlights }
  expect type_size(Card(source, [], "", group)) is not none
  expect type_size(Card(source, sections_of(source, []), "", group)) is none
}

test "so does the label" {
  // With no label, this would have its last line at the very bottom of the card.
  expect size_for(130) is none
  expect size_for(118) == 8
}
