import unicode
import ./helpers { read_marked }

// A blank to answer is written as _, and a hidden repeat as ~.
fn Cloze.front(self) -> Text {
  @pieces
    .map(piece => match piece.role {
      :shown => piece.text()
      :answer => "_"
      :repeat => "~"
    })
    .join("")
}

fn Card.front(self) -> Text { @passages.map(passage => passage.cloze.front()).join(" … ") }

test "an answer is hidden in the pulled-in sentence, the topic and the hint" {
  (source, highlights) =
    read_marked("Rome slept. The Bastille stood. They took the <Bastille> in <1789>.")
  card = Card(source, "France, 1789", Group { id: 0, highlights, hint: " think of BASTILLE Day " })
  expect card.front() == "The ~ stood. They took the _ in _."
  expect card.topic.front() == "France, ~"
  expect card.hint.front() == "think of ~ Day"
}

test "overlapping highlights on separate cards leave whole words, in reading order" {
  var deck = Deck()
  _ = deck.add(Span { from: 13, to: 19 })
  _ = deck.add(Span { from: 6, to: 14 })
  cards = cut_cards(Source("The Tennis Court Oath held."), "", deck)
  expect cards.map(card => card.front()) == ["The _ Oath held.", "The Tennis _ held."]
}

// These words are chosen to contain one another, and to end or lean on sentences.
const vocabulary: List<Text> = [
  "cell", "Cell", "cells", "excellent", "cell-wall", "wall", "wall’s", "It", "ion", "é", "Dr",
]

const separators: List<Text> = [" ", " ", ". ", ", ", "\n", "\n\n", "  ", " (", ""]

fn plain(text: Str) -> Text {
  unicode.lower(text).words().list().map(word => "{word}").join(" ")
}

fn is_letter(c: Char?) -> Bool { c is some(letter) and unicode.is_letter(letter) }

// This looks only at the characters, so it shares none of the code's ideas about tokens.
test "the three rules hold for the text that's drawn" (
  words: List<(u8, u8)>,
  strokes: List<(u8, u8, Bool)>,
) {
  text = words
    .map(((word, gap)) => vocabulary[word % vocabulary.size] + separators[gap % separators.size])
    .join("")
  source = Source(text)
  var deck = Deck()
  for (start, length, is_linked) in strokes {
    from = start % (text.size + 1)
    id = deck.add(source.snap(Span { from, to: from + 1 + length % 12 }) else continue)
    if is_linked { deck.link(0, id) }
  }

  deck.set_hint(0, text)
  for card in cut_cards(source, text, deck) {
    front = plain("{card.topic.front()} | {card.front()} | {card.hint.front()}")
    for answer in card.answers {
      wording = plain(answer.text())
      if wording.char_list().count(unicode.is_letter) >= 4 { expect not front.contains(wording) }
      expect not unicode.split_where(front, c => not unicode.is_letter(c)).has(wording)
    }

    for passage in card.passages {
      pieces = passage.cloze.pieces.map(piece => piece.text().char_list())
      expect pieces.flatten() == text.char_list()[passage.span.from..passage.span.to]
      for i in 1..pieces.size {
        expect not (is_letter(pieces[i - 1].last()) and is_letter(pieces[i].first()))
      }
    }
  }
}

test "any saved highlight makes a card of any text" (text: Text, group: Group) {
  expect Card(Source(text), text, group).passages.size > 0
}
