import unicode
import ./helpers { drawn, drawn_body, drawn_card, read_marked }
import ./outline { sections_of }

test "an answer is hidden in the pulled-in sentence, the title and the hint" {
  card = drawn_card(
    "Rome slept. The Bastille stood. They took the <Bastille> in <1789>.",
    title: "France, 1789",
    hint: " think of BASTILLE Day ",
  )
  expect card.body == "The ~ stood. They took the _ in _."
  expect card.title == "France, ~"
  expect card.hint == "think of ~ Day"
}

test "a label hides an answer that's any part of it, but not a digit of a longer number" {
  for (answer, front) in [
    ("3", "Card ~ of 12"),
    ("12", "Card 3 of ~"),
    ("cards", "~ 3 of 12"),
    ("car", "~ 3 of 12"),
    ("of", "Card 3 ~ 12"),
    ("3 of 12", "Card ~"),
    ("1", "Card 3 of 12"),
    ("2", "Card 3 of 12"),
    ("cardiac", "Card 3 of 12"),
  ] {
    (source, highlights) = read_marked("She said <{answer}> twice.")
    card = Card(source, [], "", Group { id: 0, highlights }, label: Label { number: 3, total: 12 })
    expect drawn(card.front_label()) == front
  }
}

test "overlapping highlights on separate cards leave whole words, in reading order" {
  var deck = Deck()
  _ = deck.add(Span { from: 13, to: 19 })
  _ = deck.add(Span { from: 6, to: 14 })
  cards = cut_cards(Source("The Tennis Court Oath held."), [], "", deck)
  expect cards.map(drawn_body) == ["The _ Oath held.", "The Tennis _ held."]
}

test "a click on a formula or a broken word blanks all of it" {
  expect drawn_card("Water is <H>₂O.", snaps: true).sides() == ("Water is _.", "H₂O")
  expect drawn_card("The <m>ito- \nchondria make ATP.", snaps: true).body == "The _ make ATP."
}

// These words are chosen to contain one another, and to end or lean on sentences.
const vocabulary: List<Text> = [
  "cell", "Cell", "cells", "excellent", "cell-wall", "wall", "wall’s", "It", "ion", "é", "Dr",
]

const separators: List<Text> = [
  " ", " ", ". ", ", ", "\n", "\n\n", "  ", " (", "", ".2 ", ".¹ ", "\n1. ", "\n• ",
]

fn plain(text: Str) -> Text {
  unicode.lower(text).words().list().map(word => "{word}").join(" ")
}

fn is_letter(c: Char?) -> Bool { c is some(letter) and unicode.is_letter(letter) }

fn is_in_word(c: Char) -> Bool { unicode.is_letter(c) or c is '-' | '’' }

// A short word at one end of several isn't there, if it's only a part of a longer word.
fn shows_in(front: Str, wording: Str) -> Bool {
  (chars, wanted) = (front.char_list(), wording.char_list())
  words = wanted.split_where(c => not is_in_word(c))
  is_short = [words[0], words[words.size - 1]].map(word => wording.has(' ') and word.size <= 3)
  any at in 0..chars.size {
    chars[at..].starts_with(wanted)
      and not (is_short[0] and is_letter(chars.get(at - 1)))
      and not (is_short[1] and is_letter(chars.get(at + wanted.size)))
  }
}

// This looks only at the characters, so it shares none of the code's ideas about tokens.
test "the three rules hold for the text that's drawn" (
  words: List<(u8, u8)>,
  strokes: List<(u8, u8, Bool)>,
) {
  text = words
    .map(((word, gap)) => vocabulary[word % vocabulary.size] + separators[gap % separators.size])
    .join("")
  source = Source(text)
  var deck = Deck()
  for (start, length, is_linked) in strokes {
    from = start % (text.size + 1)
    id = deck.add(source.snap(Span { from, to: from + 1 + length % 12 }) else continue)
    if is_linked { deck.link(0, id) }
  }

  deck.set_hint(0, text)
  for card in cut_cards(source, sections_of(source, []), text, deck) {
    headings = card.passages.map(passage => drawn(passage.headings)).join(" | ")
    passages = card.passages.map(passage => drawn(passage.cloze)).join(" … ")
    front = plain("{drawn(card.title)} | {headings} | {passages} | {drawn(card.hint)}")
    for answer in card.answers {
      wording = plain(answer.text())
      if wording.char_list().count(unicode.is_letter) >= 4 { expect not shows_in(front, wording) }
      expect not unicode.split_where(front, c => not unicode.is_letter(c)).has(wording)
    }

    for passage in card.passages {
      pieces = passage.cloze.pieces.map(piece => piece.text().char_list())
      expect pieces.flatten() == text.char_list()[passage.span.from..passage.span.to]
      for i in 1..pieces.size {
        expect not (is_letter(pieces[i - 1].last()) and is_letter(pieces[i].first()))
      }
    }
  }
}

fn expect_a_card(text: Str, group: Group) {
  source = Source(text)
  card = Card(source, sections_of(source, []), text, group)
  expect card.passages.size > 0 and card.answers.size == group.highlights.size
}

// An answer of thousands of tokens takes over a second to hide in a text that only repeats one. So
// a text of any length gets a few highlights, and a short one gets hundreds.
type SmallGroup = Group where it.highlights.size <= 8
type ShortText = Text where it.size <= 200
type Hundreds = List<(u8, u8)> where 200 <= it.size <= 400

test "any saved highlight makes a card of any text" (text: Text, group: SmallGroup) {
  set_time_limit(120s)
  expect_a_card(text, group)
}

test "any number of saved highlights make a card of a short text" (
  text: ShortText,
  group: Group,
  more: Hundreds,
) {
  set_time_limit(120s)
  expect_a_card(text, group)

  // A drawn group is seldom large, and its highlights may all be past the text's end.
  inside = more.map(((start, length)) => {
    from = start % (text.char_count() + 1)
    Span { from, to: from + 1 + length % 16 }
  })

  expect_a_card(text, Group { ..group, highlights: group.highlights + inside })
}

const scraps: List<Text> = [
  " ",
  "\n",
  "-",
  "- \n ",
  "\n1. ",
  "● ",
  ".",
  ",",
  "[",
  "]",
  "*",
  "&",
  "2",
  "²",
  "₂",
  "⁻",
  "\u{301}",
  "A",
  "It",
  "ion",
]

// The proofs are only about calls that return, so this also looks for a panic.
test "any stroke over a jumble of notes and signs is the one blank of its card" (
  picks: List<u8>,
  start: u8,
  length: u8,
) {
  text = picks.map(pick => scraps[pick % scraps.size]).join("")
  source = Source(text)
  from = start % (text.char_count() + 1)
  highlight = source.snap(Span { from, to: from + 1 + length % 16 }) else return
  card = Card(source, sections_of(source, []), text, Group { id: 0, highlights: [highlight] })
  expect card.blanks().map(blank => blank.text()) == [source.text_in(highlight)]
}
