// Chooses the size of a printed card's type. It's an estimate that errs on the small side, and its
// measures, which are in ems unless they say otherwise, follow faces.css and print_view.css.
import unicode
import ./card { Card }
import ./cloze { Cloze }
import ./tokens { Token }

const card_width_points = 255.0
const card_height_points = 170.0
const type_sizes = [13, 12, 11, 10, 9, 8]
const line_height = 1.45
const gap = 0.6
const blank_width = 4.6

// The largest size, in points, at which both sides fit. It's none if the card is too long for any.
pub fn type_size(card: Card) -> Int? {
  type_sizes.first_where(points => {
    width = card_width_points / F64(points) - 2.2
    height = card_height_points / F64(points) - 1.8
    max(front_height(card, width), back_height(card, width)) <= height
  })
}

fn front_height(card: Card, width: F64) -> F64 {
  passages = card.passages.sum(
    passage => block_height(front_length(passage.cloze), width, 1.0)
      + F64(passage.breaks.size) * line_height
  )
  passages
    + block_height(front_length(card.topic), width, 0.8)
    + block_height(front_length(card.hint), width - 1.3, 0.9)
}

fn back_height(card: Card, width: F64) -> F64 {
  passages = card.passages.sum(
    passage => block_height(passage.cloze.pieces.sum(piece => length(piece.tokens)), width, 0.75)
      + F64(passage.breaks.size) * line_height
  )
  passages + card.blanks().sum(blank => block_height(length(blank.tokens) + 1.5, width, 1.25))
}

// The height of some text that's wrapped to a width, with the gap that follows it.
fn block_height(unwrapped: F64, width: F64, scale: F64) -> F64 {
  if unwrapped == 0.0 { return 0.0 }
  ragged_width = width * 0.92
  (unwrapped * scale / ragged_width).ceil() * scale * line_height + gap
}

fn front_length(cloze: Cloze) -> F64 {
  cloze.pieces.sum(piece => if piece.role == :shown { length(piece.tokens) } else { blank_width })
}

fn length(tokens: [Token]) -> F64 {
  tokens.sum(token => if token.kind == :space {
    0.28
  } else {
    token.text.char_list().sum(char_width)
  })
}

fn char_width(c: Char) -> F64 {
  if unicode.is_upper(c) { 0.78 } else { 0.53 * F64(unicode.char_width(c)) }
}
