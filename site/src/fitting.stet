// Chooses the size of a printed card's type. It's an estimate that errs on the small side, and its
// measures, which are in ems unless they say otherwise, follow faces.css and print_view.css.
import unicode
import ./card { Card }
import ./cloze { Cloze }
import ./tokens { Token }

const card_width_points = 255.0
const card_height_points = 170.0
const label_points = 6.5
const type_sizes = [13, 12, 11, 10, 9, 8]
const line_height = 1.45
const gap = 0.6
const dotted_line_height = 0.5
const blank_width = 4.6
const space_width = 0.28

// The largest size, in points, at which both sides fit above their labels. It's none if the card is
// too long for any.
pub fn type_size(card: Card) -> Int? {
  type_sizes.first_where(points => {
    width = card_width_points / F64(points) - 2.2
    height = (card_height_points - label_points) / F64(points) - 1.8 - gap
    max(front_height(card, width), back_height(card, width)) <= height
  })
}

fn front_height(card: Card, width: F64) -> F64 {
  passages = card.passages.sum(
    passage => block_height(front_widths(passage.headings), width, 0.85)
      + block_height(front_widths(passage.cloze), width, 1.0)
      + F64(passage.breaks.size) * line_height
  )
  passages
    + dotted_lines_height(card)
    + block_height(front_widths(card.title), width, 0.8)
    + block_height(front_widths(card.hint), width - 1.3, 0.9)
}

fn back_height(card: Card, width: F64) -> F64 {
  passages = card.passages.sum(
    passage => block_height(filled_widths(passage.headings), width, 0.75)
      + block_height(filled_widths(passage.cloze), width, 0.75)
      + F64(passage.breaks.size) * line_height
  )
  passages
    + dotted_lines_height(card)
    + card.blanks().sum(blank => block_height([1.5] + widths(blank.tokens), width, 1.25))
}

// What the dotted lines add to the gaps between passages.
fn dotted_lines_height(card: Card) -> F64 { F64(card.passages.size - 1) * dotted_line_height }

// The height of some words that are wrapped to a width, with the gap that follows them.
fn block_height(words: [F64], width: F64, scale: F64) -> F64 {
  if words.is_empty() { return 0.0 }
  count_lines(words, width / scale) * scale * line_height + gap
}

// A word that doesn't fit begins a new line, and is broken only if it's longer than that too.
fn count_lines(words: [F64], width: F64) -> F64 {
  var full_lines = 0.0, used = 0.0
  for word in words {
    if used + word > width {
      full_lines += (used / width).ceil()
      used = 0.0
    }

    used += word
  }

  full_lines + (used / width).ceil()
}

fn front_widths(cloze: Cloze) -> List<F64> {
  cloze.pieces.flat_map(piece => if piece.role == :shown {
    widths(piece.tokens)
  } else {
    [blank_width]
  })
}

fn filled_widths(cloze: Cloze) -> List<F64> { cloze.pieces.flat_map(piece => widths(piece.tokens)) }

fn widths(tokens: [Token]) -> List<F64> {
  tokens.map(token => if token.kind == :space {
    space_width
  } else {
    token.text.char_list().sum(char_width)
  })
}

fn char_width(c: Char) -> F64 {
  if c is '—' | '…' | '%' | '←'..='⇿' { return 1.0 }
  if unicode.is_upper(c) or c is 'm' | 'w' { 0.78 } else { 0.53 * F64(unicode.char_width(c)) }
}
