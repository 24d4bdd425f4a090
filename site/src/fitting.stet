// Chooses the size of a printed card's type. It's an estimate that errs on the small side, and its
// measures, which are in ems unless they say otherwise, follow faces.css and print_view.css.
// Each names the style that it follows, and has to change with it.
import unicode
import ./card { Card }
import ./cloze { Cloze }
import ./tokens { Token }

const type_sizes = [13, 12, 11, 10, 9, 8]

// A cell of .grid, which is 90 by 60 mm.
const card_width_points = 255.0
const card_height_points = 170.0

// These follow .face. Each padding is that of two opposite sides together.
const padding_across = 2.2
const padding_down = 1.8
const line_height = 1.45
const gap = 0.6

// The size of each part's type. The title and the headings on a front are given more than their
// font-size, which leaves room for their sans-serif letters and for the space below them.
const passage_scale = 1.0    // .passage
const title_scale = 0.8      // .title, at 0.7
const headings_scale = 0.85  // .headings, at 0.75
const hint_scale = 0.9       // .hint
const answer_scale = 1.25    // .answer-list
const source_scale = 0.75    // .source, with its headings
const label_points = 6.5     // .card-label

const dotted_line_height = 0.5   // The padding of a .passage that follows another
const hint_icon_width = 1.3      // The svg in .hint, with its gap
const answer_number_width = 1.5  // The marker in .numbered, which every answer is given room for
const blank_width = 4.6          // .blank, with its padding. It serves for .repeat too.

// These follow --font-book, in style.css.
const space_width = 0.28
const letter_width = 0.53
const wide_letter_width = 0.78
const wide_sign_width = 1.0

// The largest size, in points, at which both sides fit above their labels. It's none if the card is
// too long for any.
pub fn type_size(card: Card) -> Int? {
  type_sizes.first_where(points => {
    width = card_width_points / F64(points) - padding_across
    height = (card_height_points - label_points) / F64(points) - padding_down - gap
    max(front_height(card, width), back_height(card, width)) <= height
  })
}

fn front_height(card: Card, width: F64) -> F64 {
  passages = card.passages.sum(
    passage => block_height(front_widths(passage.headings), width, headings_scale)
      + block_height(front_widths(passage.cloze), width, passage_scale)
      + F64(passage.breaks.size) * line_height
  )
  passages
    + dotted_lines_height(card)
    + block_height(front_widths(card.title), width, title_scale)
    + block_height(front_widths(card.hint), width - hint_icon_width, hint_scale)
}

fn back_height(card: Card, width: F64) -> F64 {
  passages = card.passages.sum(
    passage => block_height(filled_widths(passage.headings), width, source_scale)
      + block_height(filled_widths(passage.cloze), width, source_scale)
      + F64(passage.breaks.size) * line_height
  )
  passages
    + dotted_lines_height(card)
    + card.blanks()
      .sum(blank => block_height([answer_number_width] + widths(blank.tokens), width, answer_scale))
}

// What the dotted lines add to the gaps between passages.
fn dotted_lines_height(card: Card) -> F64 { F64(card.passages.size - 1) * dotted_line_height }

// The height of some words that are wrapped to a width, with the gap that follows them.
fn block_height(words: [F64], width: F64, scale: F64) -> F64 {
  if words.is_empty() { return 0.0 }
  count_lines(words, width / scale) * scale * line_height + gap
}

// A word that doesn't fit begins a new line, and is broken only if it's longer than that too.
fn count_lines(words: [F64], width: F64) -> F64 {
  var full_lines = 0.0, used = 0.0
  for word in words {
    if used + word > width {
      full_lines += (used / width).ceil()
      used = 0.0
    }

    used += word
  }

  full_lines + (used / width).ceil()
}

fn front_widths(cloze: Cloze) -> List<F64> {
  cloze.pieces.flat_map(piece => if piece.role == :shown {
    widths(piece.tokens)
  } else {
    [blank_width]
  })
}

fn filled_widths(cloze: Cloze) -> List<F64> { cloze.pieces.flat_map(piece => widths(piece.tokens)) }

fn widths(tokens: [Token]) -> List<F64> {
  tokens.map(token => if token.kind == :space {
    space_width
  } else {
    token.text.char_list().sum(char_width)
  })
}

fn char_width(c: Char) -> F64 {
  if c is '—' | '…' | '%' | '←'..='⇿' { return wide_sign_width }
  if unicode.is_upper(c) or c is 'm' | 'w' {
    wide_letter_width
  } else {
    letter_width * F64(unicode.char_width(c))
  }
}
