// Finds the lines of pasted text. A line break may end a paragraph, as in text from a word
// processor, or only a printed line, as in text from a PDF.
import ./markers { is_bullet, marker_at }
import ./sentences { ends_sentence }
import ./span { Span }
import ./tokens { Token, span_of }

// A line of more characters than this is too long for a heading.
pub const longest_heading = 60

// In a narrow column, even a line this short may have been wrapped.
const shortest_wrapped_line = 30

// A line that isn't blank. It `runs_on` into the next if it was broken only for lack of room.
pub data Line { tokens: [Token], span: Span, marker: Span?, runs_on: Bool }

fn line_breaks(token: Token) -> Int {
  if token.kind == :space { token.text.count("\n") } else { 0 }
}

fn width(line: [Token]) -> Int { span_of(line).map(span => span.to - span.from) else 0 }

pub fn opens_with_bullet(tokens: [Token]) -> Bool {
  tokens.first_where(token => token.kind != :space) is some(first)
    and first.text.char_list().all(is_bullet)
}

// `rest` is all that follows the line, beginning with its line break.
fn is_wrapped(line: [Token], rest: [Token], full_width: Int) -> Bool {
  [gap, next, ..] = rest else return false
  if line_breaks(gap) > 1 or opens_with_bullet(rest[1..]) { return false }
  next.is_lowercase()
    or line.last()?.key == ","
    or (width(line) >= full_width and not ends_sentence(line, next))
}

pub fn lines_of(chars: [Char], tokens: [Token]) -> List<Line> {
  rows = tokens.split_where(token => line_breaks(token) > 0)
  widest = rows.map(width).max() else 0
  full_width = (widest * 3 / 4).clamp(shortest_wrapped_line, longest_heading)

  var lines = List<Line>(), start = 0
  for row in rows {
    rest = tokens[start + row.size..]
    if span_of(row) is some(span) {
      marker = marker_at(chars, span.from)
      lines.push(Line { tokens: row, span, marker, runs_on: is_wrapped(row, rest, full_width) })
    }

    start += row.size + 1
  }

  lines
}
