// Finds the paragraphs and headings of pasted text. A line break may end a paragraph, as in text
// from a word processor, or only a printed line, as in text from a PDF.
import ./sentences { ends_sentence }
import ./span { Span }
import ./tokens { Token, span_of }

// A line of more characters than this is too long for a heading.
const longest_heading = 60

// In a narrow column, even a line this short may have been wrapped.
const shortest_wrapped_line = 30

pub data Paragraph { span: Span, is_heading: Bool }

fn line_breaks(token: Token) -> Int {
  if token.kind == :space { token.text.count("\n") } else { 0 }
}

fn width(line: [Token]) -> Int { span_of(line).map(span => span.to - span.from) else 0 }

fn is_bullet(token: Token) -> Bool { token.text is "•" | "◦" | "▪" | "*" | "-" | "–" }

// Whether a line was broken only because it ran out of room.
fn runs_on(line: [Token], next: Token, full_width: Int) -> Bool {
  if is_bullet(next) { return false }
  next.is_lowercase()
    or line.last()?.key == ","
    or (width(line) >= full_width and not ends_sentence(line, next))
}

fn paragraph_of(tokens: [Token]) -> Paragraph? {
  first = try tokens.first_where(token => token.kind != :space)
  last = try tokens.last_where(token => token.kind != :space)
  is_heading = width(tokens) <= longest_heading and last.kind == :word and not is_bullet(first)
  Paragraph { span: first.span.through(last.span), is_heading }
}

pub fn paragraphs_of(tokens: [Token]) -> List<Paragraph> {
  widest = tokens.split_where(token => line_breaks(token) > 0).map(width).max() else 0
  full_width = (widest * 3 / 4).clamp(shortest_wrapped_line, longest_heading)

  var paragraphs = List<Paragraph>(), start = 0, line_start = 0
  for at, token in tokens {
    if line_breaks(token) == 0 { continue }
    line = tokens[line_start..at]
    line_start = at + 1
    next = tokens.get(at + 1) else break
    if line_breaks(token) == 1 and runs_on(line, next, full_width) { continue }
    if paragraph_of(tokens[start..at]) is some(paragraph) { paragraphs.push(paragraph) }
    start = at + 1
  }

  if paragraph_of(tokens[start..]) is some(paragraph) { paragraphs.push(paragraph) }
  paragraphs
}
