// Finds the lines of pasted text. A line break may end a paragraph, as in text from a word
// processor, or only a printed line, as in text from a PDF.
import ./markers { Marker, is_bullet, marker_at }
import ./sentences { ends_sentence }
import ./span { Span }
import ./tokens {
  Token, is_divided_into, is_divided_up_to, is_in_order, is_page_number_in, next_run_divides,
  span_of, text_of,
}

// A line of more characters than this is too long for a heading.
pub const longest_heading = 60

// In a narrow column, even a line this short may have been wrapped.
const shortest_wrapped_line = 30

// No column is wider than this, so a longer line that ends a sentence is surely finished.
const longest_wrapped_line = 100

// A column's width is judged by this many lines on each side.
const nearby_lines = 4

const tab_width = 4

// A line is `wrapped` if it was broken only because it ran out of room. It's `unclear` if it ran
// out of room just as a sentence ended. A page number below it counts as a blank line.
pub type Ending = wrapped | unclear | finished | before_blank

// A line that isn't blank. Its `indent` is a count of characters, and `indent_width` is in spaces.
pub data Line {
  tokens: [Token],
  span: Span,
  indent: Int,
  indent_width: Int,
  marker: Marker?,
  ending: Ending,
  is_page_number: Bool,
}

pub spec fn spans_of(lines: [Line]) -> [Span] { lines.map(line => line.span) }

pub spec fn are_lines_in_order(lines: [Line]) -> Bool {
  every later in 0..lines.size {
    every earlier in 0..later { lines[earlier].span.to <= lines[later].span.from }
  }
}

// The span begins where one of the lines does, and ends where one does.
pub spec fn has_whole_lines(span: Span, lines: [Line]) -> Bool {
  (any line in lines { line.span.from == span.from })
    and any line in lines { line.span.to == span.to }
}

fn line_breaks(token: Token) -> Int {
  if token.kind == :space { token.text.count("\n") } else { 0 }
}

fn is_line_break(token: Token) -> Bool { line_breaks(token) > 0 }

// A broken word joins two printed lines into one of ours. This is the last of them.
fn last_printed(line: [Token]) -> Text { text_of(line).trim().lines().last()?.trim() else "" }

fn width(line: [Token]) -> Int { last_printed(line).char_count() }

// These may be bullets, but prose has them too, as in "-70", "– the" and "*lac*".
fn is_sign(token: Token) -> Bool { token.text is "-" | "–" | "*" }

// The tokens that come after a line, less any signs that open them. Those stay if the line opens
// with the same sign, or if theirs has nothing else, as a divider hasn't.
fn past_signs(line: [Token], next: [Token]) -> [Token] {
  sign = next.first() else return next
  if not is_sign(sign) or last_printed(line).starts_with(sign.text) { return next }
  start = next.find_where(it => is_line_break(it) or (it.kind != :space and not is_sign(it)))
    else return next
  if is_line_break(next[start]) { next } else { next[start..] }
}

// A line this wide has run out of room, if its column is as wide as `column`.
fn full_width_of(column: Int) -> Int {
  (column * 3 / 4).clamp(shortest_wrapped_line, longest_heading)
}

// How wide the column is at this row, going by the lines near it that plainly wrap. The chapter may
// have wider lines elsewhere, such as a caption's.
fn column_width_at(chars: [Char], rows: [[Token]], at: Int) -> Int? {
  var widest = 0
  for i in max(0, at - nearby_lines)..min(at + nearby_lines + 1, rows.size - 1) {
    // A lone letter or a Roman numeral may be an item's label.
    wraps = past_signs(rows[i], rows[i + 1]).first() is some(next)
      and next.is_lowercase()
      and next.text.char_count() > 1
      and marker_at(chars, rows[i + 1][0].span.from) is none
    if wraps { widest = max(widest, width(rows[i])) }
  }

  if widest >= shortest_wrapped_line { widest } else { none }
}

pub fn opens_with_bullet(tokens: [Token]) -> Bool {
  tokens.first_where(token => token.kind != :space) is some(first)
    and first.text.char_list().all(is_bullet)
}

fn has_page_number(row: [Token]) -> Bool { row.any(token => token.is_page_number) }

// A page may end in the middle of a sentence. This is whether a line goes on after the blank lines
// and page numbers that `rest` begins with.
fn runs_onto_next_page(line: [Token], rest: [Token], full_width: Int) -> Bool {
  next =
    rest.find_where(token => token.kind != :space and not token.is_page_number) else return false
  if not past_signs(line, rest[next..])[0].is_lowercase() { return false }
  is_full = width(line) >= full_width
  if is_full and line.last()?.kind == :word { return true }

  // With no blank line, it's enough that it would wrap onto the number.
  rest[..next].all(token => line_breaks(token) <= 1)
    and (line.last()?.key == "," or (is_full and not ends_sentence(line, rest[1..])))
}

// `rest` is all that follows the line, beginning with its line break.
fn ending_of(line: [Token], rest: [Token], full_width: Int) -> Ending {
  [gap, next, ..] = rest else return :finished
  if has_page_number(line) { return :finished }
  if line_breaks(gap) > 1 or next.is_page_number {
    return if runs_onto_next_page(line, rest, full_width) { :wrapped } else { :before_blank }
  }

  // An item begins a paragraph however the line above it ends, so it needn't be told apart here.
  below = past_signs(line, rest[1..])
  if opens_with_bullet(below) { return :finished }
  if below[0].is_lowercase() or line.last()?.key == "," { return :wrapped }
  if width(line) < full_width { return :finished }
  if not ends_sentence(line, below) { return :wrapped }
  if width(line) <= longest_wrapped_line { :unclear } else { :finished }
}

fn indent_before(chars: [Char]) -> [Char] { chars[(chars.find_last('\n') else -1) + 1..] }

pub fn lines_of(chars: [Char], tokens: [Token]) -> List<Line> {
  proved require is_in_order(tokens)
  claim is_divided_into(tokens, spans_of(result))
  claim are_lines_in_order(result)
  claim every line in result { line.marker == marker_at(chars, line.span.from) }
  claim every line in result {
    not line.is_page_number or is_page_number_in(line.span, tokens)
  }

  rows = tokens.split_where(is_line_break)
  text_rows = rows.filter(row => not has_page_number(row))
  widest = rows.map(width).max() else 0

  var lines = List<Line>(), start = 0, text_row = 0
  for done, row in rows {
    invariant 0 <= start and (done < rows.size) == (start <= tokens.size)
    invariant done == rows.size or rows[done..] == tokens[start..].split_where(is_line_break)
    invariant is_divided_up_to(tokens, min(start, tokens.size), spans_of(lines))

    prove start + row.size <= tokens.size and row == tokens[start..start + row.size]
    proof next_run_divides(tokens, start, start + row.size, spans_of(lines))
    rest = tokens[start + row.size..]
    if span_of(row) is some(span) {
      indent = indent_before(chars[..span.from])
      marker = marker_at(chars, span.from)
      full_width = full_width_of(column_width_at(chars, text_rows, text_row) else widest)
      spec earlier = spans_of(lines)
      lines.push(Line {
        tokens: row,
        span,
        indent: indent.size,
        indent_width: indent.sum(c => if c == '\t' { tab_width } else { 1 }),
        marker,
        ending: ending_of(row, rest, full_width),
        is_page_number: is_page_number_in(span, row),
      })

      prove spans_of(lines) == earlier + [span]
    }

    prove is_divided_up_to(tokens, start + row.size, spans_of(lines))
    if not has_page_number(row) { text_row += 1 }
    start += row.size + 1
  }

  lines
}
