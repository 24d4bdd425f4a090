// What a list's items are marked with.
import unicode
import ./span { Span }

pub fn is_bullet(c: Char) -> Bool { c is '•' | '◦' | '▪' | '*' | '-' | '–' }

// The marker that begins here, such as "•", "12." or "b)", if white space follows it.
pub fn marker_at(chars: [Char], from: Size) -> Span? {
  size = match chars[from..] {
    [bullet, ..] if is_bullet(bullet) => 1
    [label, '.' | ')', ..] if label.is_digit() or unicode.is_lower(label) => 2
    ['0'..='9', '0'..='9', '.' | ')', ..] => 3
    else => return none
  }

  after = try chars.get(from + size)
  if after.is_space() { Span { from, to: from + size } } else { none }
}

// Whether the lines on both sides of this line break open with markers, and so are items of a list.
pub fn is_between_items(chars: [Char], line_break: Size) -> Bool {
  if marker_at(chars, line_break + 1) is none { return false }
  var start: Size = chars[..line_break].find_last('\n') else 0
  while start < line_break and chars[start].is_space() { start += 1 }
  marker_at(chars, start) is not none
}
