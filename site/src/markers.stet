// What a list's items are marked with.
import unicode
import ./span { Span }

pub fn is_bullet(c: Char) -> Bool { c is '•' | '◦' | '▪' | '*' | '-' | '–' }

// The marker that begins here, such as "•", "12." or "b)", if white space follows it.
pub fn marker_at(chars: [Char], from: Size) -> Span? {
  size = match chars[from..] {
    [bullet, ..] if is_bullet(bullet) => 1
    [label, '.' | ')', ..] if label.is_digit() or unicode.is_lower(label) => 2
    ['0'..='9', '0'..='9', '.' | ')', ..] => 3
    else => return none
  }

  after = try chars.get(from + size)
  if after.is_space() { Span { from, to: from + size } } else { none }
}
