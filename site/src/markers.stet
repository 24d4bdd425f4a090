// What a list's items are marked with.
import unicode
import ./span { Span }

// The last two are what Word's bullets become when they're copied.
pub fn is_bullet(c: Char) -> Bool {
  c is '•' | '◦' | '▪' | '*' | '-' | '–' | '●' | '○' | '■' | '□' | '◆' | '‣' | '►' | '➢' | '·'
    or c is '\u{f0b7}' | '\u{f0a7}'
}

// The marker that begins here, such as "•", "12." or "b)", if white space follows it.
pub fn marker_at(chars: [Char], from: Size) -> Span? {
  size = match chars[from..] {
    [bullet, ..] if is_bullet(bullet) => 1
    [label, '.' | ')', ..] if label.is_digit() or unicode.is_lower(label) => 2
    ['0'..='9', '0'..='9', '.' | ')', ..] => 3
    else => return none
  }

  after = try chars.get(from + size)
  if after.is_space() { Span { from, to: from + size } } else { none }
}

// A number, a lone letter or a Roman numeral, which may label a sentence even outside a list.
pub fn may_be_label(key: Str) -> Bool {
  key.size == 1 or key.bytes.all(c => c.is_digit() or c is '.' | ',' | 'i' | 'v' | 'x')
}

// Whether the line after this gap is an item, as against the "19." of a wrapped "COVID-19.". It is
// if it has a marker, and so does the line above, or the gap is more than a bare line break.
pub fn comes_before_item(chars: [Char], gap: Span) -> Bool {
  if marker_at(chars, gap.to) is none { return false }
  var start: Size = chars[..gap.from].find_last('\n') else 0
  while start < gap.from and chars[start].is_space() { start += 1 }
  gap.to - gap.from > 1 or marker_at(chars, start) is not none
}
